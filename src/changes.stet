// What recruits have to be told when their appointments or their departure change.
import ./days { Day }
import ./recruits { RecruitId, Update }
import ./visits { Place, Visit }

pub data Change {
  id: RecruitId,
  name: Text,
  departure_was: Day?,
  departure: Day?,
  canceled: List<Place>,
  booked: List<Place>,
}

pub type NoticeId = Text

// A change that the background job made. No reply lists it, so it's kept until the recruit is told.
pub data Notice { change: Change, made_on: Day }

// Returns none if the recruit's appointments and departure are the same as before.
pub fn Change.of(update: Update) -> Change? {
  old_visits: List<Visit> = update.before?.schedule.visits else []
  new_visits = update.after.schedule.visits
  change = Change {
    id: update.id,
    name: update.after.name,
    departure_was: update.before?.schedule.departure,
    departure: update.after.schedule.departure,
    canceled: appointments_only_in(old_visits, new_visits),
    booked: appointments_only_in(new_visits, old_visits),
  }

  is_same = change.departure == change.departure_was
    and change.canceled.is_empty()
    and change.booked.is_empty()
  if is_same { none } else { change }
}

fn appointments_only_in(visits: [Visit], others: [Visit]) -> List<Place> {
  visits.filter_map(visit => {
    is_in_both = others.any(other => other.on == visit.on and other.step == visit.step)
    if is_in_both or visit.is_confirmed { none } else { visit.place() }
  })
}
