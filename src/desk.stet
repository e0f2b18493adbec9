// Shares the places out among recruits. A Desk is a working copy of all that's still ahead, which a
// change loads, edits and saves.
part desk_claims, desk_queue

import error
import ./calendar { Calendar, free_days_have_room }
import ./days { Day, DaysOff }
import ./dropped_steps { Dropped }
import ./promises { are_appointments, places_booked, places_used, visits_of }
import ./recruits { Recruit, RecruitId }
import ./schedule { Schedule, is_part_of }
import ./search { Effort, Plan }
import ./steps { Catalog, StepId }
import ./trades { Trade }
import ./visits { Document, Place, Visit }

// The most recruits who can be yet to depart.
pub const max_recruits = 1_000

// A recruit who has this many visits on record can't be given more documents.
const max_visits_each = 80

// `recruits` is in order of hiring, and `calendar` counts all of their upcoming visits.
pub type Desk {
  pub readonly today: Day,
  pub readonly catalog: Catalog,
  pub readonly recruits: Map<RecruitId, Recruit>,
  calendar: Calendar,
  effort: Effort = Effort {},
  has_new_chances: Bool = false,  // for those who are waiting, as when a place is freed
  displaced: Turns = Map(),       // those whose departure a closure or an edit has just taken
}
  claim @calendar.today == @today

  // The helpers that are left out take one step of a change, which may overbook a day for a moment.
  // `adapt_to_places` claims the same, but only if it succeeds, and so does `set_requires`, of all
  // but one recruit's list.
  claim every method except [
    adapt,
    adapt_to_places,
    book,
    correct_and_rebook,
    correct_visits,
    release_overbooked,
    relist,
    set_requires,
    set_schedule,
  ] { @soundly_follows(old self) }

// `calendar` has each day's places, with nothing booked.
pub fn Desk.new(
  today: Day,
  take catalog: Catalog,
  take calendar: Calendar,
  take recruits: Map<RecruitId, Recruit>,
) -> Desk {
  require calendar.today == today
  claim result.today == today and identical(result.catalog, old catalog)
  claim identical(result.recruits, old recruits)
  claim every place: Place { result.places(place) == (old calendar).free_places(place) }

  for at in 0..recruits.size {
    // A place is either still free, or used by one of the recruits so far.
    invariant every place: Place {
      calendar.free_places(place)
          + recruits.values()[..at].sum(each => places_used(each.schedule.visits, place, today))
        == (old calendar).free_places(place)
    }

    calendar.book(recruits.value_at(at).schedule.visits)
  }

  Desk { today, catalog, recruits, calendar }
}

pub fn Desk.hire(
  edit self,
  id: RecruitId,
  name: Str,
  available_from: Day,
  requires: [StepId],
  documents: [Document],
  days_off: DaysOff = [],
) {
  require not @recruits.has(id)
  claim if succeeds { @recruits[id].schedule.requires == requires }
  claim @spares_others(old self, except: id)

  if @recruits.size >= max_recruits {
    fail error.conflict("{max_recruits} recruits are yet to depart", code: "too_many_recruits")
  }

  schedule = Schedule.of(requires, [], none) else panic("an empty schedule breaks no rule")
  @recruits[id] = Recruit { name, available_from, schedule, days_off }
  @add_documents(id, documents)
}

// Records documents that the recruit got elsewhere, and books only what they still need.
pub fn Desk.add_documents(edit self, id: RecruitId, documents: [Document]) {
  claim @spares_others(old self, except: id)
  claim if succeeds { @keeps_passport_away(old self, id) }
  claim @keeps_passed_departure(old self, id)

  steps.check_known(@catalog, documents.map(document => document.step), "step")
  if @recruits[id].departed_on(@today) is some(departure)
      and documents.any(document => document.ready_on > departure) {
    fail error.conflict("the recruit left before that was ready", code: "already_departed")
  }

  var visits = @recruits[id].schedule.visits
  if visits.size + documents.size > max_visits_each {
    fail error.conflict("a recruit can have {max_visits_each} visits", code: "too_many_visits")
  }

  for document in documents {
    invariant @recruits[id].departed_on(@today) is none or @recruits[id].schedule.works_with(visits)

    visit = Visit.from_outside(document, @catalog[document.step], @today)
    if visits.any(other => other.place() == visit.place()) {
      fail error.conflict("that step has a visit on that day already", code: "already_recorded")
    }

    visits.push(visit)
  }

  @correct_and_rebook(id, visits)
}

// Records when a visit's result really comes, and rebooks around it.
pub fn Desk.report(edit self, id: RecruitId, place: Place, ready_on: Day, valid_until: Day?) {
  claim @spares_others(old self, except: id)
  claim if succeeds { @keeps_passport_away(old self, id) }

  at = @find_past_visit(id, place)
  var visits = @recruits[id].schedule.visits
  if ready_on < visits[at].on {
    fail error.bad_request("a result can't come before its appointment", code: "ready_too_soon")
  }

  // The passport may just have been fetched back, with no visa in it.
  is_fetched = visits[at].holds_passport_on(@today) and ready_on < visits[at].ready_on
  if is_fetched
      and valid_until is none
      and not dropped_steps.has_use_for(@recruits[id].schedule, place.0) {
    fail error.conflict(
      "give the visa's expiry as valid_until, or a day before ready_on if none was issued",
      code: "expiry_needed",
    )
  }

  visits[at] = visits[at].reported(ready_on, valid_until)
  @correct_and_rebook(id, visits)
}

// Forgets a visit that didn't happen, and books it again.
pub fn Desk.report_missed(edit self, id: RecruitId, place: Place) {
  claim @spares_others(old self, except: id)
  claim if succeeds { @keeps_passport_away(old self, id) }

  at = @find_past_visit(id, place)
  var visits = @recruits[id].schedule.visits
  _ = visits.remove(at)
  @correct_and_rebook(id, visits)
}

fn Desk.find_past_visit(self, id: RecruitId, place: Place) -> Size {
  visits = @recruits[id].schedule.visits
  at = error.found(visits.find_where(visit => visit.place() == place))
  if visits[at].on > @today {
    fail error.conflict("that appointment is still to come", code: "still_to_come")
  }

  at
}

fn Desk.correct_and_rebook(edit self, id: RecruitId, take visits: List<Visit>) {
  claim @spares_others(old self, except: id)
  claim if succeeds { @keeps_passport_away(old self, id) }
  claim if (old self).could_have(id, old visits) and (old self).could_attend(id, old visits) {
    @soundly_follows(old self)
  }

  claim if (old @recruits)[id].schedule.works_with(old visits) {
    @keeps_passed_departure(old self, id)
  }

  booked = @recruits[id].upcoming(@today)
  kept = without_early_renewals(visits, @today)
  @correct_visits(id, kept, @recruits[id].schedule.dropped, from: days.first_day)
  @rebook_keeping(id, booked)
}

// Nobody applies again for a result that they're still waiting for.
fn without_early_renewals(take visits: List<Visit>, today: Day) -> List<Visit> {
  claim is_part_of(result, old visits, days.first_day)

  all = copy visits
  visits.retain(visit => {
    not visit.is_upcoming(today)
      or not all.any(other => other.step == visit.step and other.on < visit.on < other.ready_on)
  })

  visits
}

// Replaces a recruit's visits, and cancels whatever no longer works.
fn Desk.correct_visits(
  edit self,
  id: RecruitId,
  take visits: List<Visit>,
  dropped: Dropped,
  from: Day,
) {
  claim @differs_only_in(old self, id)
  claim if (old self).could_attend(id, old visits) { @keeps_clear(old self, id) }
  claim promises.keeps_requirements((old @recruits).get(id), @recruits.get(id))
  claim if (old @recruits)[id].schedule.works_with(old visits)
      and dropped == (old @recruits)[id].schedule.dropped {
    @keeps_passed_departure(old self, id)
  }

  claim if fails {
    identical(self, old self)
  } else {
    is_part_of(visits_of(@recruits, id), old visits, from) and @keeps_passport_away(old self, id)
  }

  schedule = @recruits[id].schedule.salvage(visits, dropped, from)
    else fail error.conflict("the passport would be in two places", code: "passport_elsewhere")
  if @recruits[id].schedule.stay_lost_in(schedule, @today) is some(stay) {
    fail passport_may_be_away(stay)
  }

  @set_schedule(id, schedule)
}

// The message is logged, which is safe since a step's id is one plain word.
fn passport_may_be_away(stay: Visit) -> error.Error {
  visit = error.any_text("for {stay.step} of {days.date_of(stay.on)}")
  error.conflict(
    "the passport may be away {visit}, so confirm that visit or mark it as missed first",
    code: "passport_may_be_away",
  )
}

fn Desk.check_not_departed(self, id: RecruitId) {
  if @recruits[id].departed_on(@today) is not none {
    fail error.conflict("the recruit has left", code: "already_departed")
  }
}

// Replaces the steps that the recruit requires. A list of the same steps moves nothing.
pub fn Desk.set_requires(edit self, id: RecruitId, requires: [StepId]) {
  claim @spares_others(old self, except: id)
  claim if succeeds {
    @soundly_relists(old self, id) and @keeps_passport_away(old self, id)
  }

  claim if succeeds { @recruits[id].schedule.requires == requires }

  steps.check_known(@catalog, requires, "requires")
  @check_not_departed(id)
  was = @recruits[id].schedule
  if Set.of(requires) == Set.of(was.requires) { return @relist(id, requires, was.dropped) }
  (dropped, left_behind) = dropped_steps.under_new_list(@catalog, was, requires)
  @relist(id, requires, dropped)
  @give_up(id, left_behind)
}

fn Desk.relist(edit self, id: RecruitId, requires: [StepId], dropped: Dropped) {
  claim @differs_only_in(old self, id) and @soundly_relists(old self, id)
  claim @recruits[id].schedule.requires == requires
  claim @recruits[id].schedule.visits == (old @recruits)[id].schedule.visits

  @recruits[id].schedule = @recruits[id].schedule.requiring(requires, dropped)
}

// Takes what it can of these steps off the recruit's record, cancels the appointments for any other
// that's set aside, and rebooks them.
fn Desk.give_up(edit self, id: RecruitId, left_behind: Set<StepId>) {
  claim @spares_others(old self, except: id)
  claim if succeeds { @keeps_passport_away(old self, id) }

  schedule = @recruits[id].schedule
  visits = schedule.visits.filter(visit => {
    if left_behind.has(visit.step) { return not dropped_steps.comes_off_record(visit, @today) }
    not (visit.is_upcoming(@today) and schedule.dropped.set_aside.has(visit.step))
  })

  prove @could_have(id, visits) and @could_attend(id, visits)
  @correct_and_rebook(id, visits)
}

// Replaces the recruit's days off. A plan that still works stays, even if it could now be sooner.
pub fn Desk.set_days_off(edit self, id: RecruitId, days_off: DaysOff) {
  claim @spares_others(old self, except: id)
  claim promises.keeps_past((old @recruits)[id], @recruits[id], @today)

  @check_not_departed(id)
  was = @recruits[id]
  @cancel_for(id, days_off)
  @recruits[id].days_off = days_off
  prove @differs_only_in(old self, id) and promises.is_clear(@recruits[id], @today)
  prove @soundly_follows(old self)
  if was.schedule.departure is none or @recruits[id].schedule != was.schedule {
    @rebook_keeping(id, was.upcoming(@today))
  }
}

// Cancels what would take up one of these days, and whatever then no longer works.
fn Desk.cancel_for(edit self, id: RecruitId, days_off: DaysOff) {
  claim @differs_only_in(old self, id)
  claim promises.keeps_past((old @recruits)[id], @recruits[id], @today)
  claim if succeeds {
    promises.is_clear(Recruit { ..@recruits[id], days_off }, @today)
  }

  visits = clear_of(days_off, @recruits[id].schedule.visits, @today)
  if visits != @recruits[id].schedule.visits {
    @correct_visits(id, visits, @recruits[id].schedule.dropped, from: days.first_bookable(@today))
  }

  prove @soundly_follows(old self)
  if @recruits[id].schedule.departure is some(day) and not days.are_free(days_off, day, day) {
    spec corrected = self
    @set_schedule(id, @recruits[id].schedule.without_departure())
    prove @keeps_clear(corrected, id)
  }
}

// Returns these visits, without any that's upcoming and takes up a day off.
fn clear_of(days_off: DaysOff, visits: [Visit], today: Day) -> List<Visit> {
  claim every visit: Visit {
    result.has(visit)
      == (visits.has(visit)
        and (visit.on <= today or visit.is_confirmed or promises.avoids(visit, days_off)))
  }

  claim every place: Place {
    places_used(result, place, today) <= places_used(visits, place, today)
  }

  visits.filter(visit => {
    not visit.is_upcoming(today) or days.are_free(days_off, visit.on, visit.ends_on())
  })
}

// Books the recruit's earliest plan, taking others' appointments where that saves time.
pub fn Desk.rebook(edit self, id: RecruitId) {
  claim @spares_others(old self, except: id)
  claim promises.keeps_past((old @recruits)[id], @recruits[id], @today)

  @rebook_keeping(id, @recruits[id].upcoming(@today))
}

// `booked` is the appointments that the recruit has been told of, which stay where they can.
fn Desk.rebook_keeping(edit self, id: RecruitId, booked: [Visit]) {
  claim @spares_others(old self, except: id) and @keeps_passed_departure(old self, id)
  claim promises.keeps_past((old @recruits)[id], @recruits[id], @today)

  if @recruits[id].departed_on(@today) is not none { return }
  @rebook_in_free_places(id, booked, held: Calendar(@today))
  latest = if @recruits[id].schedule.departure is some(day) { day - 1 } else { days.last_day }
  if latest < @today { return }
  trade = trades.find(@catalog, @recruits, @calendar, id, booked, latest, edit @effort) else return
  @make_trade(id, trade)
}

fn Desk.make_trade(edit self, id: RecruitId, trade: Trade) {
  proved require trade.is_fair(@catalog, @recruits, @calendar, id)
  claim @spares_others(old self, except: id)
  claim promises.keeps_past((old @recruits)[id], @recruits[id], @today)

  for at, move in trade.moves {
    invariant @is_consistent_with(old self) and @spares_others(old self, except: id)
    invariant every other: RecruitId {
      trade.moves[..at].any(made => made.id == other)
        or @recruits.get(other) == (old @recruits).get(other)
    }

    invariant every place: Place {
      @calendar.free_places(place)
        == (old @calendar).free_places(place)
          - trades.net_use(trade.moves[..at], old @recruits, place, @today)
    }

    departure = @recruits[move.id].schedule.departure else panic("a holder has a departure")
    @book(move.id, Plan { visits: move.visits, departure })
  }

  @book(id, trade.plan)
}

// Replaces the recruit's upcoming appointments with the plan's.
fn Desk.book(edit self, id: RecruitId, plan: Plan) {
  proved require are_appointments(plan.visits, @catalog, @today)
  proved require @recruits.get(id) is some(recruit)
    and promises.all_avoid(plan.visits, recruit.days_off)
    and (recruit.schedule.departure == plan.departure
      or not promises.is_off(plan.departure, recruit.days_off))
  claim @differs_only_in(old self, id) and @is_consistent_with(old self)
  claim @recruits[id].schedule.departure == plan.departure
  claim promises.keeps_past((old @recruits)[id], @recruits[id], @today)
  claim every place: Place {
    places_used(visits_of(@recruits, id), place, @today) == places_used(plan.visits, place, @today)
  }

  @set_schedule(id, @recruits[id].schedule_for(plan, @catalog, @today))
}

// Books the recruit's earliest plan, unless what they have is as good. If there's no plan, they
// keep the appointments that they can still attend. What's booked in `held` isn't on offer.
fn Desk.rebook_in_free_places(edit self, id: RecruitId, booked: [Visit], held: Calendar) {
  claim @differs_only_in(old self, id)
  claim promises.keeps_past((old @recruits)[id], @recruits[id], @today)
  claim @recruits[id].schedule == (old @recruits)[id].schedule
    or (@recruits[id].schedule.departure is not none
      and every place: Place { places_used(visits_of(@recruits, id), place, @today) <= 1 })

  recruit = @recruits[id]
  @calendar.release(recruit.schedule.visits)
  spec released = @calendar
  made = recruit.planner(@catalog, @today, step => @calendar.free_days_besides(step, held))
  @calendar.book(recruit.schedule.visits)
  var planner = made else return @recruits[id].note_obstacle(:too_many_steps, @today)
  var plan = planner.earliest(edit @effort) catch obstacle {
    return @recruits[id].note_obstacle(obstacle, @today)
  }

  planner.keep(edit plan, booked, edit @effort)
  proof free_days_have_room(released, plan.visits)
  proof promises.each_place_is_used_once(plan.visits, @today)
  if recruit.gains_by(plan) { @book(id, plan) }
}

pub fn Desk.withdraw(edit self, id: RecruitId) {
  claim @spares_others(old self, except: id) and not @recruits.has(id)

  @calendar.release(@recruits[id].schedule.visits)
  @recruits.retain((other, _) => other != id)
  @has_new_chances = true
}

// Call this when the desk was loaded with places that have just been set.
pub fn Desk.adapt_to_places(edit self) {
  claim if succeeds { @soundly_follows(old self) }
  claim if succeeds {
    every place: Place { @calendar.free_places(place) >= min(0, @places(place)) }
  }

  claim if succeeds {
    every id: RecruitId { @spares_unless(old self, id, (old self).is_overbooked(id)) }
  }

  ids = @recruits.keys()
  lost = @release_overbooked()
  spec released = self
  for at, id in ids {
    invariant @today == old @today and identical(@catalog, old @catalog)
    invariant @has_true_records(old self)
    invariant @calendar.is_no_worse_than(released.calendar)
    invariant every place: Place {
      @places(place) == (old self).places(place) + total_use(lost[at..], place, @today)
    }

    invariant every other: RecruitId {
      @spares_unless(old self, other, ids[..at].has(other) and (old self).is_overbooked(other))
    }

    if lost[at].is_empty() { continue }
    spec held = @recruits[id].schedule.visits
    prove @recruits[id] == (old @recruits).values()[at]
    prove are_among(lost[at], held, @today)
    prove (old self).is_overbooked(id) by { prove held.has(lost[at][0]) }
    @calendar.book(lost[at])  // They're released again as they leave the schedule.
    @adapt(id, without(@recruits[id].schedule.visits, lost[at]))

    prove @keeps_clear(old self, id)

    // Only visits to come were lost, so the past is as it was.
    prove promises.keeps_past((old @recruits)[id], @recruits[id], @today)
  }

  @has_new_chances = true
}

// Frees places until no day has too few, and returns what each recruit loses, in order of hiring.
// Those with no departure to lose give theirs up first, and then the latest hired.
fn Desk.release_overbooked(edit self) -> List<List<Visit>> {
  claim @has_released(old self, result)
  claim every place: Place {
    @calendar.free_places(place) >= min(0, (old self).places(place))
  }

  var lost = List.filled(@recruits.size, List<Visit>())
  latest_first = List.filled_by(@recruits.size, at => Size(at)).reversed()
  order = latest_first.sorted_by(at => @recruits.value_at(at).schedule.departure is not none)
  for done, at in order {
    invariant @has_released(old self, lost)
    invariant every later in order[done..] { lost[later].is_empty() }
    invariant every place: Place {
      @calendar.free_places(place) >= 0 or every earlier in order[..done] {
        places_used(lost[earlier], place, @today)
          == places_used(@recruits.values()[earlier].schedule.visits, place, @today)
      }
    }

    lost[at] = @recruits.value_at(at).schedule.visits.filter(visit => {
      visit.is_upcoming(@today) and @calendar.free_places(visit.place()) < 0
    })

    @calendar.release(lost[at])
  }

  lost
}

fn without(visits: [Visit], lost: [Visit]) -> List<Visit> {
  claim every visit: Visit {
    result.has(visit) == (visits.has(visit) and not lost.has(visit))
  }

  claim every place: Place {
    every today: Day {
      places_used(result, place, today)
          + places_used(visits.filter(visit => lost.has(visit)), place, today)
        == places_used(visits, place, today)
    }
  }

  visits.filter(visit => not lost.has(visit))
}

// Call this when the desk was loaded with a step that has just been edited. Its upcoming
// appointments take the new terms.
pub fn Desk.adapt_to_step(edit self, step: StepId) {
  claim if succeeds {
    every id: RecruitId {
      @has_terms_of(step, id)
        and (@spares_unless(old self, id, (old self).is_booked_for(step, id))
          or @only_drops_for(old self, id))
    }
  }

  ids = @recruits.keys()
  for at, id in ids {
    invariant @soundly_follows(old self)
    invariant every done in ids[..at] { @has_terms_of(step, done) }
    invariant every other: RecruitId {
      @spares_unless(
        old self,
        other,
        ids[..at].has(other) and (old self).is_booked_for(step, other),
      ) or (ids[..at].has(other) and @only_drops_for(old self, other))
    }

    visits = @recruits[id].schedule.visits
    if not visits.any(visit => visit.step == step and visit.is_upcoming(@today)) {
      // They may have kept a renewal for an appointment that they're waiting for.
      if @recruits[id].schedule.departure is none { @drop_again(id) }
      continue
    }

    edited = visits.map(visit => {
      is_edited = visit.step == step and visit.is_upcoming(@today)
      if is_edited { Visit.booked(step, @catalog[step], visit.on) } else { visit }
    })

    // Naming the desk as it is here keeps this proof quick.
    spec before = self
    prove @could_have(id, edited)
    kept = clear_of(@recruits[id].days_off, edited, @today)
    prove @could_have(id, kept)
    @adapt(id, kept)
    prove @soundly_follows(before)
    prove promises.keeps_past(before.recruits[id], @recruits[id], @today)
  }

  @has_new_chances = true
}

// If the recruit loses their departure, `work_through_queue` rebooks them.
fn Desk.adapt(edit self, id: RecruitId, take visits: List<Visit>) {
  claim @differs_only_in(old self, id)
  claim if (old self).could_attend(id, old visits) { @keeps_clear(old self, id) }
  claim promises.keeps_requirements((old @recruits).get(id), @recruits.get(id))
  claim if succeeds { @has_adapted(old self, id, old visits) } else { identical(self, old self) }

  before = @recruits[id]

  // No step is set aside yet, since its renewals have to be canceled first.
  needed_again = dropped_steps.with_visits(@catalog, before.schedule, visits).needed_again
  dropped = before.schedule.dropped.also_needing(needed_again)
  @correct_visits(id, visits, dropped, from: days.first_bookable(@today))
  @drop_again(id)
  now = @recruits[id].schedule
  if now.departure == before.schedule.departure { return }
  held = visits.filter(visit => visit.is_upcoming(@today) and not now.visits.has(visit))
  @displaced[id] = Turn { booked: before.upcoming(@today), held }
}

// Sets aside the steps that were needed again, if they no longer are. A recruit who was booked to
// renew one loses that appointment, and the departure that may have waited for it.
fn Desk.drop_again(edit self, id: RecruitId) {
  claim @differs_only_in(old self, id)
  claim (old self).could_have(id, visits_of(@recruits, id))
  claim every visit in visits_of(@recruits, id) { visits_of(old @recruits, id).has(visit) }
  claim promises.keeps_past((old @recruits)[id], @recruits[id], @today)
  claim if (old @recruits)[id].schedule.departure is none { @only_drops_for(old self, id) }

  was = @recruits[id].schedule
  if was.dropped.needed_again.is_empty() { return }
  dropped = dropped_steps.with_visits(@catalog, was, was.visits)
  if not was.dropped.needed_again.any(step => dropped.set_aside.has(step)) { return }
  visits = was.visits.filter(
    visit => not (visit.is_upcoming(@today) and dropped.set_aside.has(visit.step))
  )
  departure = if visits.size == was.visits.size { was.departure } else { none }
  schedule = Schedule.of(was.requires, visits, departure, dropped)
    else panic("nothing that's left rests on a step that's set aside")
  @set_schedule(id, schedule)
}

fn Desk.set_schedule(edit self, id: RecruitId, take schedule: Schedule) {
  claim @differs_only_in(old self, id) and @recruits[id].schedule == old schedule
  claim @recruits[id].days_off == (old @recruits)[id].days_off

  edit recruit = @recruits[id]
  if recruit.upcoming(@today).any(visit => not schedule.visits.has(visit)) {
    @has_new_chances = true
  }

  @calendar.release(recruit.schedule.visits)
  @calendar.book(schedule.visits)
  recruit.set_schedule(schedule)
}
