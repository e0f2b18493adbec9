// Records what coordinators report of a recruit's past: a document, a result or a missed visit.
part of desk

// A recruit who has this many visits on record can't be given more documents.
const max_visits_each = 80

// Records documents that the recruit got elsewhere, and books only what they still need.
pub fn Desk.add_documents(edit self, id: RecruitId, documents: [Document]) {
  claim @spares_others(old self, except: id)
  claim if succeeds { @keeps_passport_away(old self, id) }
  claim @keeps_passed_departure(old self, id)

  steps.check_known(@catalog, documents.map(document => document.step), "step")
  if @recruits[id].departed_on(@today) is some(departure)
      and documents.any(document => document.ready_on > departure) {
    fail error.conflict("the recruit left before that was ready", code: "already_departed")
  }

  var visits = @recruits[id].schedule.visits
  if visits.size + documents.size > max_visits_each {
    fail error.conflict("a recruit can have {max_visits_each} visits", code: "too_many_visits")
  }

  for document in documents {
    invariant @recruits[id].departed_on(@today) is none or @recruits[id].schedule.works_with(visits)

    visit = Visit.from_outside(document, @catalog[document.step], @today)
    if visits.any(other => other.place() == visit.place()) {
      fail error.conflict("that step has a visit on that day already", code: "already_recorded")
    }

    visits.push(visit)
  }

  @correct_and_rebook(id, visits)
}

// Records when a visit's result really comes, and rebooks around it.
pub fn Desk.report(edit self, id: RecruitId, place: Place, ready_on: Day, valid_until: Day?) {
  claim @spares_others(old self, except: id)
  claim if succeeds { @keeps_passport_away(old self, id) }

  at = @find_past_visit(id, place)
  var visits = @recruits[id].schedule.visits
  if ready_on < visits[at].on {
    fail error.bad_request("a result can't come before its appointment", code: "ready_too_soon")
  }

  // The passport may just have been fetched back, with no visa in it.
  is_fetched = visits[at].holds_passport_on(@today) and ready_on < visits[at].ready_on
  if is_fetched
      and valid_until is none
      and not dropped_steps.has_use_for(@recruits[id].schedule, place.0) {
    fail error.conflict(
      "give the visa's expiry as valid_until, or a day before ready_on if none was issued",
      code: "expiry_needed",
    )
  }

  visits[at] = visits[at].reported(ready_on, valid_until)
  @correct_and_rebook(id, visits)
}

// Forgets a visit that didn't happen, and books it again.
pub fn Desk.report_missed(edit self, id: RecruitId, place: Place) {
  claim @spares_others(old self, except: id)
  claim if succeeds { @keeps_passport_away(old self, id) }

  at = @find_past_visit(id, place)
  var visits = @recruits[id].schedule.visits
  _ = visits.remove(at)
  @correct_and_rebook(id, visits)
}

fn Desk.find_past_visit(self, id: RecruitId, place: Place) -> Size {
  visits = @recruits[id].schedule.visits
  at = error.found(visits.find_where(visit => visit.place() == place))
  if visits[at].on > @today {
    fail error.conflict("that appointment is still to come", code: "still_to_come")
  }

  at
}

fn Desk.correct_and_rebook(edit self, id: RecruitId, take visits: List<Visit>) {
  claim @spares_others(old self, except: id)
  claim if succeeds { @keeps_passport_away(old self, id) }
  claim if (old self).could_have(id, old visits) and (old self).could_attend(id, old visits) {
    @soundly_follows(old self)
  }

  claim if (old @recruits)[id].schedule.works_with(old visits) {
    @keeps_passed_departure(old self, id)
  }

  booked = @recruits[id].upcoming(@today)
  kept = without_early_renewals(visits, @today)
  @correct_visits(id, kept, @recruits[id].schedule.dropped, from: days.first_day)
  @rebook_keeping(id, booked)
}

// Nobody applies again for a result that they're still waiting for.
fn without_early_renewals(take visits: List<Visit>, today: Day) -> List<Visit> {
  claim is_part_of(result, old visits, days.first_day)

  all = copy visits
  visits.retain(visit => {
    not visit.is_upcoming(today)
      or not all.any(other => other.step == visit.step and other.on < visit.on < other.ready_on)
  })

  visits
}
