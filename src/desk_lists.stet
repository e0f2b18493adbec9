// Gives a recruit a new list of steps. dropped_steps.stet says what becomes of those that it drops.
part of desk

// Replaces the steps that the recruit requires. A list of the same steps moves nothing.
pub fn Desk.set_requires(edit self, id: RecruitId, requires: [StepId]) {
  claim @spares_others(old self, except: id)
  claim if succeeds {
    @soundly_relists(old self, id) and @keeps_passport_away(old self, id)
  }

  claim if succeeds { @recruits[id].schedule.requires == requires }

  steps.check_known(@catalog, requires, "requires")
  @check_not_departed(id)
  was = @recruits[id].schedule
  if Set.of(requires) == Set.of(was.requires) { return @relist(id, requires, was.dropped) }
  (dropped, left_behind) = dropped_steps.under_new_list(@catalog, was, requires)
  @relist(id, requires, dropped)
  @cancel_dropped_and_rebook(id, left_behind)
}

fn Desk.relist(edit self, id: RecruitId, requires: [StepId], dropped: Dropped) {
  claim @differs_only_in(old self, id) and @soundly_relists(old self, id)
  claim @recruits[id].schedule.requires == requires
  claim @recruits[id].schedule.visits == (old @recruits)[id].schedule.visits

  @recruits[id].schedule = @recruits[id].schedule.requiring(requires, dropped)
}

// Takes what it can of these steps off the recruit's record, cancels the appointments for any other
// that's set aside, and rebooks them.
fn Desk.cancel_dropped_and_rebook(edit self, id: RecruitId, left_behind: Set<StepId>) {
  claim @spares_others(old self, except: id)
  claim if succeeds { @keeps_passport_away(old self, id) }

  schedule = @recruits[id].schedule
  visits = schedule.visits.filter(visit => {
    if left_behind.has(visit.step) { return not dropped_steps.comes_off_record(visit, @today) }
    not (visit.is_upcoming(@today) and schedule.dropped.set_aside.has(visit.step))
  })

  prove @could_have(id, visits) and @could_attend(id, visits)
  @correct_and_rebook(id, visits)
}
