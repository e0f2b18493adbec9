// Adds recruits to the desk, and removes them.
part of desk

// The most recruits who can be yet to depart.
pub const max_recruits = 1_000

pub fn Desk.hire(
  edit self,
  id: RecruitId,
  name: Str,
  available_from: Day,
  requires: [StepId],
  documents: [Document],
  days_off: DaysOff = [],
) {
  require not @recruits.has(id)
  claim if succeeds { @recruits[id].schedule.requires == requires }
  claim @spares_others(old self, except: id)

  if @recruits.size >= max_recruits {
    fail error.conflict("{max_recruits} recruits are yet to depart", code: "too_many_recruits")
  }

  schedule = Schedule.of(requires, [], none) else panic("an empty schedule breaks no rule")
  @recruits[id] = Recruit { name, available_from, schedule, days_off }
  @add_documents(id, documents)
}

pub fn Desk.withdraw(edit self, id: RecruitId) {
  claim @spares_others(old self, except: id) and not @recruits.has(id)

  @calendar.release(@recruits[id].schedule.visits)
  @recruits.retain((other, _) => other != id)
  @has_new_chances = true
}
