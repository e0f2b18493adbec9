// Books the recruits who are waiting, and those whose plans a change has just broken.
//
// A later hire's turn can free a place that an earlier one wanted. So the turns are taken on a copy
// of the desk, and taken again until they free nothing more.
part of desk

// The effort after which a change leaves the rest of the queue to a background job.
const queue_budget = 5_000_000

// What it costs to copy one visit, in the search's units.
const copy_effort = 10

// A recruit whose plan this change may still remake. `booked` is the appointments that they've been
// told of. `reserved` is those that are off their schedule, but that a new plan might keep, so
// nobody else gets them yet.
data Turn { booked: List<Visit>, reserved: List<Visit> = [] }

type Turns = Map<RecruitId, Turn>

// Rebooks those who were displaced, and if anything has changed in their favor, tries again for
// those who are waiting. Those that there's no time for stay queued.
pub fn Desk.work_through_queue(edit self, budget: Int = queue_budget) {
  claim @spares_everyone(old self)

  var displaced = replace(edit @displaced, Map())
  displaced.retain((id, _) => @recruits[id].schedule.departure is none)  // not booked since
  if not displaced.is_empty() { @rebook_displaced(displaced, budget) }
  @queue_waiting()
  if @effort.spent < budget and @recruits.any((_, recruit) => recruit.is_queued(@today)) {
    _ = @share_out(Map(), with_queue: true, budget)
  }
}

// The background job's turn, which is only saved if it changes when this recruit is due. They can't
// jump the queue, so if there's no time for them they stay in it, as due a day earlier.
pub fn Desk.work_through_queue_for(edit self, id: RecruitId) {
  claim @spares_everyone(old self)

  was_due = @recruits[id].retry_on
  @work_through_queue()
  if was_due is some(day) and @recruits[id].retry_on == day { @recruits[id].retry_on = day - 1 }
}

// A long queue mustn't use up the time that the displaced need. So they're rebooked alone first,
// and that stands unless there's time to do it again with those who are waiting.
fn Desk.rebook_displaced(edit self, displaced: Turns, budget: Int) {
  proved require @are_waiting(displaced)
  claim @spares_everyone(old self)

  // If nobody else is waiting there's no queue, and a second try would only repeat the first.
  if @recruits.all((id, recruit) => displaced.has(id) or recruit.schedule.departure is not none) {
    _ = @share_out(displaced, with_queue: false, budget)
    return
  }

  var alone = copy self
  _ = alone.share_out(displaced, with_queue: false, budget)
  @effort = alone.effort
  if @effort.spent < budget and @share_out(displaced, with_queue: true, budget) { return }
  alone.effort = @effort
  self = alone
}

// Returns false if time ran out first, and then the last whole round stands, or as much of the
// first as there was time for.
fn Desk.share_out(edit self, take turns: Turns, with_queue: Bool, budget: Int) -> Bool {
  proved require @are_waiting(turns)
  claim @spares_everyone(old self)

  var last = copy self
  var is_whole = last.take_turns(turns, with_queue, budget)
  while is_whole
      and (last.release_unused(edit turns) or @book_plans_that_free_places(last, edit turns)) {
    invariant @soundly_follows(old self) and @spares_everyone(old self)
    invariant last.soundly_follows(old self) and last.spares_everyone(old self)
    invariant (old self).are_waiting(turns)
    invariant if is_whole { last.soundly_follows(self) and last.only_books(self, turns) }

    @effort.spent = last.effort.spent + copy_effort * @visit_count()
    var next = copy self
    is_whole = next.take_turns(turns, with_queue, budget)
    if is_whole { last = next } else { last.effort = next.effort }
  }

  self = last
  is_whole
}

fn Desk.visit_count(self) -> Int {
  var count = 0
  for _, recruit in @recruits { count += recruit.schedule.visits.size }

  count
}

// Plans for each in order of hiring. Whenever that frees a place, the queue starts again from the
// earliest hire. Returns false if time ran out first.
fn Desk.take_turns(edit self, turns: Turns, with_queue: Bool, budget: Int) -> Bool {
  claim @only_books(old self, turns)

  var reserved = Calendar(@today)
  for _, turn in turns { reserved.book(turn.reserved) }

  var left = Set.of(turns.keys())
  loop {
    invariant @soundly_follows(old self) and @only_books(old self, turns)
    invariant every id in left { turns.has(id) }

    if with_queue { @queue_waiting() }
    id = @next_in_line(left, with_queue) else return true
    if @effort.spent >= budget { return false }
    turn = turns.get(id) else Turn { booked: @recruits[id].upcoming(@today) }
    if left.swap_remove(id) { reserved.release(turn.reserved) }
    @rebook_in_free_places(id, turn.booked, reserved)
  }
}

fn Desk.next_in_line(self, left: Set<RecruitId>, with_queue: Bool) -> RecruitId? {
  claim if result is some(id) {
    left.has(id) or @recruits.get(id)?.schedule.departure is none
  }

  for id, recruit in @recruits {
    if (with_queue and recruit.is_queued(@today)) or left.has(id) { return id }
  }

  none
}

// Stops reserving the appointments that this desk's plans do without. Returns false if there are
// none.
fn Desk.release_unused(self, edit turns: Turns) -> Bool {
  claim every id: RecruitId { turns.has(id) == (old turns).has(id) }

  var has_released = false
  for id in turns.keys() {
    invariant every other: RecruitId { turns.has(other) == (old turns).has(other) }

    used = turns[id].reserved.filter(visit => @recruits[id].schedule.visits.has(visit))
    has_released = has_released or used.size < turns[id].reserved.size
    turns[id].reserved = used
  }

  has_released
}

// An appointment that's on a schedule is only given up for the plan that replaces it. So this books
// each plan of that `round` which gives one up, unless it takes a place that another such plan
// frees, since earlier hires have yet to be offered those. Returns false if it books none.
fn Desk.book_plans_that_free_places(edit self, round: Desk, edit turns: Turns) -> Bool {
  proved require round.soundly_follows(self) and round.only_books(self, turns)
  claim @has_plans_from(round, old self, turns, old turns)

  var freed = Map<Place, Size>()
  for id in @recruits.keys() {
    invariant @soundly_follows(old self) and @has_plans_from(round, old self, turns, old turns)

    (was, now) = (@recruits[id], round.recruits[id])
    if was.schedule == now.schedule { continue }
    given_up = was.upcoming(@today).filter(visit => not now.schedule.visits.has(visit))
    fits = now.schedule.visits.all(visit => {
      was.schedule.visits.has(visit)
        or @calendar.free_places(visit.place()) > (freed.get(visit.place()) else 0)
    })

    if given_up.is_empty() or not fits { continue }
    proof calendar.swap_fits(@calendar, was.schedule.visits, now.schedule.visits)
    for visit in given_up { freed.get_or_insert(visit.place(), 0) += 1 }

    turns.get_or_insert(id, Turn { booked: was.upcoming(@today) }).reserved.clear()
    @calendar.release(was.schedule.visits)
    @calendar.book(now.schedule.visits)
    @recruits[id] = now
    @has_new_chances = true
  }

  not freed.is_empty()
}

fn Desk.queue_waiting(edit self) {
  claim @spares_everyone(old self)

  if not replace(edit @has_new_chances, false) { return }
  for id in @recruits.keys() {
    invariant @soundly_follows(old self) and @spares_everyone(old self)

    if @recruits[id].schedule.departure is none { @recruits[id].retry_on = @today }
  }
}
