// Looks for a way to get one recruit out sooner by taking appointments from others, who move to
// free places and leave on the same day as before. It only proposes, and the Desk checks what it
// applies.
import ./calendar { Calendar }
import ./days { Day }
import ./recruits { Recruit, RecruitId }
import ./search { Effort, Plan }
import ./steps { Catalog, StepId }
import ./visits { Place, Visit }

const trade_budget = 3_000_000

// A displaced recruit's new appointments. It has no departure, since that can't change.
pub data Move { id: RecruitId, visits: List<Visit> }

pub data Trade { plan: Plan, moves: List<Move> }

// `holders` has the full places that may be worth asking for, and who has each.
type Market {
  catalog: read Catalog,
  recruits: read Map<RecruitId, Recruit>,
  calendar: Calendar,
  holders: Map<Place, List<RecruitId>> = Map(),
}

// Returns the earliest trade that it finds for the taker to leave by `latest`. It keeps as many of
// their `booked` appointments as it can.
pub fn find(
  catalog: Catalog,
  recruits: Map<RecruitId, Recruit>,
  calendar: Calendar,
  taker_id: RecruitId,
  booked: [Visit],
  latest: Day,
  edit effort: Effort,
) -> Trade? {
  taker = recruits[taker_id]
  var market = Market { catalog, recruits, calendar }
  market.calendar.release(taker.schedule.visits)
  market.find_holders(taker_id, latest)

  // Each round plans as if every holder would move, and then gives up a place where none can.
  limit = effort.spent + trade_budget
  while not market.holders.is_empty() and effort.spent < limit {
    plan = try market.hopeful_plan(taker, booked, latest, edit effort)
    match market.make_room(plan.visits, limit, edit effort) {
      :made(moves) => return Trade { plan, moves }
      :stuck(place) => market.holders.swap_remove(place)
    }
  }

  none
}

// A holder is only worth asking if their step has a free place that's early enough for them. One
// who has no departure is never asked, since nothing could show that they lose no time.
fn Market.find_holders(edit self, taker_id: RecruitId, latest: Day) {
  var first_free = Map<StepId, Day?>()
  for id, recruit in @recruits {
    if id == taker_id { continue }
    departure = recruit.schedule.departure else continue
    for visit in recruit.schedule.visits {
      if not visit.is_upcoming(@calendar.today) or visit.ready_on > latest { continue }
      if @calendar.free_places(visit.place()) > 0 { continue }
      first = first_free.get_or_insert_by(visit.step, () => @calendar.free_days(visit.step).first())
      if first is some(day) and day + (visit.ready_on - visit.on) <= departure {
        @holders.get_or_insert(visit.place(), []).push(id)
      }
    }
  }
}

// Plans with the holders' places too, but uses only those that save time.
fn Market.hopeful_plan(
  self,
  taker: Recruit,
  booked: [Visit],
  latest: Day,
  edit effort: Effort,
) -> Plan? {
  var held = Map<StepId, List<Day>>()
  for (step, day), _ in @holders { held.get_or_insert(step, []).push(day) }

  effort.spent += @holders.size
  var planner = taker.planner(@catalog, @calendar.today, step => {
    free = @calendar.free_days(step)
    if held.get(step) is some(more) { (free + more).sorted() } else { free }
  })

  var plan = try planner.between(@calendar.today, latest, edit effort)
  for step, _ in held {
    planner.prefer(edit plan, step, @calendar.free_days(step), edit effort)
  }

  planner.keep(edit plan, booked, edit effort)
  plan
}

type Room = made(List<Move>) | stuck(Place)

// Books the visits, and moves one holder out of each place that this overbooks. If it gets stuck,
// it leaves the calendar as it was.
fn Market.make_room(edit self, visits: [Visit], limit: Int, edit effort: Effort) -> Room {
  @calendar.book(visits)
  var moves = List<Move>()
  for visit in visits {
    if @calendar.free_places(visit.place()) >= 0 { continue }
    move = @move_one_from(visit.place(), limit, edit effort) else {
      for made in moves {
        @calendar.release(made.visits)
        @calendar.book(@recruits[made.id].schedule.visits)
      }

      @calendar.release(visits)
      return :stuck(visit.place())
    }

    moves.push(move)
  }

  :made(moves)
}

// Nobody is moved twice, since a move leaves every overbooked place that its recruit had.
fn Market.move_one_from(edit self, place: Place, limit: Int, edit effort: Effort) -> Move? {
  for id in copy @holders[place] {
    if effort.spent >= limit { break }
    holder = @recruits[id]
    departure = holder.schedule.departure else panic("a holder has a departure")
    @calendar.release(holder.schedule.visits)
    var planner = holder.planner(@catalog, @calendar.today, step => @calendar.free_days(step))
    var plan = planner.between(departure, departure, edit effort) else {
      @calendar.book(holder.schedule.visits)
      continue
    }

    planner.keep(edit plan, holder.upcoming(@calendar.today), edit effort)
    @calendar.book(plan.visits)
    return Move { id, visits: plan.visits }
  }

  none
}
