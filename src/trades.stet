// Looks for a way to get one recruit out sooner by taking appointments from others, who move to
// free places and leave on the same day as before. It only proposes, and the Desk applies it.
import ./calendar { Calendar, free_days_have_room }
import ./days { Day }
import ./promises { all_avoid, are_appointments, places_used, visits_of }
import ./recruits { Recruit, RecruitId }
import ./search { Effort, Plan }
import ./steps { Catalog, StepId }
import ./visits { Place, Visit }

const trade_budget = 3_000_000

// A displaced recruit's new appointments. It has no departure, since that can't change.
pub data Move { id: RecruitId, visits: List<Visit> }

pub data Trade { plan: Plan, moves: List<Move> }

// It books real appointments, moves only those who may be moved, and in the end overbooks no day.
pub spec fn Trade.is_fair(
  self,
  catalog: Catalog,
  recruits: Map<RecruitId, Recruit>,
  calendar: Calendar,
  taker_id: RecruitId,
) -> Bool {
  today = calendar.today
  are_appointments(@plan.visits, catalog, today)
    and recruits.get(taker_id) is some(taker)
    and all_avoid(@plan.visits, taker.days_off)
    and not promises.is_off(@plan.departure, taker.days_off)
    and are_allowed(@moves, catalog, recruits, taker_id, today)
    and every place: Place {
      calendar.free_places(place)
          + places_used(visits_of(recruits, taker_id), place, today)
          - places_used(@plan.visits, place, today)
          - net_use(@moves, recruits, place, today)
        >= min(0, calendar.free_places(place))
    }
}

// Each move is of a different recruit, who isn't the taker and has a departure.
spec fn are_allowed(
  moves: [Move],
  catalog: Catalog,
  recruits: Map<RecruitId, Recruit>,
  taker_id: RecruitId,
  today: Day,
) -> Bool {
  moves.all_distinct(move => move.id) and every move in moves {
    may_be_asked(recruits, move.id, taker_id)
      and are_appointments(move.visits, catalog, today)
      and recruits.get(move.id) is some(holder)
      and all_avoid(move.visits, holder.days_off)
  }
}

spec fn may_be_asked(
  recruits: Map<RecruitId, Recruit>,
  id: RecruitId,
  taker_id: RecruitId,
) -> Bool {
  id != taker_id and recruits.get(id) is some(recruit) and recruit.schedule.departure is not none
}

// How many more of a day's places are used after these moves.
pub spec fn net_use(
  moves: [Move],
  recruits: Map<RecruitId, Recruit>,
  place: Place,
  today: Day,
) -> Int {
  moves.sum(move => {
    places_used(move.visits, place, today) - places_used(visits_of(recruits, move.id), place, today)
  })
}

// `holders` has the full places that may be worth asking for, and who has each.
type Market {
  catalog: read Catalog,
  recruits: read Map<RecruitId, Recruit>,
  calendar: Calendar,
  taker_id: RecruitId,
  holders: Map<Place, List<RecruitId>> = Map(),
}
  claim every _, ids in @holders {
    every id in ids { may_be_asked(@recruits, id, @taker_id) }
  }

// Returns the earliest trade that it finds for the taker to leave by `latest`. It keeps as many of
// their `booked` appointments as it can.
pub fn find(
  catalog: Catalog,
  recruits: Map<RecruitId, Recruit>,
  calendar: Calendar,
  taker_id: RecruitId,
  booked: [Visit],
  latest: Day,
  edit effort: Effort,
) -> Trade? {
  claim if result is some(trade) { trade.is_fair(catalog, recruits, calendar, taker_id) }

  taker = recruits[taker_id]
  var market = Market { catalog, recruits, calendar, taker_id }
  market.calendar.release(taker.schedule.visits)
  market.find_holders(latest)

  // Each round plans as if every holder would move, and then gives up a place where none can.
  limit = effort.spent + trade_budget
  while not market.holders.is_empty() and effort.spent < limit {
    invariant every place: Place {
      market.calendar.free_places(place)
        == calendar.free_places(place) + places_used(taker.schedule.visits, place, calendar.today)
    }

    plan = try market.hopeful_plan(taker, booked, latest, edit effort)
    match market.make_room(plan.visits, limit, edit effort) {
      :made(moves) => return Trade { plan, moves }
      :stuck(place) => market.holders.swap_remove(place)
    }
  }

  none
}

// A holder is only worth asking if their step has a free place that's early enough for them. One
// who has no departure is never asked, since nothing could show that they lose no time.
fn Market.find_holders(edit self, latest: Day) {
  var first_free = Map<StepId, Day?>()
  for id, recruit in @recruits {
    if id == @taker_id { continue }
    departure = recruit.schedule.departure else continue
    for visit in recruit.schedule.visits {
      if not visit.is_upcoming(@calendar.today) or visit.ready_on > latest { continue }
      if @calendar.free_places(visit.place()) > 0 { continue }
      first = first_free.get_or_insert_by(visit.step, () => @calendar.free_days(visit.step).first())
      if first is some(day) and day + (visit.ready_on - visit.on) <= departure {
        @holders.get_or_insert(visit.place(), []).push(id)
      }
    }
  }
}

// Plans with the holders' places too, but uses only those that save time.
fn Market.hopeful_plan(
  self,
  taker: Recruit,
  booked: [Visit],
  latest: Day,
  edit effort: Effort,
) -> Plan? {
  claim if result is some(plan) { are_appointments(plan.visits, @catalog, @calendar.today) }
  claim if result is some(plan) {
    all_avoid(plan.visits, taker.days_off) and not promises.is_off(plan.departure, taker.days_off)
  }

  var holders_days = Map<StepId, List<Day>>()
  for (step, day), _ in @holders { holders_days.get_or_insert(step, []).push(day) }

  effort.spent += @holders.size
  var planner = try taker.planner(@catalog, @calendar.today, step => {
    free = @calendar.free_days(step)
    if holders_days.get(step) is some(more) { (free + more).sorted() } else { free }
  })

  var plan = try planner.between(@calendar.today, latest, edit effort)
  spec first_planner = planner
  for step, _ in holders_days {
    invariant planner.offers_no_more_than(first_planner) and first_planner.can_book(plan.visits)

    planner.prefer(edit plan, step, @calendar.free_days(step), edit effort)
  }

  planner.keep(edit plan, booked, edit effort)
  plan
}

type Room = made(List<Move>) | stuck(Place)

// Books the visits, and moves one holder out of each place that this overbooks. If it gets stuck,
// it leaves the calendar as it was.
fn Market.make_room(edit self, visits: [Visit], limit: Int, edit effort: Effort) -> Room {
  claim @calendar.today == old @calendar.today
  claim match result {
    :made(moves) => @has_made(old self, visits, moves) and @calendar.is_no_worse_than(old @calendar)
    :stuck(_) => @has_made(old self, [], [])
  }

  @calendar.book(visits)
  var moves = List<Move>()
  for at, visit in visits {
    invariant @has_made(old self, visits, moves) and @is_short_only_for(old self, visits[at..])

    while @calendar.free_places(visit.place()) < 0 {
      invariant @has_made(old self, visits, moves) and @is_short_only_for(old self, visits[at..])

      move = @move_one_from(visit.place(), moves, limit, edit effort) else {
        for undone, made in moves {
          invariant @has_made(old self, visits, moves[undone..])

          @calendar.release(made.visits)
          @calendar.book(@recruits[made.id].schedule.visits)
        }

        @calendar.release(visits)
        return :stuck(visit.place())
      }

      moves.push(move)
    }
  }

  :made(moves)
}

// This is the `earlier` market with these visits booked and these moves made.
spec fn Market.has_made(self, earlier: Market, visits: [Visit], moves: [Move]) -> Bool {
  today = earlier.calendar.today
  @calendar.today == today
    and are_allowed(moves, earlier.catalog, earlier.recruits, earlier.taker_id, today)
    and every place: Place {
      @calendar.free_places(place)
        == earlier.calendar.free_places(place)
          - places_used(visits, place, today)
          - net_use(moves, earlier.recruits, place, today)
    }
}

spec fn Market.is_short_only_for(self, earlier: Market, visits: [Visit]) -> Bool {
  every place: Place {
    @calendar.free_places(place) >= min(0, earlier.calendar.free_places(place))
      or any visit in visits { visit.step == place.0 and visit.on == place.1 }
  }
}

// Moves a holder who isn't among those that have `moved`, if one can go to free places.
fn Market.move_one_from(
  edit self,
  place: Place,
  moved: [Move],
  limit: Int,
  edit effort: Effort,
) -> Move? {
  claim @calendar.is_no_worse_than(old @calendar)
  claim if result is some(move) {
    @has_made(old self, [], [move]) and every other in moved { other.id != move.id }
  } else {
    @has_made(old self, [], [])
  }

  for id in copy @holders[place] {
    invariant @has_made(old self, [], [])

    if effort.spent >= limit { break }
    if moved.any(move => move.id == id) { continue }
    holder = @recruits[id]
    @calendar.release(holder.schedule.visits)
    visits = @in_free_places(holder, edit effort) else {
      @calendar.book(holder.schedule.visits)
      continue
    }

    @calendar.book(visits)
    return Move { id, visits }
  }

  none
}

// Returns appointments in free places that let the holder leave on the same day.
fn Market.in_free_places(self, holder: Recruit, edit effort: Effort) -> List<Visit>? {
  claim if result is some(visits) {
    are_appointments(visits, @catalog, @calendar.today)
      and @calendar.has_room_for(visits)
      and all_avoid(visits, holder.days_off)
  }

  departure = holder.schedule.departure else panic("a holder has a departure")
  var planner = try holder.planner(@catalog, @calendar.today, step => @calendar.free_days(step))
  var plan = try planner.between(departure, departure, edit effort)
  planner.keep(edit plan, holder.upcoming(@calendar.today), edit effort)
  proof free_days_have_room(@calendar, plan.visits)
  plan.visits
}
