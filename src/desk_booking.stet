// Books one recruit's plan, in free places or by a trade.
part of desk

// Books the recruit's earliest plan, taking others' appointments where that saves time.
pub fn Desk.rebook(edit self, id: RecruitId) {
  claim @spares_others(old self, except: id)
  claim promises.keeps_past((old @recruits)[id], @recruits[id], @today)

  @rebook_keeping(id, @recruits[id].upcoming(@today))
}

// `booked` is the appointments that the recruit has been told of, which stay where they can.
fn Desk.rebook_keeping(edit self, id: RecruitId, booked: [Visit]) {
  claim @spares_others(old self, except: id) and @keeps_passed_departure(old self, id)
  claim promises.keeps_past((old @recruits)[id], @recruits[id], @today)

  if @recruits[id].departed_on(@today) is not none { return }
  @rebook_in_free_places(id, booked, reserved: Calendar(@today))
  latest = if @recruits[id].schedule.departure is some(day) { day - 1 } else { days.last_day }
  if latest < @today { return }
  trade = trades.find(@catalog, @recruits, @calendar, id, booked, latest, edit @effort) else return
  @make_trade(id, trade)
}

fn Desk.make_trade(edit self, id: RecruitId, trade: Trade) {
  proved require trade.is_fair(@catalog, @recruits, @calendar, id)
  claim @spares_others(old self, except: id)
  claim promises.keeps_past((old @recruits)[id], @recruits[id], @today)

  for at, move in trade.moves {
    invariant @is_consistent_with(old self) and @spares_others(old self, except: id)
    invariant every other: RecruitId {
      trade.moves[..at].any(made => made.id == other)
        or @recruits.get(other) == (old @recruits).get(other)
    }

    invariant every place: Place {
      @calendar.free_places(place)
        == (old @calendar).free_places(place)
          - trades.net_use(trade.moves[..at], old @recruits, place, @today)
    }

    departure = @recruits[move.id].schedule.departure else panic("a holder has a departure")
    @book(move.id, Plan { visits: move.visits, departure })
  }

  @book(id, trade.plan)
}

// Replaces the recruit's upcoming appointments with the plan's.
fn Desk.book(edit self, id: RecruitId, plan: Plan) {
  proved require are_appointments(plan.visits, @catalog, @today)
  proved require @recruits.get(id) is some(recruit)
    and promises.all_avoid(plan.visits, recruit.days_off)
    and (recruit.schedule.departure == plan.departure
      or not promises.is_off(plan.departure, recruit.days_off))
  claim @differs_only_in(old self, id) and @is_consistent_with(old self)
  claim @recruits[id].schedule.departure == plan.departure
  claim promises.keeps_past((old @recruits)[id], @recruits[id], @today)
  claim every place: Place {
    places_used(visits_of(@recruits, id), place, @today) == places_used(plan.visits, place, @today)
  }

  @set_schedule(id, @recruits[id].schedule_for(plan, @catalog, @today))
}

// Books the recruit's earliest plan, unless what they have is as good. If there's no plan, they
// keep the appointments that they can still attend. What's booked in `reserved` isn't on offer.
fn Desk.rebook_in_free_places(edit self, id: RecruitId, booked: [Visit], reserved: Calendar) {
  claim @differs_only_in(old self, id)
  claim promises.keeps_past((old @recruits)[id], @recruits[id], @today)
  claim @recruits[id].schedule == (old @recruits)[id].schedule
    or (@recruits[id].schedule.departure is not none
      and every place: Place { places_used(visits_of(@recruits, id), place, @today) <= 1 })

  recruit = @recruits[id]
  @calendar.release(recruit.schedule.visits)
  spec released = @calendar
  made = recruit.planner(@catalog, @today, step => @calendar.free_days_besides(step, reserved))
  @calendar.book(recruit.schedule.visits)
  var planner = made else return @recruits[id].note_obstacle(:too_many_steps, @today)
  var plan = planner.earliest(edit @effort) catch obstacle {
    return @recruits[id].note_obstacle(obstacle, @today)
  }

  planner.keep(edit plan, booked, edit @effort)
  proof free_days_have_room(released, plan.visits)
  proof promises.each_place_is_used_once(plan.visits, @today)
  if recruit.gains_by(plan) { @book(id, plan) }
}
