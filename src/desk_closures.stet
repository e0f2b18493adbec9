// Takes appointments away where a day has lost places.
part of desk

// Call this when the desk was loaded with places that have just been set. It cancels the
// appointments that no longer fit, and whatever needed them.
pub fn Desk.cancel_overbooked(edit self) {
  claim if succeeds { @soundly_follows(old self) }
  claim if succeeds {
    every place: Place { @calendar.free_places(place) >= min(0, @places(place)) }
  }

  claim if succeeds {
    every id: RecruitId { @spares_unless(old self, id, (old self).is_overbooked(id)) }
  }

  ids = @recruits.keys()
  lost = @release_overbooked()
  spec released = self
  for at, id in ids {
    invariant @today == old @today and identical(@catalog, old @catalog)
    invariant @has_true_records(old self)
      and every other: RecruitId { @keeps_list(old self, other) }
    invariant @calendar.is_no_worse_than(released.calendar)
    invariant every place: Place {
      @places(place) == (old self).places(place) + total_use(lost[at..], place, @today)
    }

    invariant every other: RecruitId {
      @spares_unless(old self, other, ids[..at].has(other) and (old self).is_overbooked(other))
    }

    if lost[at].is_empty() { continue }
    spec had = @recruits[id].schedule.visits
    prove @recruits[id] == (old @recruits).values()[at]
    prove are_among(lost[at], had, @today)
    prove (old self).is_overbooked(id) by { prove had.has(lost[at][0]) }
    @calendar.book(lost[at])  // They're released again as they leave the schedule.
    @salvage_or_displace(id, without(@recruits[id].schedule.visits, lost[at]))

    prove @keeps_clear(old self, id)

    // Only visits to come were lost, so the past is as it was.
    prove promises.keeps_past((old @recruits)[id], @recruits[id], @today)
  }

  @has_new_chances = true
}

// Frees places until no day has too few, and returns what each recruit loses, in order of hiring.
// Those with no departure to lose give theirs up first, and then the latest hired.
fn Desk.release_overbooked(edit self) -> List<List<Visit>> {
  claim @has_released(old self, result)
  claim every place: Place {
    @calendar.free_places(place) >= min(0, (old self).places(place))
  }

  var lost = List.filled(@recruits.size, List<Visit>())
  latest_first = List.filled_by(@recruits.size, at => Size(at)).reversed()
  order = latest_first.sorted_by(at => @recruits.value_at(at).schedule.departure is not none)
  for done, at in order {
    invariant @has_released(old self, lost)
    invariant every later in order[done..] { lost[later].is_empty() }
    invariant every place: Place {
      @calendar.free_places(place) >= 0 or every earlier in order[..done] {
        places_used(lost[earlier], place, @today)
          == places_used(@recruits.values()[earlier].schedule.visits, place, @today)
      }
    }

    lost[at] = @recruits.value_at(at).schedule.visits.filter(visit => {
      visit.is_upcoming(@today) and @calendar.free_places(visit.place()) < 0
    })

    @calendar.release(lost[at])
  }

  lost
}

fn without(visits: [Visit], lost: [Visit]) -> List<Visit> {
  claim every visit: Visit {
    result.has(visit) == (visits.has(visit) and not lost.has(visit))
  }

  claim every place: Place {
    every today: Day {
      places_used(result, place, today)
          + places_used(visits.filter(visit => lost.has(visit)), place, today)
        == places_used(visits, place, today)
    }
  }

  visits.filter(visit => not lost.has(visit))
}
