import ./steps { Step }

test "an old row keeps all that it had, with both kinds of dropped step in its schedule" {
  visits: List<Visit> = [Visit.booked("photo", Step { result_days: 1 }, 2)]
  days_off: DaysOff = [days.DayRange { from: 5, through: 6 }]
  old_row = RecruitV1 {
    name: "Ann",
    available_from: 1,
    schedule: ScheduleV1 { requires: ["visa"], visits, departure: none, dropped: ["permit"] },
    obstacle: :no_place("visa"),
    retry_on: 2,
    days_off,
    needed_again: ["photo"],
  }

  dropped = Dropped { set_aside: ["permit"], needed_again: ["photo"] }
  expect old_row.upgraded() == Recruit {
    name: "Ann",
    available_from: 1,
    schedule: Schedule.of(["visa"], visits, none, dropped) else panic("it works"),
    obstacle: :no_place("visa"),
    retry_on: 2,
    days_off,
  }
}
