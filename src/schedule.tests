import ./steps { Step }

// Ready the next day, and valid for ten.
fn photo(on: Day) -> Visit {
  Visit.booked("photo", Step { result_days: 1, valid_days: 10 }, on)
}

// Keeps the passport for five days.
fn visa(id: StepId, on: Day) -> Visit {
  Visit.booked(id, Step { needs: ["photo"], result_days: 5, passport: :kept }, on)
}

fn id_check(on: Day) -> Visit {
  Visit.booked("check", Step { result_days: 0, passport: :shown }, on)
}

fn confirmed(visit: Visit) -> Visit { Visit { ..visit, is_confirmed: true } }

fn works(visits: [Visit], departure: Day?) -> Bool {
  Schedule.of(["photo"], visits, departure) is not none
}

test "a document can be used from the day it's ready through its last valid day" {
  day = each(0..14)
  expect works([photo(0), visa("a", day)], none) == (1 <= day <= 10)
  expect works([photo(0)], day) == (1 <= day <= 10)
}

test "a document that a step needed has to last until departure too" {
  expect Schedule.of(["a"], [photo(0), visa("a", 1)], 10) is not none
  expect Schedule.of(["a"], [photo(0), visa("a", 1)], 11) is none
  expect Schedule.of(["a"], [photo(0), visa("a", 1), photo(9)], 11) is not none
  expect Schedule.of(["a", "b"], [photo(0), visa("a", 1)], 10) is none
}

test "the passport can't be used from the day it's handed in until the day it's back" {
  day = each(1..11)
  expect works([photo(0), visa("a", 3), id_check(day)], none) == (day < 3 or day >= 8)
  expect works([photo(0), visa("a", 1), visa("b", day)], none) == (day >= 6)
  expect works([photo(0), visa("a", 3)], day) == (day >= 8)
}

// Takes three days, and has its result after five.
fn course(on: Day) -> Visit {
  Visit.booked("course", Step { result_days: 5, attend_days: 3 }, on)
}

test "nothing else is booked on a day of a course, but a document may turn up" {
  day = each(1..11)
  expect works([course(4), id_check(day)], none) == (day < 4 or day > 6)
  expect works([confirmed(course(4)), id_check(day)], none) == (day < 4 or day > 6)
  expect works([course(4), course(day)], none) == (day < 2 or day > 6)
  expect works([course(4), confirmed(photo(day))], none)
}

fn works_without(set_aside: [StepId], requires: [StepId], visits: [Visit], departure: Day) -> Bool {
  Schedule.of(requires, visits, departure, Dropped { set_aside }) is not none
}

test "a step that's set aside only keeps a recruit while it has their passport or they're on its course" {
  day = each(0..14)
  expect works_without(["photo"], [], [photo(3)], day) == (day >= 3)
  expect works_without(["course"], [], [course(3)], day) == (day >= 6)
  expect works_without(["photo", "a"], [], [photo(0), visa("a", 3)], day) == (day >= 8)
}

test "nobody departs if a step that they still need is set aside" {
  visits = [photo(0), visa("a", 1)]
  expect works_without([], ["a"], visits, 6)
  expect not works_without([each(StepId("a"), "photo")], ["a"], visits, 6)
}

fn two_visas() -> Schedule {
  Schedule.of(["a", "b"], [photo(0), visa("a", 1), visa("b", 6)], none) else panic("it works")
}

test "salvage drops what a late passport rules out, and keeps the rest" {
  late = Visit { ..confirmed(visa("a", 1)), ready_on: 7 }
  left = two_visas().salvage([id_check(7), visa("b", 6), late, photo(0)], Dropped {})
  expect left?.visits == [photo(0), late, id_check(7)]
}

test "of two that overlap, salvage keeps the one that starts first, or else the short one" {
  day = each(4, 5)
  expect two_visas().salvage([id_check(day), course(4), photo(6)], Dropped {})?.visits
    == if day == 4 { [id_check(4), photo(6)].list() } else { [course(4)].list() }
}

test "salvage keeps the departure only if it still works" {
  schedule = Schedule.of(["photo"], [photo(0)], 3) else panic("it works")
  expect schedule.salvage([photo(2)], Dropped {}) is some(kept) and kept.departure == 3
  expect schedule.salvage([photo(3)], Dropped {}) is some(lost) and lost.departure is none
}

test "salvage never drops a confirmed visit" {
  expect two_visas().salvage([confirmed(visa("a", 1))], Dropped {})?.visits
    == [confirmed(visa("a", 1))]
  expect two_visas().salvage([confirmed(visa("a", 1)), confirmed(visa("b", 2))], Dropped {}) is none
}
