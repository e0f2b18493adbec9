# Reviews

## 2027-01-09, of 7b8c3e4
Day 0 is the day of hiring, and requests are made then unless a day is given. Every day named as open has
one place. All that's listed was seen in the committed program, built or on the tests' simulated clock.

### What was tried
- 1,000 random runs of up to 70 requests of every kind, as days passed, against a separate planner that
  tries every plan. They ran on a copy whose date could be moved. There was no 5xx, overbooked day, missed
  plan, late departure or needless move. They showed bug 3. Bugs 1 and 2 came from reading the code.
- About 4,000 recruits with 2 to 6 embassies and up to 12 other steps that need the passport. See question 1.
- Odd names, unknown and repeated fields, the years 0 and 9999, a stranger, 16 hires at once for two
  places, 16 at once with one idempotency key, and a kill and restart. All were handled as they should be.
- 1,000 recruits with 40 steps each, booked 500 days ahead. A hire took under 0.1 s, and a page of 200
  recruits about 1 s. With one place a day, 700 days ahead, and an expiry that delays everyone, a page took
  up to 10 s.

### Bugs, worst first
**1. After an edit, a recruit is kept at home to renew a dropped step's document.**
- `cert` takes 0 days, lasts 5, and is open on day 1. `permit` needs `cert`, takes 1 day, and is open on
  day 2. `medical` takes 1 day, and is open on day 1. `visa` keeps the passport 6 days, and is open on day 4.
- Hire a recruit who requires `permit` and `medical`. On day 3, change their list to `medical` and `visa`,
  which drops `permit` and `cert`. Then edit `medical` to need `permit`. Their medical is done, so the edit
  lists no changes, and they still depart on day 10. On day 5, report the `visa` as ready on day 11.
- Right: they depart on day 11, as they do without the edit. NOTES.md says that dropped documents only
  count again after an edit if "the recruit is booked on the new terms", and that an edit changes no past
  appointment. They have no `medical` to book.
- Seen: they lose their departure, and wait with `no_place` for `cert`. If `cert` is then opened on day 29,
  they're booked for it, and depart on day 29.

**2. A freed place goes to a later hire, while an earlier one who could use it goes on waiting.**
- `medical` takes 2 days, lasts 5, and is open on day 1. `photo` takes 0 days, and has no places. `visa`
  takes 1 day, and is open on day 3.
- Hire Amina, who requires `medical` and `photo`, and has day 10 off. She waits. Hire Ben, who requires
  `medical` and `visa`, and gets days 1 and 3. Open `photo` on day 2, close `visa` on day 3, and open it on
  day 12. Ben now waits, keeping `medical` on day 1. Hire Chen, who requires `medical`, and waits. Then open
  `medical` on day 10, which moves Ben there and frees day 1.
- Right: Amina gets day 1 and departs on day 3, as she does if Chen isn't hired. NOTES.md says that waiting
  recruits are tried "in order of hiring" when places are freed.
- Seen: Chen gets day 1 and departs on day 3. Amina waits with `no_place`, even after a request to rebook.

**3. A result that's due on departure day isn't blamed, if an earlier place would end in days off.**
- `medical` takes 5 days, and is open on day 8. Hire a recruit who requires it, with days 10 to 12 off. They
  depart on day 13, held up by `medical`. Open `medical` on day 6 too, which moves nothing, and get them.
- Right: they're still held up by `medical`, whose result comes on day 13. NOTES.md says that a result on the
  day after days off "is blamed as usual", and README.md that `held_up_by` explains the appointments as booked.
- Seen: `not_available`, with no step and an empty `critical_path`, so nothing shows that a late medical
  would cost them the flight.

### For the owner to decide
README.md or NOTES.md allows each of these, but each could hurt someone.
1. **Should a recruit be left with no departure when the search gives up, though places are plentiful?** Take
   six embassies that keep the passport 5, 5, 10, 5, 7 and 5 days, of which the first lasts 30 days, the
   third 14 and the fourth 90. With every day open for 365 days, a recruit who requires them in that order
   departs on day 38. With every day open for 730, they wait with `search_limit`, even after a request to
   rebook, and there's no way to book by hand. It also happened to 7 of 250 random recruits with four
   embassies and ten steps that show the passport, and to none with three embassies or fewer.
2. **Should getting a passport back from a dropped step's embassy count as getting its visa?** `chad` keeps the
   passport from day 1 to day 11. On day 2, drop it, report the passport as back that day, and require `chad`
   again. The recruit is due to depart that day, on a visa that was never issued. To avoid that, the report
   has to be given as a refusal, with a `valid_until` before `ready_on`.
3. **Should a late passport cancel the next embassy's visit with no question asked?** One embassy has it from
   day 1 to day 3, and the next from day 3 to day 13. On day 5, report the first as ready on day 4. The second
   visit is canceled as missed, and booked again for day 6. If the recruit did hand the passport in on day 4,
   it's now taken to be free. A late document in the same spot is refused until someone checks.
4. **Should a corrected report give a course its days back?** A course runs from day 1 to day 5. On day 2,
   report its result as ready on day 2 by a slip, and then as ready on day 12. The course stays one day long,
   and a step that's then added to the list is booked on day 3, in the middle of it.
5. **Should changing a list back restore a result that was awaited?** `police` takes 20 days, was attended on
   day 1, and is confirmed as ready on day 9. On day 2, drop it by a slip, and put it back. The visit is gone,
   with no mention in `changes`, and the departure goes from day 9 to day 23, unless someone remembers the
   date and records the document.
6. **Should a new list drop a result that an edit left over?** `entry` needs `check`, which takes 20 days and
   was attended on day 1. On day 2, edit `entry` to need nothing, and change the list to `photo`, on day 3.
   The recruit stays until day 21 for a `check` that nothing needs, unless it's marked as missed.

## 2027-01-09, a second look, of e4c4eb3
The code is the same as in the review above, so its bugs and questions stand. Days and places are given as
they are there. Each bug and question was seen in the committed program, built or on the tests' simulated clock.

### What was tried
- Closures and edits that upset several recruits at once, and undoing an edit or a report. They showed both bugs.
- 4,500 random runs of up to 80 requests and up to 8 steps, on a copy whose date could be moved. There was no
  5xx, `changes` always matched the records, a refused request changed nothing, and each critical path added
  up. A shorter list, a document in hand or a report of a result on time never put a departure off.
- 6,000 recruits with up to 7 courses, 3 embassies and short expiries, each with 80 days open and with 365. The
  search gave up for one of them, and for another the extra days cost two, as README.md allows.
- 1,000 recruits with courses, embassies and days off, through closures and an edit. No write took over 0.2 s.
- Six kills while the job worked through a queue of 400. Everyone who was booked was told exactly once.
- Data saved by 3b64344 and by ff19a3f, which carried over. An older build, a second server on the same folder
  and a journal with a changed byte all refuse to start. A folder behind a link works. A journal that's cut short
  starts with what came before the cut, and the store says so in the log.

### Bugs, worst first
**1. A closure or an edit books a recruit weeks late, past a place that the same request frees.**
- `photo` takes 1 day, and has two places on day 1 and one on day 3. `visa` needs `photo`, takes 1 day, and is
  open on days 2, 4 and 30.
- Hire Amina and then Ben, who both require `visa`. They get `photo` on day 1, and `visa` on days 2 and 4. Close
  `photo` on day 1.
- Right: Amina gets `photo` on day 3 and `visa` on day 4, and departs on day 5. README.md says that each recruit
  gets the earliest departure that can be given. Ben has no photo, so he loses day 4 either way.
- Seen: Amina gets `visa` on day 30 and departs on day 31. The same reply cancels Ben's day 4, which then has 0
  `booked`. She stays on day 31 unless someone thinks to rebook her, which gives day 5. It's the same if `photo`
  is only open on day 3, and `visa` needs nothing until it's edited to need `photo`.

**2. An edit that's undone leaves a recruit at home to renew a dropped step's document.**
- `cert` takes 0 days, lasts 5, and is open on day 1. `permit` needs `cert`, takes 1 day, lasts 5, and is open on
  day 2. `medical` takes 2 days, and is open on day 10.
- Hire a recruit who requires `permit`. On day 3, change their list to `medical`, so that they depart on day 12.
  Edit `medical` to need `permit`, which cancels their `medical` and leaves them waiting. Then edit it back.
- Right: they get `medical` on day 10 again, and depart on day 12. Nothing on their list needs `permit` or `cert`.
  NOTES.md says that dropped documents only count again after an edit if "the recruit is booked on the new
  terms", and they never were.
- Seen: they wait with `no_place` for `cert`, even after a request to rebook and the same list again. If `cert` is
  then opened on day 29, they're booked for it, and depart on day 29. Unlike bug 1 of the review above, this needs
  no late report, and the edit is no longer in force.

### For the owner to decide
README.md or NOTES.md allows each of these, but each could hurt someone.
1. **Should a report on a visa that came in hand be able to free a passport that's at another embassy?** A recruit
   is hired with a `chad` visa that was ready on day -10, and hands the passport to `sudan` from day 1 to day 11.
   Both steps keep it. On day 3 the `chad` visa is revoked, which is reported as a refusal that's ready that day.
   Chad is then taken to have had the passport since day -10, so the unconfirmed `sudan` visit is canceled with no
   question asked, and booked again for day 4.
2. **Should anyone be told when an edit changes an appointment but not its first day?** A course on day 1 takes 2
   days to attend and 10 for its result. Edit it to take 8 to attend, and to keep the passport. `changes` is empty
   and there's no notice, so the recruit still expects to be done on day 2.
3. **Should two waiting recruits be able to block each other?** `medical` is open on days 1 and 2, `visa` on days 3
   and 4, and each takes 1 day. Amina and Ben require both. Close `medical` on day 1 and `visa` on day 4. She keeps
   `visa` and he keeps `medical`, and both wait, even after requests to rebook. Either could depart on day 4.
4. **Should a waiting recruit keep an appointment for a document that they now have?** Amina waits for `medical`,
   keeping `visa` on day 3. Record a `visa` for her that's in hand and never expires. She's still due to hand her
   passport in for 10 days, and Ben, who needs only that place, goes on waiting.
5. **Should correcting a report restore a departure that had passed?** `medical` takes 2 days, lasts 10, and is open
   on days 1 and 21. A recruit departs on day 3. On day 20, report its result as ready on day 4 by a slip, and then
   as ready on day 3. They stay booked for day 21, in its only place, and due to depart on day 23. The day that they
   left is gone from the record.
6. **Should confirming a result that's on time move a flight?** A recruit has `photo` on day 1 and `visa` on day 20,
   and departs on day 22. Open `visa` on day 2, which moves nothing. On day 1, confirm the `photo` just as it was
   booked. `visa` moves to the next day, and the departure to day 4. There's no way to confirm and keep the plan.
7. **Should a new hire get a place ahead of someone who's still queued for it?** Hire six recruits for whom the search
   gives up, as in question 1 above, and then Amina, who waits for `medical`. Open one place, and at once hire Ben,
   who requires `medical`. He gets it, and she goes on waiting. The queue takes about 2 s behind 300 such recruits.
