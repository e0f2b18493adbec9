# Ready to Deploy

An HTTP service that books relief workers' predeparture appointments around expiring certificates and
a passport that can be at only one embassy at a time, and around their courses and days off. It gives
each recruit the earliest departure that it can, names the step that holds it up, and rebooks when a
document is late or a posting changes. NOTES.md has the rules.

## Running it

    stet build
    COORDINATOR_TOKENS=maria:[REDACTED] tmp/main

`COORDINATOR_TOKENS` is a comma-separated list of `name:token` pairs, and every coordinator can do
everything. `HOST` and `PORT` default to 127.0.0.1 and 8080, and `DATA`, the folder for its data, to
data/. To serve under a domain name, put it in `HOSTS`.

In another shell, with GNU date and Python:

    api() { curl -s -X "$1" "127.0.0.1:8080$2" -H 'Authorization: Bearer [REDACTED]' ${3:+--json "$3"}; }
    day() { date -u -d "+$1 days" +%F; }

    api PUT /steps/photo '{"result_days": 1, "valid_days": 90}'
    api PUT /steps/visa '{"needs": ["photo"], "result_days": 10, "passport": "kept"}'
    for step in photo visa; do
      for n in 1 3 8; do api PUT /steps/$step/slots '{"slots": [{"on": "'$(day $n)'", "places": 2}]}'; done
    done

    # Amina's photo is due back in two days, so she gets the visa appointment in three.
    id=$(api POST /recruits '{"name": "Amina", "requires": ["visa"],
      "documents": [{"step": "photo", "ready_on": "'$(day 2)'"}]}' |
      python3 -c 'import json, sys; print(json.load(sys.stdin)["id"])')
    api GET /recruits/$id

    # The photo will take five, so the appointment moves, and she leaves in 18 days and not 13.
    api PUT /recruits/$id/visits/photo/$(day 0) '{"ready_on": "'$(day 5)'"}'

## Routes
Bodies are JSON, dates look like 2027-03-01, and `?` marks an optional field. An error has an `error`
code and a `message`. Send an `idempotency-key` header to make a write safe to retry.

| Route | What it does |
|-|-|
| `PUT /steps/:step` | Defines or edits a step: `result_days`, `valid_days?` (else it never expires), `needs?` (other steps), `passport?` (`not_needed`, `shown`, or `kept` until the result) and `attend_days?` (from 1 to `result_days`, for a course that takes that many whole days in a row) |
| `GET /steps`, `DELETE /steps/:step` | Lists the steps, or removes one that nothing refers to |
| `PUT /steps/:step/slots` | Sets the places on the days in `slots`, each with `on` and `places`. 0 closes a day |
| `GET /steps/:step/slots` | Lists the coming days' `places`, and how many are `booked` |
| `POST /recruits` | Hires and books a recruit: `name`, `requires` (steps), `available_from?`, `documents?` and `days_off?` |
| `GET /recruits/:id`, `GET /recruits` | Shows one recruit, or a page of them. Pass a page's `next` as `?from=`, with a `limit` of up to 200 |
| `DELETE /recruits/:id` | Removes a recruit, and frees their places |
| `POST /recruits/:id/documents` | Records a document got elsewhere: `step`, `ready_on` and `valid_until?`. If it's still to come from a step that keeps the passport, the passport is away until then. If the recruit has `departed`, one that's ready after their departure gets 409 `already_departed` |
| `PUT /recruits/:id/visits/:step/:on` | Confirms a visit of today or before, and says when its result comes: `ready_on` and `valid_until?`. For a refusal, give a `valid_until` before `ready_on` |
| `DELETE /recruits/:id/visits/:step/:on` | Says that such a visit didn't happen |
| `PUT /recruits/:id/requires` | Replaces the recruit's `requires`, which is checked as on hiring, and rebooks them. A list of the same steps moves nothing. If the recruit has `departed`, it gets 409 `already_departed` |
| `PUT /recruits/:id/days-off` | Replaces all of the recruit's `days_off`: up to 50 ranges, each with `from` and `through`, both included. They may overlap or be past, but can't end over 730 days ahead. If the recruit has `departed`, it gets 409 `already_departed` |
| `POST /recruits/:id/rebook` | Looks for an earlier departure |
| `GET /notices` | Lists the `notices` of what the background job did, oldest first, in pages like the recruits' |
| `DELETE /notices/:notice` | Says that the recruit has been told, and removes the notice |
| `GET /healthz` | Says that the server is up, and needs no token |

A report, or word that a visit was missed, gets 409 `passport_may_be_away` if it would cancel an
unconfirmed visit that has the passport today, only for lack of a document. The message names that
visit. Confirm it or mark it as missed, and then try again.

A step is dropped when the old list called for it and the new one doesn't. Its upcoming appointments are
canceled, a visit that only waits for its result is taken off the record, and a document in hand stays
but isn't renewed. A visit that has the passport stays, and the recruit waits for the passport. So does a
course that's under way, which keeps them only until it ends. If an edit makes a dropped step needed, it
counts again only for a recruit who's booked on the new terms, and undoing the edit cancels the renewals.

While a dropped step's visit has the passport, a report that brings its `ready_on` forward and gives no
`valid_until` gets 409 `expiry_needed`. Give the visa's expiry, or a day before `ready_on` if none was
issued. For a step that's still required, an early report means an early visa, so a passport that comes
back without one must be reported as a refusal. To report a revoked visa, leave its `ready_on` as it was,
and give its last good day as `valid_until`.

A write that can move appointments replies with `changes`, which has each affected recruit's `canceled`
and `booked` appointments, `departure_was` and `departure`. Tell those people.

A waiting recruit may also be booked in the background, which can move the appointments that they kept.
That leaves a notice, which has what an entry of `changes` has, along with its own id in `notice` and
the date that it was `made_on`. Tell those people too, and then delete the notice. Later changes don't
update it, so check an old one against the recruit's record.

A recruit has a `status` (`waiting`, `scheduled` or `departed`), a `departure`, their `days_off`, their
`visits`, and the `critical_path` of steps that leads to the departure. A visit lasts from `on` through
`ends_on`, which is the same day for a short appointment. `held_up_by` has a `step` and a `reason`, and is
null if the departure waits for nothing. It explains the appointments as they're booked. A plan that
works never comes forward by itself, so a request to rebook may gain days after places open, a step gets
quicker or days off are freed.

| `reason` | Meaning |
|-|-|
| `appointment`, `result` | This step takes the most days of the critical path, mostly in waiting for that |
| `not_available` | The recruit leaves on their `available_from`, or the departure only waits for days off to end |
| `no_place` | Waiting, since this step has no place on a day that works, which courses and days off can rule out |
| `would_expire` | Waiting, since this document wouldn't last until departure |
| `queued` | Waiting for a moment, while the background job catches up |
| `too_many_steps`, `search_limit` | Waiting, since they need over 40 steps, or the search gave up |

The limits are 200 steps with 10 needs each, 10,000 places a day for 730 days ahead, and 1,000
recruits who are yet to depart. The search's effort is limited too. With many embassies for one
recruit, or about five courses or more among other steps, it may settle for a departure that isn't the
earliest, or move an appointment that could have stayed. With as few as four embassies, it may give up
and leave the recruit waiting though a plan exists. It may also miss a chance to take another's
appointment. A closure or an edit that upsets hundreds of plans, or meets a long queue, may have no time
to offer everyone the places that it frees. At every limit at once, a closure can hold other writes up
for about 3 s.

## What's proved, and what's tested
**Checked whenever a schedule is made.** It's proved that the check accepts just the schedules that keep
these rules, and that there's no other way to make one. That the planner passes it is only tested, and a
request fails if it doesn't.
- Each appointment that's booked and not yet confirmed has the documents it needs, valid on its day.
- On departure day, the required documents and those that they needed are valid. Every other result is back
  too, unless its step is dropped.
- Nothing that needs the passport falls on a day when another step has it, and it's back by departure.
- No appointment that's yet to be confirmed falls on a day of a course, and no course runs into departure day.

**Proved of what every route and the background job save,** and also checked on every change:
- No day to come has more appointments than places.
- A new appointment is for tomorrow or later, isn't confirmed, and has its step's needs, passport use,
  length, result day and expiry. Only a visit of today or before is ever confirmed. Editing a step gives
  all of its upcoming appointments the new terms.
- Only `PUT /recruits/:id/requires` changes what a recruit requires, and only for the one that it's about.
- No appointment to come takes up one of the days off on its recruit's record, and no departure is on one.
- A missing document alone never frees a passport. An unconfirmed visit that has the passport today and
  lacks a document is only canceled if another visit had the passport on its day, or the recruit is removed.
- A change is about one recruit at most. Nobody else is hired or removed, or has a visit of today or
  before changed.
- Anyone else who has a departure keeps it, unless that change edited the step of one of their upcoming
  appointments, or took places from its day.
- Apart from such an edit or loss of places, their appointments only move in a request about a recruit.
  Anyone else who's waiting keeps their appointments until they get a departure, apart from any for a
  step that a list of theirs dropped. That they only lose those once nothing needs them is only tested.

It's proved too that every route but the health check needs a token.

**Proved of the code that works a change out.** That the requests use this code is only tested.
- Taking appointments for one recruit takes none from anyone who's waiting.
- Recording a document never changes a departure that has passed.
- A report that gives no expiry never makes a document valid for more days than when its expiry was set, so
  a refusal stays one. It can give back days that an earlier report of a late result took away.
- A report cuts a course short only as far as the result's day needs, and never lengthens it.
- Setting days off changes none of the recruit's visits of today or before.

**Where the proofs stop.**
- They take the libraries' word for storing rows and checking tokens, and say nothing of a request that
  panics, which saves nothing. A server that refused everything would meet them too.
- They don't see requests or replies. That a route is about the recruit in its path, saves the dates
  that it was sent and shows what's saved is only tested, as is turning the clock's time into a date.
- They know of documents, passports and courses only from the visits on a recruit's record. Except as above,
  it's only tested which past visits a request about that recruit adds, confirms or removes. That includes
  a new list keeping a visit that has the passport, or a course that's under way.
- Which steps count as dropped, after a new list or an edit, is only tested.
- It's only tested that nothing is booked before a recruit is available, and that a plan which still works
  stays when days off are set.
- The proofs about places, and about others' departures and appointments, start from data with no day
  overbooked and no places for an undefined step. A new server has that, and every change keeps it.
- They take it that the date doesn't go back. If it does, a past visit is to come again, and may be
  confirmed, have old terms or be on a day off, which suspends the rule on days off for that recruit.
  Until the date catches up, an edit that would keep the passport through a confirmed visit is refused,
  but one that lengthens a course over it isn't.

**Only checked on every change,** which is refused otherwise:
- A step only needs steps that are defined, and no step in use is removed.
- A new list leaves its recruit no upcoming appointment for a step that it drops.
- A recruit's days off only change in a request about them.
- A departure that has passed only changes if one of the recruit's visits is corrected or removed.
- Each change that the background job makes to a recruit's appointments or departure is in exactly one
  notice, which is saved with it and says just what changed. No other change leaves a notice, and none is
  edited or outlasts its recruit.

**Only tested,** with and without courses and days off, against a model that tries every plan and calls
none of the program's functions:
- A plan is found when there is one, and is the earliest, for four steps. So it is after a new list,
  which moves no appointment that could have stayed, and after edits that bring dropped steps back.
- Another's appointment is taken only if that saves time, for three steps and four recruits. A chance that
  moves just one other recruit is missed about once in 130, and only for someone who requires several steps.
- Whoever a closure or an edit rebooks gets the earliest departure that the places left free allow. No
  waiting recruit gets a freed place that an earlier hire, who goes on waiting, could have departed with.
  Both are for three steps and seven recruits who may have days off, and the second has no courses.
- The step that stops a waiting recruit really does, though for 3 recruits of 9,000 more places for it
  wouldn't be enough. The critical path has no slack, unless a step could change places with a course, or
  its last result could have come during days off. Where an expiry is what delays the departure, under 1
  path in 100 follows a document that isn't the cause. That's compared only for recruits who start with
  no documents, courses or days off.
- If a result is due on departure day from an earlier appointment, the path ends with one that's due that
  day, whatever places open afterward.

Random records test that `passport_may_be_away`, `expiry_needed` and `already_departed` refuse just what
they should.
Examples and random months at a busy desk test the other rules in NOTES.md, along with access, requests
at the same time, crashes, retries and a clock that's set back. test/load.py runs a full desk through
the built server, and slow/largest.sh does so at the limits above.
