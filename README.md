# Ready to Deploy

An HTTP service that books relief workers' predeparture appointments around expiring certificates and
a passport that can be at only one embassy at a time. It gives each recruit the earliest departure
that it can, names the step that holds it up, and rebooks when a document is late. NOTES.md has the
rules and the open questions.

## Running it

    stet build
    COORDINATOR_TOKENS=maria:[REDACTED] tmp/main

`COORDINATOR_TOKENS` is a comma-separated list of `name:token` pairs, and every coordinator can do
everything. `HOST` and `PORT` default to 127.0.0.1 and 8080, and `DATA`, the folder for its data, to
data/. To serve under a domain name, put it in `HOSTS`.

In another shell, with GNU date and Python:

    api() { curl -s -X "$1" "127.0.0.1:8080$2" -H 'Authorization: Bearer [REDACTED]' ${3:+--json "$3"}; }
    day() { date -u -d "+$1 days" +%F; }

    api PUT /steps/photo '{"result_days": 1, "valid_days": 90}'
    api PUT /steps/visa '{"needs": ["photo"], "result_days": 10, "passport": "kept"}'
    for step in photo visa; do
      for n in 1 3 8; do api PUT /steps/$step/slots '{"slots": [{"on": "'$(day $n)'", "places": 2}]}'; done
    done

    # Amina's photo is due back in two days, so she gets the visa appointment in three.
    id=$(api POST /recruits '{"name": "Amina", "requires": ["visa"],
      "documents": [{"step": "photo", "ready_on": "'$(day 2)'"}]}' |
      python3 -c 'import json, sys; print(json.load(sys.stdin)["id"])')
    api GET /recruits/$id

    # The photo will take five, so the appointment moves, and she leaves in 18 days and not 13.
    api PUT /recruits/$id/visits/photo/$(day 0) '{"ready_on": "'$(day 5)'"}'

## Routes
Bodies are JSON, dates look like 2027-03-01, and `?` marks an optional field. An error has an `error`
code and a `message`. Send an `idempotency-key` header to make a write safe to retry.

| Route | What it does |
|-|-|
| `PUT /steps/:step` | Defines or edits a step: `result_days`, `valid_days?` (else it never expires), `needs?` (other steps) and `passport?` (`not_needed`, `shown`, or `kept` until the result) |
| `GET /steps`, `DELETE /steps/:step` | Lists the steps, or removes one that nothing refers to |
| `PUT /steps/:step/slots` | Sets the places on the days in `slots`, each with `on` and `places`. 0 closes a day |
| `GET /steps/:step/slots` | Lists the coming days' `places`, and how many are `booked` |
| `POST /recruits` | Hires and books a recruit: `name`, `requires` (steps), `available_from?` and `documents?` |
| `GET /recruits/:id`, `GET /recruits` | Shows one recruit, or a page of them. Pass a page's `next` as `?from=`, with a `limit` of up to 200 |
| `DELETE /recruits/:id` | Removes a recruit, and frees their places |
| `POST /recruits/:id/documents` | Records a document got elsewhere: `step`, `ready_on` and `valid_until?`. If it's still to come from a step that keeps the passport, the passport is away until then |
| `PUT /recruits/:id/visits/:step/:on` | Confirms a visit of today or before, and says when its result comes: `ready_on` and `valid_until?`. For a refusal, give a `valid_until` before `ready_on` |
| `DELETE /recruits/:id/visits/:step/:on` | Says that such a visit didn't happen |
| `POST /recruits/:id/rebook` | Looks for an earlier departure |
| `GET /healthz` | Says that the server is up, and needs no token |

A write that can move appointments replies with `changes`, which has each affected recruit's `canceled`
and `booked` appointments, `departure_was` and `departure`. Tell those people. A waiting recruit may
also be booked in the background, which shows only in their record.

A recruit has a `status` (`waiting`, `scheduled` or `departed`), a `departure`, their `visits`, and the
`critical_path` of steps that leads to the departure. `held_up_by` has a `step` and a `reason`, and is
null if the departure waits for nothing.

| `reason` | Meaning |
|-|-|
| `appointment`, `result` | This step takes the most days of the critical path, mostly in waiting for that |
| `not_available` | The recruit leaves on the first day that they're free |
| `no_place` | Waiting, since this step has no place on a day that works |
| `would_expire` | Waiting, since this document wouldn't last until departure |
| `queued` | Waiting for a moment, while the background job catches up |
| `too_many_steps`, `search_limit` | Waiting, since they need over 40 steps, or the search gave up |

The limits are 200 steps with 10 needs each, 10,000 places a day for 730 days ahead, and 1,000
recruits who are yet to depart. The search's effort is limited too. With many embassies for one
recruit it may settle for a departure that isn't the earliest, and it may miss a possible trade.

## What's proved, and what's tested
**Proved.** No schedule that breaks these can be made, since the only way to make one checks them:
- Each appointment that's booked and not yet confirmed has the documents it needs, valid on its day.
- On departure day, the required documents and those that they needed are valid, and all results are back.
- Nothing that needs the passport falls on a day when another step has it, and it's back by departure.

It's also proved that the code for hiring, rebooking, reporting on or withdrawing one recruit, and for
booking those who wait, changes no departure date that anyone else has. Loading and saving around that
code is only tested. So is the planner's copying of a step's terms into each visit.

**Checked on every change,** which is refused otherwise: no day is overbooked, no step in use is
removed, and at most one recruit is hired or has their date changed, unless steps or places changed too.

**Only tested:** that a plan is found when there is one and is the earliest (against trying every plan,
for four steps), that appointments are taken when they should be, the step that's blamed, access,
requests at the same time, crashes and retries. test/load.py runs a full desk through the built server,
and slow/largest.sh does so at the limits above.
