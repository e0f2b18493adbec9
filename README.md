# Ready to Deploy

New relief workers have to get through training, photographs, checks and visa appointments before they fly.
This HTTP service books those appointments for a hiring desk. It gives each recruit the earliest departure
that it can, although certificates expire and a passport can be at only one embassy at a time. It names the
step that holds the departure up, and it rebooks when a document is late or a posting changes.

## The words that it uses
- A **step** is something that a recruit has to do, such as getting a photo or a visa. Its result is a
  **document**, which may expire, and which other steps may **need**. A step may keep the passport until its
  result is back. A **course** is a step that takes whole days, and any other is a short appointment.
- A **place** is room for one recruit at one step on one day. The desk's **coordinators** define the steps
  and open the places. Taking places away is a **closure**, and changing a step's terms is an **edit**.
- Each recruit has a **list** of the steps that they require. If their posting changes they get a new list,
  and a step that only the old one called for is **dropped**.
- A **visit** is one entry on a recruit's record. It's an appointment, past or still to come, or a document
  that they got elsewhere. An appointment is **confirmed** once a coordinator has **reported** that it took
  place, and when its result comes. A document that was got elsewhere is confirmed from the start.
- A recruit's **plan** is their coming appointments and their departure date. One who has no workable plan
  is **waiting**. They're tried again when places come free, either at once or by a **background job**.

## Running it
Build the server, and start it with a token for each coordinator:

```sh
stet build
COORDINATOR_TOKENS=maria:[REDACTED] tmp/main
```

`COORDINATOR_TOKENS` is a comma-separated list of `name:token` pairs, and every coordinator can do
everything. `HOST` and `PORT` default to 127.0.0.1 and 8080, and `DATA`, the folder for its data, to data/.
To serve under a domain name, put that name in `HOSTS`.

Then run this in another shell. It needs curl, GNU date and Python.

```sh
api() { curl -s -X "$1" "127.0.0.1:8080$2" -H 'Authorization: Bearer [REDACTED]' ${3:+--json "$3"}; }
day() { date -u -d "+$1 days" +%F; }
show() { python3 -c '
import json, sys
r = json.load(sys.stdin)
for visit in r["visits"]: print(visit["step"], "on", visit["on"], "is ready on", visit["ready_on"])
print(r["name"], "departs on", r["departure"], "and is held up by", r["held_up_by"]["step"])'; }

# A visa needs a photo, and keeps the passport for ten days. Each has places on three days.
api PUT /steps/photo '{"result_days": 1, "valid_days": 90}' > /dev/null
api PUT /steps/visa '{"needs": ["photo"], "result_days": 10, "passport": "kept"}' > /dev/null
for step in photo visa; do
  for n in 1 3 8; do
    api PUT /steps/$step/slots '{"slots": [{"on": "'$(day $n)'", "places": 2}]}' > /dev/null
  done
done

# Hire Amina. She has had her photo taken elsewhere, and it's due back in two days.
id=$(api POST /recruits '{"name": "Amina", "requires": ["visa"],
  "documents": [{"step": "photo", "ready_on": "'$(day 2)'"}]}' |
  python3 -c 'import json, sys; print(json.load(sys.stdin)["id"])')
api GET /recruits/$id | show

echo "The photo will take five days, so the visa appointment moves:"
api PUT /recruits/$id/visits/photo/$(day 0) '{"ready_on": "'$(day 5)'"}' | show
```

The dates count from today. On January 9, 2027, it prints this:

```text
photo on 2027-01-09 is ready on 2027-01-11
visa on 2027-01-12 is ready on 2027-01-22
Amina departs on 2027-01-22 and is held up by visa
The photo will take five days, so the visa appointment moves:
photo on 2027-01-09 is ready on 2027-01-14
visa on 2027-01-17 is ready on 2027-01-27
Amina departs on 2027-01-27 and is held up by visa
```

## Routes
Bodies are JSON, dates look like 2027-03-01, and `?` marks an optional field. An error has an `error` code
and a `message`. Send an `idempotency-key` header to make a write safe to retry.

| Route | What it does |
|-|-|
| `PUT /steps/:step` | Defines or edits a step: `result_days`, `valid_days?` (else it never expires), `needs?` (other steps), `passport?` (`not_needed`, `shown`, or `kept` until the result) and `attend_days?` (from 1 to `result_days`, for a course that takes that many days in a row) |
| `GET /steps`, `DELETE /steps/:step` | Lists the steps, or removes one that nothing refers to |
| `PUT /steps/:step/slots` | Sets the places on the days in `slots`, each with `on` and `places`. 0 closes a day |
| `GET /steps/:step/slots` | Lists the coming days' `places`, and how many are `booked` |
| `POST /recruits` | Hires and books a recruit: `name`, `requires` (their list), `available_from?`, `documents?` and `days_off?` |
| `GET /recruits/:id`, `GET /recruits` | Shows one recruit, or a page of them. Pass a page's `next` as `?from=`, with a `limit` of up to 200 |
| `DELETE /recruits/:id` | Removes a recruit, and frees their places |
| `POST /recruits/:id/documents` | Records a document that was got elsewhere: `step`, `ready_on` and `valid_until?`. If it's still to come from a step that keeps the passport, the passport is away until then |
| `PUT /recruits/:id/visits/:step/:on` | Reports on a visit of today or before: `ready_on` and `valid_until?`. For a refusal, give a `valid_until` before `ready_on`. For a revoked visa, leave `ready_on` as it was, and give its last good day as `valid_until` |
| `DELETE /recruits/:id/visits/:step/:on` | Says that such a visit was missed |
| `PUT /recruits/:id/requires` | Gives the recruit a new list in `requires`, which is checked as on hiring, and rebooks them |
| `PUT /recruits/:id/days-off` | Replaces all of the recruit's `days_off`, which are ranges with `from` and `through`, both included. They may overlap or be past |
| `POST /recruits/:id/rebook` | Looks for an earlier departure |
| `GET /notices` | Lists the `notices` of what the background job did, oldest first, in pages like the recruits' |
| `DELETE /notices/:notice` | Says that the recruit has been told, and removes the notice |
| `GET /healthz` | Says that the server is up, and needs no token |

A request that could lose track of a passport or a departure gets 409, with one of these codes.

| `error` | When it's given, and what to do |
|-|-|
| `passport_may_be_away` | A report or a missed visit would cancel an unconfirmed visit that has the passport today, only for lack of a document. The message names that visit. Confirm it or mark it as missed, and then try again |
| `passport_elsewhere` | A report or a document would put the passport at a second embassy during a confirmed or earlier stay. Correct that stay first |
| `expiry_needed` | A report brings the passport back early from a dropped step's embassy, while it's still due to be away, and has no `valid_until`. Give the visa's expiry, or a day before `ready_on` if none was issued |
| `already_departed` | A recruit who has left is given a new list, days off, or a document that was ready after they left |

## Reading the replies
A recruit has a `status` (`waiting`, `scheduled` or `departed`), a `departure`, their `days_off` and their
`visits`. A visit lasts from `on` through `ends_on`, which is the same day for a short appointment. The
`critical_path` is the chain of steps that leads to the departure, as the appointments are booked.
`held_up_by` has a `step` and a `reason`, and is null if the departure waits for nothing.

| `reason` | Meaning |
|-|-|
| `appointment`, `result` | This step takes the most days of the critical path, mostly in waiting for that |
| `not_available` | The recruit leaves on their `available_from`, or the departure only waits for days off to end |
| `no_place` | They're waiting, since this step has no place on a day that works, which courses and days off can rule out |
| `would_expire` | They're waiting, since this document wouldn't last until departure |
| `queued` | They're waiting for a moment, while the background job catches up |
| `too_many_steps`, `search_limit` | They're waiting, since they need over 40 steps, or the search for a plan gave up |

A write that can move appointments replies with `changes`, which has each affected recruit's `canceled` and
`booked` appointments, `departure_was` and `departure`. Tell those people.

When the background job books a waiting recruit, it may move their appointments, and it leaves a **notice**.
That has what an entry of `changes` has, along with its own id in `notice` and the date that it was
`made_on`. Tell those people too, and then delete the notice.

## Limits that a coordinator has to know
**Reports and corrections**
- An appointment that nobody reports on is taken to have happened, with its result on time. So report a late
  passport, or the next embassy's appointment stands.
- A report of a late passport cancels an unconfirmed stay at the next embassy without asking. If the
  passport is there after all, record that visa as a document that's still to come.
- For a step that's still required, an early report means an early visa. If the passport came back without
  one, report a refusal. Do the same for a dropped step, once the day that the passport was due has come.
- Correcting a mistaken report or list doesn't restore a shortened course, a past departure or an awaited
  result.
- Confirming a result that's on time can bring a departure forward.

**Plans and who is told**
- A plan that works never comes forward by itself, since a flight may be booked. So a request to rebook may
  gain days after places open, a step gets quicker or days off are freed.
- Waiting recruits keep their appointments, even if two block each other or the document is now in hand.
- A request about one recruit goes ahead of anyone who's queued.
- An edit that changes a booked course's length, but no first day or departure, isn't in `changes`.
- Later changes don't update a notice, so check an old one against the recruit's record.

**Sizes and effort**
- There can be 200 steps with 10 needs each, 10,000 places a day for 730 days ahead, and 1,000 recruits who
  are yet to depart. A recruit can have 50 ranges of days off, which can't end over 730 days ahead.
- A record with 80 visits takes no more documents.
- With many embassies for one recruit, or about five courses or more among other steps, the search may
  settle for a departure that isn't the earliest, or move an appointment that could have stayed. With as few
  as four embassies, it may leave the recruit waiting though a plan exists. It may also miss a chance to
  take another recruit's appointment.
- A closure or an edit that upsets hundreds of plans, or meets a long queue, may have no time to offer
  everyone the places that it frees. At every limit at once, a closure can hold other writes up for about 3
  s.

## What's proved, and what's only tested
NOTES.md has the rules. `stet prove --thorough` proves the claims, and `stet test --thorough --scripts` runs
the tests.

**Every plan is checked as it's made.** It's proved that no plan gets round the check, and that it accepts
just those that keep these rules. An unconfirmed appointment has its documents, valid on its day, and
doesn't fall in a course. The passport is never needed while it's away. On departure day the passport is
back, courses are over, the required documents and those that they needed are valid, and every result is
back unless its step is dropped. That the search only proposes such plans is only tested.

**It's proved of every route and the background job** that:
- No day to come is overbooked. No appointment to come or departure is on one of its recruit's days off.
- A new appointment is for tomorrow or later and on its step's terms, and an edit reaches all that are to
  come.
- A change hires, removes or alters the past of one recruit at most, and only a new list changes what they
  require.
- Anyone else keeps their departure, unless the change edits the step of one of their coming appointments,
  or takes places from its day. Short of that, their appointments only move in a request about a recruit. If
  they're waiting, they lose none until they get a departure, apart from those for dropped steps.
- An unconfirmed visit that has the passport today is never canceled just for lack of a document.
- Only the health check can be called without a token.

It's proved too, of the code that the routes are tested to call, that recording a document never changes a
past departure, and that days off change no past visit. Nor does a report lengthen a course, or make a
refusal valid without a new expiry.

The proofs trust the libraries, and take it that the date never goes back, and that the data began with no
day overbooked. They don't see requests or replies, and they know of passports and documents only from the
record. A server that refused everything would meet them.

**Some rules are only checked** on every change, which is refused if it breaks one. Among them are that no step
in use is removed, that a new list leaves no appointment for a step that it drops, that each of the job's
changes is in exactly one notice, and that a past departure only changes if a visit is corrected.
src/state_rules.stet lists them all.

**Everything else is only tested.** That includes finding the earliest plan, who gets a freed place, when an
appointment is taken, and which step is blamed. Those are compared on small desks with a model that tries
every plan, and the last two fall short of it now and then. Examples and random requests test the rest, such
as which steps are dropped, which visits a request takes off the record, the refusals above, crashes,
retries and requests at the same time. test/load.py runs a full desk through the built server, and
slow/largest.sh does so at every limit.
