# Notes

## Open questions
- **Does a document that's only needed for another step have to be valid on departure day too?**
  SPEC.md says "every required document", so it does: the photograph for a visa has to last until
  the flight. No step is booked twice ahead of time, so a certificate that lasts 14 days and is
  needed for a visa that takes 20 has no plan, and the recruit waits with that reason. A document
  that the recruit already has is renewed if it runs out too soon.
- **Does a late document also expire later?** It may have been issued on time and held up in the
  post, so it keeps its expiry unless the report gives a new one.
- **Can a recruit attend two appointments on one day?** Appointments have a day and no hour, so yes,
  unless one of them keeps the passport and the other needs it.
- **What if nobody reports on an appointment?** It's taken to have happened, and its result to come
  on time. So a coordinator has to report a late passport, or the next embassy's appointment stands.
- **Whose day is it?** Days are UTC's.
- **Should a report erase a past embassy visit that nobody confirmed?** If a photo is reported as ready
  after the visit that needed it, the visit is dropped and the passport is taken to be free. Were the
  embassy to have it after all, the next one would be booked too soon. The report could be refused
  instead, until that visit is confirmed or marked as missed.
- **Who tells a recruit what the background job did?** It can book, move or cancel a waiting recruit's
  appointments, and no reply lists that. There could be a list of changes that nobody has been told of.
- **Should a departure come forward by itself?** It stays when a step gets quicker or places open, since
  a flight may be booked. Nothing shows that a request to rebook would help: `held_up_by` is null, or
  names a step that's booked later than it now needs to be, even one that was only timed to last.
- **Is a departure that has passed final?** No. Recording any document that was ready after it means that
  the recruit hadn't left, so they get a new date and any renewals. Such a document could be refused
  instead. There's no other way to say that a flight was missed.
- **Is it enough to find most trades?** SPEC.md allows them and doesn't ask for every one. A missed one
  leaves the recruit on a later date, and finding them all would take a slower search.

## Rules that must always hold
1. Nobody is sent to an appointment without the documents that it needs, valid on that day.
2. Nobody is given a departure date on which a required document is missing or has expired.
3. A passport is in one place at a time. Nothing that needs it is booked while an embassy has it,
   and nobody departs without it.
4. Giving a recruit's appointment to someone else never changes that recruit's departure date.
5. No day has more appointments booked than it has places.
6. A booking that was confirmed survives a crash, and a request that's retried is done once.
7. Only coordinators can see or change anything.

## Other rules
- Bookings start tomorrow, or if the clock was set back, after the recruit's last confirmed visit.
  Today's appointments are never taken or moved for someone else.
- A result, and a passport that comes back with it, can be used on the day that it's ready.
- Nobody departs before every result on their record is back, or applies again for one that's awaited.
  So a report of a late result can put off a renewal that was already booked.
- A new recruit gets all of their appointments or none. One who loses their plan keeps those that they
  can still attend, and nobody can take them.
- A report that makes a past, unconfirmed appointment impossible cancels it as missed. If it did take
  place, confirm it first, or record its document afterward.
- A report that would put the passport at a second embassy during a confirmed or earlier stay is refused.
- A result that comes sooner than any day named for it since its expiry was set expires that many days
  sooner, unless the report gives an expiry. So a refusal stays one until a report gives a new expiry.
- A plan that works stays when new places open. A report or a request to rebook can bring it forward.
- A rebooking keeps each appointment that it can without leaving later.
- Appointments are taken only for the recruit that a request names, only if that gets them out sooner,
  and only from someone who can move to free places.
- Waiting recruits are tried again in order of hiring, with free places only: when places are set or
  freed, when a step is edited, and on the day of an appointment that they kept.
- When a day loses places, waiting recruits give theirs up first, and then the latest hired.
- Editing a step changes its upcoming appointments, and no past ones. Saving it as it is does nothing.
- A visit that's put off only so that its document lasts isn't blamed for the wait. The critical path
  counts its days as if it were as early as it could be. If that would bring the departure forward, it
  has documents last only as long as it takes to explain the date.
- A step that only has to see the passport before an embassy takes it has no result days on the path.
- The reply to removing a recruit lists only what that changed for others.
- If a closure or an edit upsets more plans than one request can redo, the rest lose the appointments
  that no longer work, and are queued like anyone who's waiting.
