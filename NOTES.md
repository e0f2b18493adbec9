# Notes

## Open questions
- **How should a coordinator say that a flight was missed?** No route does. A recruit who has departed is
  only rebooked by a report on one of their visits, or by word that it was missed.
- **May a broken plan be remade to leave sooner?** When a closure or an edit breaks a plan, the recruit gets
  the earliest new one. If places have opened since, that can be before the old departure, for which a
  flight may be booked. The reply or a notice says so.

## Rules that must always hold
1. Nobody is sent to an appointment without the documents that it needs, valid on that day.
2. Nobody is given a departure date on which a required document is missing or has expired.
3. A passport is in one place at a time. Nothing that needs it is booked while an embassy has it,
   and nobody departs without it.
4. Giving a recruit's appointment to someone else never changes that recruit's departure date.
5. No day has more appointments booked than it has places.
6. A booking that was confirmed survives a crash, and a request that's retried is done once.
7. Only coordinators can see or change anything.
8. Every change that the background job makes to a recruit's appointments or departure is in exactly
   one notice, even across a crash.
9. A missing document alone never frees a passport that an embassy is taken to have.
10. Recording a document never changes a departure that has passed.

## Other rules
- Days are UTC's.
- A document that's only needed for another step has to last until departure too. No step is booked
  twice ahead of time, so a certificate that lasts 14 days and is needed for a visa that takes 20 has no
  plan, and the recruit waits. A document that they already have is renewed if it runs out too soon.
- A recruit can have several appointments in a day, unless one keeps the passport and another needs it.
- An appointment that nobody reports on happened, and its result comes on time. So a coordinator has to
  report a late passport, or the next embassy's appointment stands.
- Bookings start tomorrow, or if the clock was set back, after the recruit's last confirmed visit.
  Today's appointments are never taken or moved for someone else.
- A result, and a passport that comes back with it, can be used on the day that it's ready.
- Nobody departs before every result on their record is back, or applies again for one that's awaited.
  So a report of a late result can put off a renewal that was already booked.
- A new recruit gets all of their appointments or none. One who loses their plan keeps those that they
  can still attend, and nobody can take them.
- A report that makes a past, unconfirmed appointment impossible cancels it as missed. If it did take
  place, confirm it first, or record its document afterward.
- But if that appointment keeps the passport until after today, and only lacks a document, the report is
  refused until it's confirmed or marked as missed. So is word that another visit was missed.
- A report that would put the passport at a second embassy during a confirmed or earlier stay is refused.
- A document that's ready after a recruit has departed is refused. A report on one of their visits, or
  word that it was missed, still rebooks them if it shows that they couldn't have left.
- A late document keeps its expiry, unless the report gives one.
- A result that comes sooner than any day named for it since its expiry was set expires that many days
  sooner, unless the report gives an expiry. So a refusal stays one until a report gives a new expiry.
- A departure never comes forward by itself, since a flight may be booked. So a plan that works stays when
  places open or a step gets quicker. A report or a request to rebook can bring it forward.
- A rebooking keeps each appointment that it can without leaving later.
- Appointments are taken only for the recruit that a request names, only if that gets them out sooner,
  and only from someone who can move to free places. Finding most such trades is enough.
- Waiting recruits are tried again in order of hiring, with free places only: when places are set or
  freed, when a step is edited, and on the day of an appointment that they kept.
- When a day loses places, waiting recruits give theirs up first, and then the latest hired.
- Editing a step changes its upcoming appointments, and no past ones. Saving it as it is does nothing.
- A visit that's put off only so that its document lasts isn't blamed for the wait. The critical path
  counts its days as if it were as early as it could be. If that would bring the departure forward, it
  has documents last only as long as it takes to explain the date.
- A step that only has to see the passport before an embassy takes it has no result days on the path.
- The reply to removing a recruit lists only what that changed for others.
- If a closure or an edit upsets more plans than one request can redo, the rest lose the appointments
  that no longer work, and are queued like anyone who's waiting.
- A change that a reply lists leaves no notice. Nor does a try that changes no appointment or departure.
- A notice stays as it was made, through later changes and the departure, until it's deleted or its
  recruit is removed. Its id is never used again.
