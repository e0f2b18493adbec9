# Notes

## Rules that must always hold
1. Nobody is sent to an appointment without the documents that it needs, valid on that day.
2. Nobody is given a departure date on which a required document is missing or has expired.
3. A passport is in one place at a time. Nothing that needs it is booked while an embassy has it,
   and nobody departs without it.
4. Giving a recruit's appointment to someone else never changes that recruit's departure date.
5. No day has more appointments booked than it has places.
6. A booking that was confirmed survives a crash, and a request that's retried is done once.
7. Only coordinators can see or change anything.
8. Every change that the background job makes to a recruit's appointments or departure is in exactly
   one notice, even across a crash.
9. A missing document alone never frees a passport that an embassy is taken to have.
10. Recording a document never changes a departure that has passed.
11. Nobody is booked for anything else on a day of their course.
12. No appointment still to come takes up a day off, and nobody is due to depart on one.
13. Only a new list of steps changes what a recruit requires, and only for the recruit that it's sent for.
14. A new list leaves its recruit no upcoming appointment for a step that it drops.
15. A passport that comes back early from a dropped step's embassy never counts as a visa, unless the report
    gives an expiry.
16. An edit never makes anyone renew a dropped document, unless it's needed for an appointment of theirs on
    the new terms.
17. Among waiting recruits, a freed place goes to the earliest hire who can depart with it.

## Other rules
- Days are UTC's.
- A document that's only needed for another step has to last until departure too. No step is booked
  twice ahead of time, so a certificate that lasts 14 days and is needed for a visa that takes 20 has no
  plan, and the recruit waits. A document that they already have is renewed if it runs out too soon.
- A recruit can have several short appointments in a day, unless one keeps the passport and another
  needs it.
- A course uses one place, on its first day. Its needs, and a passport that's `shown`, count on that day.
- A result that's reported as ready during its course ends the course the day before, or makes it a short
  appointment if that's its first day. No report lengthens a course. One that's missed frees its days.
- A document got elsewhere takes up no days.
- Results arrive on days off, and documents age. If the only days that courses and days off leave a step
  are too early for its document to last, the recruit waits with `would_expire`, as after a closure.
- New days off leave the visits of today and before as they are, even a course that's under way. They do
  move a departure of today.
- A departure that only waits for days off to end shows `not_available`, even if the last result comes
  during them. A result that's booked to come on the day after them is blamed, even if it could be earlier.
  The exception is an appointment on departure day itself, which is only that late so that a document lasts.
- A plan that still works stays when days off are set. A recruit whose plan they break, or who's waiting,
  is rebooked as after a report.
- A flight that's missed today is reported by making today a day off. If that's learned later, the
  recruit is hired again with their documents.
- An appointment that nobody reports on happened, and its result comes on time. So a coordinator has to
  report a late passport, or the next embassy's appointment stands.
- Bookings start tomorrow, or if the clock was set back, after the recruit's last confirmed visit.
  Today's appointments are never taken or moved for someone else.
- A result, and a passport that comes back with it, can be used on the day that it's ready.
- Nobody departs before every result on their record is back, unless its step was dropped. Nobody applies
  again for one that's awaited, so a report of a late result can put off a renewal that was already booked.
- A recruit who's given a new list is rebooked as after a report, and the list stands even if they have to
  wait. One with the same steps is saved in its new order, and moves nothing.
- A step is dropped when the old list called for it and the new one doesn't. A list calls for its steps,
  what they need, and what the recruit's visits for them needed before a step was edited.
- A step is dropped too if the new list only calls for it through one that the recruit has done without it,
  as before an edit or elsewhere. Its past visits stay, in case they have to do that one again.
- A document that no list called for isn't dropped, so its result is still awaited. But a visit that an edit
  left over is dropped by the next new list if it needed other documents.
- A dropped step's upcoming appointments are canceled. A visit that's only waiting for its result is taken
  off the record, and `changes` has it as canceled unless it was confirmed. If the step comes back, it's
  booked afresh, unless its document is recorded again.
- A dropped step's other visits stay. They hold a departure up only while one has the passport or is a
  course that's under way, even if a result is later reported as late or recorded as still to come.
- A recruit waits for a passport at a dropped step's embassy until it's due, or a report says that it's back.
- `expiry_needed` only applies while the passport is still due to be away. After that the visa counts, like
  any result that nobody reported on, so a passport that was fetched has to be reported as a refusal.
- They finish a dropped course that's under way, unless it's marked as missed, but don't wait for its result.
- A dropped step's document isn't renewed, and nor is one that only it needed. They count again once a new
  list adds a step that calls for them, or for as long as a visit that's booked on an edit's terms needs them.
- Undoing such an edit cancels the renewals that it led to, and rebooks the recruit, who may leave sooner.
  One who's waiting for the edited step keeps the renewals until then.
- A new recruit gets all of their appointments or none. One who loses their plan keeps those that they
  can still attend, and nobody can take them. Of two that overlap they keep the one that starts first,
  or the short one if they start on the same day.
- A report that makes a past, unconfirmed appointment impossible cancels it as missed. If it did take
  place, confirm it first, or record its document afterward.
- But if that appointment keeps the passport until after today, and only lacks a document, the report is
  refused until it's confirmed or marked as missed. So is word that another visit was missed.
- A report that would put the passport at a second embassy during a confirmed or earlier stay is refused.
- A document that's ready after a recruit has departed is refused. A report on one of their visits, or
  word that it was missed, still rebooks them if it shows that they couldn't have left.
- A late document keeps its expiry, unless the report gives one.
- A result that comes sooner than any day named for it since its expiry was set expires that many days
  sooner, unless the report gives an expiry. So a refusal stays one until a report gives a new expiry.
- A plan that works never comes forward by itself, since a flight may be booked. So it stays when places
  open, a step gets quicker or days are freed. A report, a new list or a request to rebook can bring it
  forward.
- A broken plan may be remade to leave sooner, since the reply or a notice says so.
- Whoever a closure, an edit or the queue books gets the earliest departure that they can, counting the places
  that the same change frees and leaves free. Where two want one place the earlier hire gets it, whether they
  were waiting or have just lost their plan, and even if that request opened it.
  But an appointment that its holder's new plan keeps isn't freed,
  and a place that they take in exchange for one that they could still attend stays theirs.
- A rebooking keeps each appointment that it can without leaving later.
- Appointments are taken only for the recruit that a request names, only if that gets them out sooner,
  and only from someone who can move to free places. Finding most such trades is enough.
- Waiting recruits are tried again in order of hiring, with free places only: when places are set or
  freed, when a step is edited, and on the day of an appointment that they kept.
- When a day loses places, waiting recruits give theirs up first, and then the latest hired.
- Editing a step changes its upcoming appointments, and no past ones, so a course that has begun keeps
  its length. Saving a step as it is does nothing.
- A visit that's put off only so that its document lasts isn't blamed for the wait, except after days off
  as above. The critical path counts its days as if it were as early as it could be. If that would bring
  the departure forward, it has documents last only as long as it takes to explain the date.
- A step that only has to see the passport before an embassy takes it has no result days on the path.
  Nor has a short appointment that only has to be over before a course starts.
- A course that an appointment waits to end comes before it on the path, with its days attended as its
  result days, but only if it's in the way of a place. Days off that an appointment waits out count as
  its waiting days.
- The reply to removing a recruit lists only what that changed for others.
- If a closure or an edit upsets more plans than one request can redo, the rest lose the appointments
  that no longer work, and are queued like anyone who's waiting.
- If it runs out of time while it shares places out, the plans so far stand, even if they pass over a freed
  place or take one that an earlier hire is waiting for. A request to rebook may then gain days.
- A change that a reply lists leaves no notice. Nor does a try that changes no appointment or departure.
- A notice stays as it was made, through later changes and the departure, until it's deleted or its
  recruit is removed. Its id is never used again.
