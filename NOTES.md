# Notes

## Rules that must always hold
1. Nobody is sent to an appointment without the documents that it needs, valid on that day.
2. Nobody is given a departure date on which a required document is missing or has expired.
3. A passport is in one place at a time. Nothing that needs it is booked while an embassy has it, and nobody
   departs without it.
4. Giving a recruit's appointment to someone else never changes that recruit's departure date.
5. No day has more appointments booked than it has places.
6. A booking that a reply gave survives a crash, and a request that's retried is done once.
7. Only coordinators can see or change anything.
8. Every change that the background job makes to a recruit's appointments or departure is in exactly one
   notice, even across a crash.
9. A missing document alone never frees a passport that an embassy is taken to have.
10. Recording a document never changes a departure that has passed.
11. Nobody is booked for anything else on a day of their course.
12. No appointment still to come takes up a day off, and nobody is due to depart on one.
13. Only a new list of steps changes what a recruit requires, and only for the recruit that it's sent for.
14. A new list leaves its recruit no upcoming appointment for a step that it drops.
15. A passport that comes back early from a dropped step's embassy never counts as a visa, unless the report
    gives an expiry.
16. An edit never makes anyone renew a dropped document, unless it's needed for an appointment of theirs on
    the new terms.
17. Among waiting recruits, a freed place goes to the earliest hire who can depart with it.

## Other rules
### Days and documents
- Days are UTC's. Bookings start tomorrow, so today's appointments are never taken or moved for someone
  else.
- If the clock is set back, bookings start after the recruit's last confirmed visit. An edit that would keep
  the passport through a confirmed visit is then refused, but one that lengthens a course over it isn't.
- A result, and a passport that comes back with it, can be used on the day that it's ready. Nobody departs
  before every result is back, unless its step is set aside. Nobody applies again for one that's awaited, so
  a report of a late result can put off a renewal that was already booked.
- A document that's only needed for another step has to last until departure too. One that the recruit has
  is renewed if it runs out too soon, but no step is booked twice ahead of time. So a certificate that lasts
  14 days and is needed for a visa that takes 20 has no plan.
- A recruit can have several short appointments in a day, unless one keeps the passport and another needs
  it. A document that was got elsewhere takes up no days.
- A course uses one place, on its first day. Its needs, and a passport that's `shown`, count on that day.
- Results arrive on days off, and documents age. If courses and days off only leave a step days that are too
  early for its document to last, the recruit waits with `would_expire`.

### Reports
- Unless a report gives an expiry, a late document keeps the one that it had. One that comes sooner than any
  day named for it since its expiry was set expires that many days sooner. So a refusal stays one.
- A result that's reported as ready during its course ends the course the day before, or makes it a short
  appointment if that's its first day. A course that's missed frees its days.
- A report that makes a past, unconfirmed appointment impossible cancels it as missed, unless it gets
  `passport_may_be_away`. If it did take place, confirm it first, or record its document afterward.
- A report or a missed visit rebooks even a recruit who has departed, if it shows that they couldn't have
  left.
- A flight that's missed today is reported by making today a day off. If that's learned later, the recruit
  is hired again with their documents.

### Rebooking
- A new recruit gets all of their appointments or none. One who loses their plan keeps those that they can
  still attend. Of two that overlap they keep the one that starts first, or the short one if they start
  together.
- A rebooking gives the earliest departure, which may be sooner than before, and keeps each appointment that
  it can without leaving later. A report and a new list both rebook, and the list stands even if the recruit
  has to wait. A list of the same steps is saved in its new order, and moves nothing.
- New days off only rebook a recruit whose plan they break, or who's waiting. They move a departure of
  today, but no visit of today or before, even a course that's under way.
- An edit changes the step's upcoming appointments, and no past ones, so a course that has begun keeps its
  length. Saving a step as it is does nothing.
- Appointments are taken only for the recruit that a request names, only if that gets them out sooner, and
  only from someone who has a departure and can move to free places.
- When a day loses places, waiting recruits give theirs up first, and then the latest hired.
- Waiting recruits are tried again in order of hiring, with free places only. That happens when places are
  set or freed, when a step is edited, and on the day of an appointment that they kept.
- Whoever a closure, an edit or the queue books can have the places that the same change opens, or frees and
  leaves free. Where two want one place the earlier hire gets it, whether they were waiting or have just
  lost their plan. But an appointment that its holder's new plan keeps isn't freed, and a place that they
  take in exchange for one that they could still attend stays theirs.
- If a closure or an edit runs out of time, the plans so far stand, even if they take a place that an
  earlier hire is waiting for. The other recruits that it upset lose the appointments that no longer work,
  and are queued.

### Dropped steps
- A list calls for its steps, what they need, and what the recruit's visits for them needed before an edit.
  A new list drops what only the old one called for, and any visit that an edit left over, if that needed
  other documents. It also drops a step that it only calls for through one that the recruit has done without
  it, but keeps that step's past visits, in case they have to do the other again. A document that no list
  called for isn't dropped.
- A dropped step is *set aside*, so its document isn't renewed and its result isn't awaited, even if that's
  later reported as late or recorded as still to come. A visit that only waits for its result is taken off
  the record, and `changes` has it as canceled unless it was confirmed. Other past visits stay, and only
  hold the departure up until the passport is due or reported back, or until a course that's under way ends
  or is marked as missed.
- A step stops being dropped once a new list adds a step that calls for it. If its visit was taken off the
  record it's booked afresh, unless its document is recorded again.
- A dropped step is *needed again*, and counts like any other, for as long as a visit that's booked on an
  edit's terms needs it. A recruit who's waiting for the edited step keeps the renewals. Undoing the edit
  cancels them and rebooks the recruit.

### The critical path
- A visit that's put off only so that its document lasts isn't blamed for the wait. The path counts its days
  as if it were as early as it could be. If that would bring the departure forward, the path has documents
  last only as long as it takes to explain the date.
- A departure that only waits for days off shows `not_available`, even if the last result comes during them.
  But a result that's booked to come on the day after them is blamed, even if it could be earlier, unless
  it's from an appointment on that day which is only so late so that a document lasts. Days off that an
  appointment waits out count as its waiting days.
- A course that an appointment waits to end comes before it on the path, with its days attended as its
  result days, but only if it's in the way of a place. A step has no result days on the path if it only has
  to see the passport before an embassy takes it, or is a short appointment that only has to be over before
  a course.

### Replies and notices
- The reply to removing a recruit lists only what that changed for others.
- A change that a reply lists leaves no notice, and nor does a try that changes no appointment or departure.
  A notice stays until it's deleted or its recruit is removed, even after they depart. Its id is never used
  again.
