# Notes

## Open questions
- **Does a document that's only needed for another step have to be valid on departure day too?**
  SPEC.md says "every required document", so it does: the photograph for a visa has to last until
  the flight. No step is booked twice ahead of time, so a certificate that lasts 14 days and is
  needed for a visa that takes 20 has no plan, and the recruit waits with that reason. A document
  that the recruit already has is renewed if it runs out too soon.
- **Does a late document also expire later?** It may have been issued on time and held up in the
  post, so it keeps its expiry unless the report gives a new one.
- **Can a recruit attend two appointments on one day?** Appointments have a day and no hour, so yes,
  unless one of them keeps the passport and the other needs it.
- **Whose day is it?** Days are UTC's.

## Rules that must always hold
1. Nobody is sent to an appointment without the documents that it needs, valid on that day.
2. Nobody is given a departure date on which a required document is missing or has expired.
3. A passport is in one place at a time. Nothing that needs it is booked while an embassy has it,
   and nobody departs without it.
4. Giving a recruit's appointment to someone else never changes that recruit's departure date.
5. No day has more appointments booked than it has places.
6. A booking that was confirmed survives a crash, and a request that's retried is done once.
7. Only coordinators can see or change anything.
