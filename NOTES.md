# Notes

## Open questions
The brief is silent on these. Each has the answer that the app gives today.

- **May a clerk accept their own trips?** Yes, since a small fleet has one clerk. The sheet says who accepted each trip.
- **Can a closed month be reopened?** No. Someone may have been charged by it.
- **Does a returned trip keep its miles?** No. They become a gap until it's sent again, so a driver who has left can't hold up a month for ever.
- **Which month has a trip whose date and readings disagree?** The readings decide, and the sheet points out the date.

## Rules that must always hold

### Who may see and do what
- A **visitor** sees only the sign-in form. Nobody joins without an invitation.
- A **driver** sees every car's sheets: who drove, when, between which readings, and whether it was business or private. They log their own trips, claim gaps, and correct or delete their own trips until those are accepted.
- A **clerk** is a driver too. They also look after the cars, accept and return trips, write off gaps, close months, read the fleet's report and invite drivers.
- An **admin** is a clerk who also gives out roles.

### The rules
1. Nobody can edit another driver's readings, delete their trip, or log one in their name. That includes clerks and admins.
2. A month closes only when every mile between its first and last readings belongs to exactly one accepted trip or write-off.
3. A claim or a write-off takes only miles that nobody has. So if two drivers claim the same gap at once, only one succeeds.
4. No mile is accepted twice, or both accepted and written off.
5. What the clerk accepted is what stays on the sheet. An accepted trip can't change unless a clerk returns it first.
6. A closed month never changes, and the next month starts at the reading where it ended.
7. Only a clerk accepts or returns a trip, writes off miles, changes a car or closes a month.
8. Only its driver and the clerks can read a trip's note, or why it was returned.

## Other rules that you'd notice
