# Notes

## Open questions
The brief is silent on these. Each has the answer that the app gives today.

- **May a clerk accept their own trips?** Yes, since a small fleet has one clerk. The sheet says who accepted each trip.
- **Can a closed month be reopened?** No. Someone may have been charged by it.
- **Does a returned trip keep its miles?** No. They become a gap until it's sent again, so a driver who has left can't hold up a month for ever.
- **Which month has a trip whose date and readings disagree?** The readings decide, and the sheet points out the date.
- **May two people have the same name?** No, since the sheets go by names. The second has to add an initial.
- **May drivers change their own names?** Yes. So one can pose on the screens as someone who has no account, or as a colleague by using a look-alike letter from another alphabet. The CSV's Email column still says who drove. The alternative is that only clerks set names.
- **Does a closed month keep the names and the plate that it closed with?** No, its sheet and its CSV show today's. The alternative is to save them when it closes.
- **Does a month need a month-end reading to close?** No. Miles after its last trip then turn up in the next month, or never if the car has left the pool. The alternative is to require one, at least for a car's last month.
- **May a clerk raise the opening reading over a gap?** Yes, until a month has closed, and unlike a write-off it leaves no record.
- **Is there a limit on a driver's trips?** No. A script that logs 100,000 makes everyone's first screen a 50 MB download, and a clerk can only return them one at a time. The alternative is a cap on each driver's waiting trips.

## Rules that must always hold

### Who may see and do what
- A **visitor** can only sign in or reset a password. Nobody joins without an invitation.
- A **driver** sees every car's sheets: who drove, when, between which readings, and whether it was business or private. They log their own trips, claim gaps, and correct or delete their own trips until those are accepted.
- A **clerk** is a driver too. They also look after the cars, accept and return trips, write off gaps, close months, read the fleet's report and invite drivers.
- An **admin** is a clerk who also gives out roles.

### The rules
1. Nobody can edit another driver's readings, delete their trip, or log one in their name. That includes clerks and admins.
2. A month closes only when every mile between its first and last readings belongs to exactly one accepted trip or write-off. It closes once, in order, when it's over in UTC, and leaves out none of its own trips or of the miles up to its month-end reading.
3. A claim or a write-off takes only miles that nobody has. So if two drivers claim the same gap at once, only one succeeds. A claim stays a claim when it's corrected or sent again.
4. No mile is accepted twice, or both accepted and written off.
5. What the clerk accepted is what stays on the sheet. An accepted trip can't change unless a clerk returns it first, and only its driver can send it again.
6. A closed month's readings, trips and write-offs never change, and the next month starts at the reading where it ended.
7. Only a clerk accepts or returns a trip, writes off miles, changes a car or closes a month. Each decision about miles is saved in that clerk's name.
8. Only its driver and the clerks can read a trip's note, or why it was returned.
9. The totals and the CSV add up to what the odometer shows, and each driver is given just their own miles.
10. A gap names the nearest trip or write-off on each side of it, even if that's in another month.
11. A car's log can't be moved so as to leave out a trip, a write-off or a month-end reading. A returned trip has no miles, and doesn't count.

## Other rules that you'd notice
- Readings are whole miles, from 0 to 999,999, and a trip is at least a mile long. The form warns about one of over 1,000 miles, but takes it.
- Logging a trip over someone else's miles is allowed, and shows as an overlap, since either could be the wrong one. Only claims and write-offs are refused for that.
- A corrected claim can't grow into miles that are taken. It may keep those that it had, even if someone has logged a trip over them since.
- Each car closes its months separately. A month with no miles can close.
- A month's first reading is the last one of the month before, so the miles between two months' trips are a gap in the later month.
- A month's last reading is the furthest that its trips and write-offs reach, or the clerk's month-end reading if that's higher. A later month's trip that starts before then goes on this month's sheet, whole.
- A trip can't be dated in a closed month, or on a day that hasn't begun anywhere in the world.
- A returned trip is in no total, and doesn't stop a month from closing. It's listed on the sheet for its date and on the one that has its start reading, and the clerk is told that it's being left out.
- A clerk can undo a write-off until its month closes. Every driver can read its reason.
- A month isn't closed if its readings, trips or write-offs have changed since the clerk saw them.
- If one of a batch of trips can't be accepted, none is.
- A car's log starts this month or in the past year. That month and the opening reading can be corrected until a month has closed.
- A car is never deleted. Its log is given a last month, and its sheets stay.
- Two cars can't share a plate, and nobody can be invited under a colleague's name, or change theirs to it. That includes a colleague who has left. Case, spacing and invisible characters don't make a difference.
- An admin from the settings is called Admin, or if that's taken, Admin 2 and so on.
