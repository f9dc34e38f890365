# Notes

## Open questions
None.

## Rules that must always hold

### Who may see and do what
- A **visitor** can only sign in or reset a password. Nobody joins without an invitation.
- A **driver** sees every car's sheets: who drove, when, between which readings, and whether it was business or private. They log their own trips, claim gaps, and correct or delete their own trips until those are accepted.
- A **clerk** is a driver too. They also look after the cars, accept and return trips, write off gaps, close months, read the fleet's report and invite drivers. They can change their own name, and any driver's.
- An **admin** is a clerk who also gives out roles, and can change anyone's name.

### The rules
1. Nobody can edit another driver's readings, delete their trip, or log one in their name. That includes clerks and admins.
2. A month closes only when every mile between its first and last readings belongs to exactly one accepted trip or write-off. It closes once, in order, when it's over in UTC, and leaves out none of its own trips or of the miles up to its month-end reading.
3. A claim or a write-off takes only miles that nobody has. So if two drivers claim the same gap at once, only one succeeds. A claim stays a claim when it's corrected or sent again.
4. No mile is accepted twice, or both accepted and written off.
5. What the clerk accepted is what stays on the sheet. An accepted trip can't change unless a clerk returns it first, and only its driver can send it again.
6. A closed month is never reopened. Its readings, trips and write-offs never change, and the next month starts at the reading where it ended.
7. Only a clerk accepts or returns a trip, writes off miles, changes a car or closes a month. Each decision about miles is saved in that clerk's name.
8. Only its driver and the clerks can read a trip's note, or why it was returned.
9. The totals and the CSV add up to what the odometer shows, and each driver is given just their own miles.
10. A gap names the nearest trip or write-off on each side of it, even if that's in another month.
11. A car's log can't be moved so as to leave out a trip, a write-off or a month-end reading. A returned trip has no miles, and doesn't count.
12. Nobody who has 500 trips waiting gets another, even from requests sent at once. That's over all cars together, and includes clerks. Claims count, and accepted and returned trips don't.
13. Only a clerk or an admin ever changes a person's name.
14. Whichever is done first, closing a month or making it the car's last, no log comes to end in a closed month that has no month-end reading.

## Other rules that you'd notice
- Readings are whole miles, from 0 to 999,999, and a trip is at least a mile long. The form warns about one of over 1,000 miles, but takes it.
- Logging a trip over someone else's miles is allowed, and shows as an overlap, since either could be the wrong one. Only claims and write-offs are refused for that.
- A corrected claim can't grow into miles that are taken. It may keep those that it had, even if someone has logged a trip over them since.
- With 500 or more trips waiting, logging, claiming and sending a returned trip again are refused, with a message that says to ask a clerk to go through them. Correcting or deleting a waiting trip still works, and someone who already has more than 500 keeps them.
- A clerk may accept their own trips. The sheet says who accepted each trip.
- Each car closes its months separately. A month with no miles can close.
- A month's first reading is the last one of the month before, so the miles between two months' trips are a gap in the later month.
- A month's last reading is the furthest that its trips and write-offs reach, or the clerk's month-end reading if that's higher. A later month's trip that starts before then goes on this month's sheet, whole.
- Where a trip's date and readings disagree, the readings decide its month, and the sheet points out the date.
- A trip can't be dated in a closed month, or on a day that hasn't begun anywhere in the world.
- A returned trip gives up its miles until it's sent again. It's in no total, and doesn't stop a month from closing. It's listed on the sheet for its date and on the one that has its start reading, and the clerk is told that it's being left out.
- A clerk can undo a write-off until its month closes. Every driver can read its reason.
- A month isn't closed if its readings, trips or write-offs have changed since the clerk saw them.
- A closed month's sheet and CSV show today's names and plate, since only clerks set them.
- If one of a batch of trips can't be accepted, none is.
- A car's log starts this month or in the past year. A clerk may correct that month and the opening reading until a month has closed, even over a gap, since that's how a typing slip is mended.
- A car is never deleted. Its log is given a last month, and its sheets stay.
- A car's last month can't close without a month-end reading. Its checklist and the refusal say so, and no screen calls it ready until then. Other months need none.
- A closed month with no month-end reading can't be made a car's last. The clerk is told to choose the next month, and give the final reading there.
- A car whose last month had already closed without a reading stays as it is, and its name and plate can still be changed. If a clerk gives it a later last month, or puts it back in the pool, its log can't end in the old month again.
- No two cars have the same plate, and no two people have the same name. That includes someone who's only invited or has left. Case, spacing and invisible characters don't make a difference.
- A driver's account screen shows their name, and says to ask a clerk. A name can be changed under People even if its owner is only invited, or has left.
- An admin from the settings is called Admin, or if that's taken, Admin 2 and so on.
