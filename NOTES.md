# Notes

## Open questions
None.

## Rules that must always hold

### Who may see and do what
- A **visitor** can only sign in or reset a password. Nobody joins without an invitation.
- A **driver** sees every car's sheets: who drove, when, between which readings, and whether it was business or private. They log their own trips, claim gaps, and correct or delete their own trips until those are accepted. They can split one that's waiting. They ask to amend closed months, and see their own lines of issued statements.
- A **clerk** is a driver too. They also look after the cars, accept and return trips, write off gaps, close months, read the fleet's report, set rates, decide requests, issue statements and invite drivers. They can change their own name, and any driver's.
- An **admin** is a clerk who also gives out roles, and can change anyone's name.

### The rules
1. Nobody can edit another driver's readings, delete their trip, or log one in their name. That includes clerks and admins.
2. A month closes only when every mile between its first and last readings belongs to exactly one accepted trip or write-off. It closes once, in order, when it's over in UTC, and leaves out none of its own trips or of the miles up to its month-end reading.
3. A claim or a write-off takes only miles that nobody has. So if two drivers claim the same gap at once, only one succeeds. A claim stays a claim when it's corrected or sent again, and both parts do when it's split.
4. No mile is accepted twice, or both accepted and written off.
5. What the clerk accepted is what stays on the sheet. An accepted trip can't change unless a clerk returns it first, and only its driver can send it again.
6. A closed month is never reopened. Its readings, trips and write-offs never change, and the next month starts at the reading where it ended. An amendment changes only what's charged, and not the sheet's rows and totals, the mileage report or its CSV.
7. Only a clerk accepts or returns a trip, writes off miles, changes a car or its rate, closes a month, approves or declines a request, or issues a statement. Each decision about miles, and each statement, is saved in that clerk's name.
8. Only its driver and the clerks can read a trip's note, or why it was returned. The same goes for a request's reason, and why it was declined.
9. The totals and the CSV add up to what the odometer shows, and each driver is given just their own miles.
10. A gap names the nearest trip or write-off on each side of it, even if that's in another month.
11. A car's log can't be moved so as to leave out a trip, a write-off or a month-end reading. A returned trip has no miles, and doesn't count.
12. Nobody who has 500 trips and requests waiting gets another of either, even by sending several at once. That's over all cars together, and includes clerks. Claims count, as does each part of a split, and accepted and returned trips don't.
13. Only a clerk or an admin ever changes a person's name.
14. Whichever is done first, closing a month or making it the car's last, no log comes to end in a closed month that has no month-end reading.
15. Nobody asks for an amendment for someone else. A driver can ask to take over all or part of one write-off in a closed month, or to switch one of their own trips or approved takeovers there between business and private. Only they can withdraw a request, and only while it waits. Approving or declining it is final.
16. No written-off mile is taken over twice, even by requests sent at once: a takeover is refused if a waiting or approved one has any of its miles. A switch is refused while another waits for the same miles.
17. Each private mile is charged exactly once. After each issue, a driver's totals over all statements equal their private miles in the issued months, as amended, at those months' rates. Months before the first statement, and their amendments, are never charged.
18. An issued statement's figures never change. A rate can't start in or before a month that a statement has covered for that car.
19. A month's statement is issued once, when the month is over. The first is never for a month before the earliest car's log begins, and there's none without a car. The rest follow month by month, even if the first was issued too early before this rule. A statement covers every month from the first statement's to its own, and each car must have closed, and have a rate for, each of those that's in its log.
20. A split neither gains nor loses a mile. The two parts have exactly the trip's miles, and share none. Both are saved, or neither is.
21. No month closes with a trip or write-off of over 1,000 miles that its month-end reading doesn't reach the end of. That goes by what's on its sheet, whatever the date, so a returned trip doesn't count. Months that have already closed stay as they are.
22. No two people are given the same name, and no two cars the same plate. That includes someone who's only invited or has left. Case, spacing and invisible characters don't make a difference.

## Other rules that you'd notice
- Readings are whole miles, from 0 to 999,999, and a trip is at least a mile long. The form warns about one of over 1,000 miles, but takes it.
- Logging a trip over someone else's miles is allowed, and shows as an overlap, since either could be the wrong one. Only claims and write-offs are refused for that.
- A corrected claim can't grow into miles that are taken. It may keep those that it had, even if someone has logged a trip over them since.
- A waiting trip can be split at any whole reading strictly between its own, unless it has changed since its driver saw it. Both parts wait, and keep its car, date and note. The driver chooses each one's use. A link to the trip then leads to its first part.
- A trip that overlaps another can be split, even if it's a claim, since a split takes no new miles.
- With 500 or more trips and requests waiting, logging, claiming, splitting, asking for an amendment and sending a returned trip again are refused, with a message that says to ask a clerk to go through them. Correcting or deleting a waiting trip and withdrawing a request still work, and someone who already has more than 500 keeps them.
- A clerk may accept their own trips, and approve their own requests. The sheet says who accepted or approved each.
- Each car closes its months separately. A month with no miles can close.
- A month's first reading is the last one of the month before, so the miles between two months' trips are a gap in the later month.
- A month's last reading is the furthest that its trips and write-offs reach, or the clerk's month-end reading if that's higher. A later month's trip that starts before then goes on this month's sheet, whole.
- Where a trip's date and readings disagree, the readings decide its month, and the sheet points out the date.
- A trip can't be dated in a closed month, or on a day that hasn't begun anywhere in the world.
- A returned trip gives up its miles until it's sent again. It's in no total, and doesn't stop a month from closing. It's listed on the sheet for its date and on the one that has its start reading, and the clerk is told that it's being left out.
- A gap's row names each returned trip that shares miles with it, whichever sheet lists that trip. Its driver is reminded of the trip, and not of the gap too.
- The closing dialog warns if the log runs past the month-end reading. The month can still close, if nothing of over 1,000 miles ends past it.
- A clerk can undo a write-off until its month closes. Every driver can read its reason.
- A month isn't closed if its readings, trips or write-offs have changed since the clerk saw them.
- A closed month's sheet and CSV show today's names and plate, since only clerks set them.
- If one of a batch of trips can't be accepted, none is.
- A car's log starts this month or in the past year. A clerk may correct that month and the opening reading until a month has closed, even over a gap, since that's how a typing slip is mended.
- A car is never deleted. Its log is given a last month, and its sheets stay.
- A car's last month can't close without a month-end reading. Its checklist and the refusal say so, and no screen calls it ready until then. Other months need none, unless they have a trip or write-off of over 1,000 miles.
- The checklist, Review and the refusal give the readings of each trip or write-off of over 1,000 miles that holds a month up.
- A closed month with no month-end reading can't be made a car's last. The clerk is told to choose the next month, and give the final reading there.
- A car whose last month had already closed without a reading stays as it is, and its name and plate can still be changed. If a clerk gives it a later last month, or puts it back in the pool, its log can't end in the old month again.
- A new or changed name of a person, or a plate, may have only letters of any alphabet, their accents and other marks, digits, punctuation, spaces, and the joiners U+200C and U+200D. So symbols such as + and emoji, tabs, and Korean's blank fillers are refused, with a message that says what's allowed.
- A name or a plate that's already saved can stay as it is, even beside its twin, and a car's other details can still be changed. Its characters that are no longer allowed count as invisible, so an old "Ann ★" stops anyone else from being given "Ann".
- Under Review and My trips, a search for either of a trip's readings finds it, with or without commas. Readings sort in number order, by their start.
- From 390 pixels up, each trip's and request's status and buttons are in view without scrolling sideways, and notes and reasons wrap. In a window of up to 1,120 pixels, the tables of trips and requests are cards, as on a phone.
- A driver's account screen shows their name, and says to ask a clerk. A name can be changed under People even if its owner is only invited, or has left.
- An admin from the settings is called Admin, or if that's taken, Admin 2 and so on.

### Rates, amendments and statements
- A rate is 0 to 999 whole pence a private mile, and lasts from its month until the car's next rate. It can be set ahead of time. Setting a month again replaces its rate, and none is ever removed. Every driver sees a sheet's rate.
- Miles are charged, and amended, in the month whose sheet has them, whatever their date.
- A switch is of a whole trip or a whole takeover, and can be switched back by another.
- Waiting and approved amendments are listed beneath their sheet for everyone. A driver finds all their own requests, with the outcomes, under My trips. A withdrawn request is deleted.
- Under My trips, a trip that approved switches have left with the other use says both how it was logged and what it counts as now. One that has been switched back reads as it was logged. The totals, and the filter by use, go by what was logged.
- Every Switch button names the use that it asks for. Review's heading counts waiting trips and waiting requests separately.
- A rate's form offers the months of the car's log and the year after them. Until the first statement, the Statements menu offers the months since the earliest log began.
- A log's start can't be moved so that every log begins after the first statement's month. That only comes up for a log that had ended, with no month closed, before that statement.
- A preview has no figures until nothing is missing. It counts every waiting request, whatever its month.
- A statement isn't issued if its figures have changed since the clerk saw them. A new name or a new request doesn't count as a change.
- A line's adjustments are what's still to charge or refund for months already issued, at the rate of the car and month that have the miles. They come from amendments approved since, and from months added to a car's log since.
- There's a line for everyone with private miles that month, even at 0p, or whose adjustments don't come to zero, even if they've left. Adjustments that come to zero with no line are settled, and don't show on a later statement.
- An amount is never broken across lines, so a refund keeps its minus sign.
- An issued statement shows today's names. Its CSV is in order of email address, with amounts in pounds.
