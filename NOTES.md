# Notes

## Open questions
None.

## Rules that must always hold

### Who may see and do what
1. A **visitor** can only sign in or reset a password. Nobody joins without an invitation.
2. A **driver** sees every car's sheets: who drove, when, between which readings, and whether it was business or private. They log their own trips, claim gaps, correct or delete their own trips until those are accepted, and split one that's waiting. They ask to amend closed months, and see their own lines of issued statements.
3. A **clerk** is a driver too, and an **admin** is a clerk who also gives out roles. Only a clerk accepts or returns a trip, writes off miles, changes a car or its rate, closes a month, decides an amendment, issues a statement, reads the fleet's report or invites a driver. Each decision about miles, and each statement, is saved in that clerk's name.
4. Nobody can edit another driver's readings, delete their trip, or log a trip or ask for an amendment in their name. That includes clerks and admins.
5. Only its driver and the clerks can read a trip's note, or why it was returned. The same goes for an amendment's reason, and why it was declined.

### Names and plates
6. Only a clerk changes a person's name, and only their own or a driver's. An admin can change anyone's.
7. No two people are given the same name, and no two cars the same plate. That includes someone who's only invited or has left. Case, spacing and invisible characters don't make a difference.

### Trips
8. A claim or a write-off takes only miles that nobody has, so if two drivers claim the same gap at once, only one succeeds. A claim stays a claim when it's corrected, sent again or split. It may then keep the miles that it had, even if someone has logged a trip over them since, but can't grow into miles that are taken.
9. No mile is accepted twice, or both accepted and written off.
10. An accepted trip can't change unless a clerk returns it first, and only its driver can send it again.
11. A split neither gains nor loses a mile. The two parts have exactly the trip's miles, and share none. Both are saved, or neither is.
12. Nobody who has 500 trips and amendments waiting, over all cars together, gets another of either, even if they're a clerk or send several at once. So logging, claiming, splitting, asking for an amendment and sending a returned trip again are then refused, with a message that says to ask a clerk. Accepted and returned trips don't count.

### Sheets and closing
13. The totals and the CSV add up to what the odometer shows, and each driver is given just their own miles.
14. A gap names the nearest trip or write-off on each side of it, even if that's in another month.
15. A month closes only when every mile between its first and last readings belongs to exactly one accepted trip or write-off. It closes once, in order, when it's over in UTC, and leaves out none of its own trips or of the miles up to its month-end reading.
16. No month closes with a very long trip or write-off, which is one of over 1,000 miles, unless its month-end reading reaches the end of it. That goes by what's on its sheet, whatever the date, so a returned trip doesn't count. The driver's form warns of such a trip but takes it, and the checklist, Review and the refusal give the readings of each one that holds a month up.
17. A closed month is never reopened. Its readings, trips and write-offs never change, nothing more is dated in it, and the next month starts at the reading where it ended. An amendment changes only what's charged, and not the sheet's rows and totals, the mileage report or its CSV.

### A car's log
18. A car is never deleted. Its log is given a last month, and its sheets stay.
19. A log can't be moved so as to leave out a trip, a write-off or a month-end reading. A returned trip has no miles, and doesn't count.
20. No log comes to end in a closed month that has no month-end reading. So a car's last month can't close without one, and no screen calls it ready until then. Nor can a month that closed without one be made the last, and the clerk is told to choose the next month and give the final reading there.

### Amendments
21. A driver can ask to take over all or part of one write-off in a closed month, or to switch the whole of one of their own trips or approved takeovers there between business and private. Only they can withdraw an amendment, and only while it waits. Approving or declining it is final.
22. No written-off mile is taken over twice, even if two ask at once, so a takeover is refused if a waiting or approved one has any of its miles. A switch is refused while another waits for the same miles.

### Statements
23. Each private mile is charged exactly once. After each issue, a driver's totals over all statements equal their private miles in the issued months, as amended, at those months' rates. Months before the first statement, and their amendments, are never charged.
24. An issued statement's figures never change. A rate can't start in or before a month that a statement has covered for that car.
25. A month's statement is issued once, when the month is over, and after the first they go month by month. A statement covers every month from the first statement's to its own, and each car must have closed, and have a rate for, each of those that's in its log.
26. The first statement is only issued if some car's log begins in or before its month, and no log is then moved so that none does.

## Other rules that you'd notice

### Trips
- Readings are whole miles, from 0 to 999,999, and a trip is at least a mile long. It can't be dated on a day that hasn't begun anywhere in the world.
- Logging a trip over someone else's miles is allowed, since either could be the wrong one.
- A waiting trip can be split at any whole reading strictly between its own, even if it overlaps another, unless it has changed since its driver saw it. Both parts wait, and keep its car, date and note. The driver chooses each one's use. A link to the trip then leads to its first part.
- A returned trip gives up its miles until it's sent again. It's in no total, and doesn't stop a month from closing, though the clerk is told that it's being left out. It's listed on the sheet for its date and on the one that has its start reading, and each gap that shares miles with it names it. Its driver is reminded of the trip, and not of the gap too.
- If one of a batch of trips can't be accepted, none is.
- The sheet says who accepted each trip, and who approved each amendment.

### Months and cars
- Each car closes its months separately. A month with no miles can close.
- A month's last reading is the furthest that its trips and write-offs reach, or the clerk's month-end reading if that's higher. A later month's trip that starts before then goes on this month's sheet, whole, and the sheet points out its date. The miles between two months' trips are a gap in the later month.
- Miles are charged, and amended, in the month whose sheet has them, whatever their date.
- The closing dialog warns if the log runs past the month-end reading.
- A month isn't closed if its readings, trips or write-offs have changed since the clerk saw them.
- A clerk can undo a write-off until its month closes. Every driver can read its reason.
- A car's log starts this month or in the past year. A clerk may correct that month and the opening reading until a month has closed, even over a gap, since that's how a typing slip is mended.

### Names and plates
- A new or changed name of a person, or a plate, may have only letters of any alphabet, their accents and other marks, digits, punctuation, spaces, and the joiners U+200C and U+200D. So symbols such as + and emoji, tabs, and Korean's blank fillers are refused, with a message that says what's allowed.
- In a name or a plate that's already saved, any other character counts as invisible. So "Ann ★" stops anyone else from being given "Ann".
- Closed sheets, issued statements and their CSVs show today's names and plates.
- A driver's account screen shows their name, and says to ask a clerk. A name can be changed under People even if its owner is only invited, or has left.
- An admin from the settings is called Admin, or if that's taken, Admin 2 and so on.

### Amendments
- Waiting and approved amendments are listed beneath their sheet for everyone. A driver finds all their own, with the outcomes, under My trips. One that's withdrawn is deleted.
- Every Switch button names the use that it asks for, and a switch can be switched back by another. Under My trips, a trip that switches have left with the other use says both how it was logged and what it counts as now. The totals there, and the filter by use, go by what was logged.

### Rates and statements
- A rate is 0 to 999 whole pence a private mile, and lasts from its month until the car's next rate. Its form offers the months of the car's log and the year after them. Setting a month again replaces its rate, and none is ever removed. Every driver sees a sheet's rate.
- The Statements menu offers the months that are issued and the next one, or until the first statement, the months since the earliest log began.
- A preview has no figures until nothing is missing. It counts every waiting amendment, whatever its month.
- A statement isn't issued if its figures have changed since the clerk saw them. A new name or a newly waiting amendment doesn't count as a change.
- A line's adjustments are what's still to charge or refund for months already issued, at the rate of the car and month that have the miles. They come from amendments approved since, and from months added to a car's log since.
- There's a line for everyone with private miles that month, even at 0p, or whose adjustments don't come to zero, even if they've left. Adjustments that come to zero with no line are settled, and don't show on a later statement.
- A statement's CSV is in order of email address, with amounts in pounds.

### Screens
- Review's heading counts waiting trips and waiting amendments separately.
- Under Review and My trips, a search for either of a trip's readings finds it, with or without commas. Readings sort in number order, by their start.
- From 390 pixels up, each trip's and amendment's status and buttons are in view without scrolling sideways, and notes and reasons wrap. In a window of up to 1,120 pixels, their tables are cards, as on a phone.
- An amount is never broken across lines, so a refund keeps its minus sign.
