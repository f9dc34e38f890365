# The Shared Car Log

A mileage sheet for pool cars. It chains everyone's trips along the odometer, and shows the miles that nobody has claimed or that two people have logged. Drivers log trips and claim gaps, and can split a waiting trip in two, as for a day that was part business and part private. The fleet clerk accepts or returns trips, writes off what's left, closes each month and downloads its report.

Private miles are charged for. A clerk sets each car's rate on its sheet, and previews, issues and downloads each month's statement under Statements. Drivers see their own lines under My charges. On a closed sheet, a driver can ask to take over written-off miles, or to switch their own between business and private. A clerk decides under Review, and the next statement charges or refunds the difference.

Each person, clerks included, can have at most 500 trips and requests waiting for a clerk, over all cars together. A split adds one, so it needs room too.

    ADMIN_EMAIL=you@example.com ADMIN_PASSWORD=choose-a-long-one stet run --watch

Sign in at http://127.0.0.1:8081, add a car, and invite its drivers under People. With no mail settings, each invitation's link is printed in the terminal. That command and the tests need Node 22.15 or later, and the tests need Chromium.

    stet prove --thorough && stet test --thorough --scripts

One test, that no amount is broken across lines on a phone, only runs with `stet test --browser`.

NOTES.md has the rules in a user's words. src/ is the server, site/ is the page, and share/ is what both use. Start reading at src/chain.stet, which finds gaps and overlaps, and then src/state.stet, src/rules/ and src/access.stet. src/billing.stet works out a statement.

## Mistakes that it can't catch or undo
- A month with a trip or write-off of over 1,000 miles closes only if its month-end reading reaches the end of each. Smaller slips still get through, and can't be mended after closing. So check the readings first.
- A clerk can't undo an approval, a return or an issued rate, which is one that a statement has covered.
- A new name or plate may have only letters, marks, digits, punctuation, spaces and joiners. Letters of different alphabets can still look alike, such as a Latin A and a Cyrillic А, and count as different.

## What's proved
Every proof assumes that Stet's store and sign-in work as they say. The proofs cover what's saved, and the figures that are worked out from it. That each screen and download then gets the right figures, and shows them, is only tested.

### Every change to the saved data
These are proved for every mutation, and are also checked on every call. They say nothing about data that another version of the app saved.

- Nobody edits or deletes another driver's trip, or logs one in their name.
- In the open months, a claim or a write-off takes only miles that nobody has, and no mile is accepted twice. An ordinary trip can still be logged over anyone's miles.
- A claim stays a claim. When it's corrected or split it may keep the miles that it had, even if a trip has been logged over them since.
- An accepted trip doesn't change until it's returned, and only its driver can put a returned one back on the sheet.
- Nobody who has 500 trips and requests waiting gets another of either. That's over all cars together, and includes claims.
- Each acceptance, return, write-off, closing, decision on a request and statement is saved in the name of whoever made it.
- Only a clerk or an admin sets or changes a person's name.
- Only a clerk accepts, returns, writes off, changes a car or a rate, closes a month, decides a request or issues a statement. No car is deleted.
- No trip, write-off or month-end reading is dated outside its car's log, or left out when the log's start or end is moved. A returned trip can be left out.
- Each month of a car's log closes at most once, in order, and only when it's over in UTC.
- A closed month starts where the one before it ended. It runs at least to its month-end reading, and to the end of every trip and write-off that's dated in it or earlier, apart from returned trips. It only runs further so as not to cut a later trip or write-off in two.
- No month closes with a trip or write-off of over 1,000 miles that its month-end reading doesn't reach the end of.
- A car's last month can't close without a month-end reading, and a month that closed without one can't be made its last. A log that already ends that way can stay so.
- A closed month's readings, trips and write-offs never change. Nothing more can be dated in it, and the car's log can't be moved to leave it out.
- Nobody makes or withdraws a request for someone else. A request is decided once, as it was made, and then never changes or goes.
- A takeover lies within one write-off in a closed month. No waiting or approved takeover shares a mile with a new one, so no written-off mile is taken over twice.
- A switch is of its driver's own closed trip or approved takeover, and none is added while another waits for it.
- An issued statement's saved miles and rates never change. No rate is set or changed in or before a month that a statement has covered for that car.
- A month's statement is issued once, when the month is over, and after the first they go month by month. It's only issued if every car's months are closed and have rates, from the first statement's month to this one.
- The first statement is only issued if some car's log begins in or before its month, and no log is then moved so that none does.

Two more rules are **checked on every call**. An approved switch leaves its miles with the use that was asked for. And a month closes only if each mile between its readings belongs to exactly one accepted trip or write-off, and to no waiting trip. Closing checks the saved rows, and gives up if they fail. What's proved is that the check can't pass a bad month, or be skipped.

### Logging and claiming
- Logging and claiming save the readings, date and use that were entered, in the caller's name, and claiming saves a claim. Saving the note is only tested.
- A corrected trip keeps its driver and car, and waits for a clerk. That it has the readings, date, use and note that were entered is only tested.
- Of two claims that share a mile, one straight after the other, at most one succeeds. The store takes claims that are sent at once in turn.
- A claim to free miles succeeds if its date and readings pass the checks for any trip, and its driver has fewer than 500 waiting. That those checks pass a fair one is only tested.
- A correction has to pass those checks too, and come from someone who may change the trip and has seen it as it is. After that, only two things stop it: a claim would gain a mile that someone has, or the trip was returned and its driver has 500 or more waiting.

### Splitting
- A split neither gains nor loses a mile. The two parts have exactly the trip's miles and share none, and no other trip's readings or status change.
- A split that succeeds has saved both parts, and one that's refused has changed nothing. That a crash can't leave just one rests on the store, and is tested.
- Only the caller's own waiting trip is split, and only if its readings, date and use are as they saw them. That a changed note stops it too is only tested.
- Both parts wait, meet at the reading that was entered, and have the uses that were chosen. They keep the trip's driver, car and date, and are claims just if it was one. That they keep its note is only tested.
- A driver with fewer than 500 waiting can split their unchanged waiting trip at any reading strictly between its own, even if it overlaps another. That assumes that the trip still passes the checks on dates and readings, which is only tested.

### A month's sheet
- It has the car's saved trips and write-offs that start between its readings, apart from returned trips, and no others. That the store lists each one just once is only tested.
- Its trips and write-offs are in the odometer's order when gaps and overlaps are looked for. That its rows are listed in that order, on the screen and in the CSV, is only tested.
- It lists each returned trip that starts between its readings, or is dated in its month.
- Each open month starts where the one before it ends, and no trip reaches outside its sheet. For a closed month, that's checked whenever it's read.
- The gaps are exactly the miles that nobody has. Every mile that two trips share is in an overlap, and the two trips that an overlap names both have its miles.
- A gap names the driver whose trip ends where it starts, and the one whose trip starts where it ends. At either end of a sheet, it names a trip or write-off of the same car from further that way, if there is one. That this is the nearest one is only tested.

### The mileage report
The report and its CSV give miles as they were logged, including waiting trips, and leave out amendments. What a driver owes is on the statements.

- The report has each car that was in the pool that month, once, with the rows of its sheet.
- Each total is the sum of its kind of row. For each car, business, private, written-off and unclaimed miles, less those logged twice, come to the last reading less the first.
- Everyone who drove is listed once, with the business and private miles of just their own trips on those sheets.
- The CSV has a line for each row, and its Miles column adds up to what the odometers show. A trip's line has its readings, its driver's name and email address, its use and whether it's accepted, and no other line has a driver. This is proved of the cells. Writing them to the file is only tested.
- No code calls the functions that change an account's address. Names can change or look alike, so payroll should go by the Email column.

### Charges
- Each private mile on the sheets from the first statement's month to the latest's is charged exactly once. After each issue, a driver's charges less their refunds come to those miles at those months' rates, counting approved takeovers and switches. Miles on earlier sheets are never charged, whatever a trip's date. That the store lists each trip and takeover just once is only tested.
- A month's rate is the car's latest that has started by then.
- When a statement's charges are grouped into lines, a driver gets at most one, and its total is the sum of their charges. Someone with no line has no private miles for that month on it, and nothing to pay or be refunded.
- My charges gives a driver nobody else's lines.

These are only tested:
- Statements, My charges and the statement's CSV show all that was charged, and the right number of private miles.
- Each amount is under the right car and month, and so under Charge or Adjustments.
- A statement isn't issued if its figures have changed since the clerk saw them.
- A request, a rate, and a clerk's choice to approve or decline are saved as they were entered.

### Names
Renaming someone under People changes no other name, and a clerk can't rename another clerk or an admin that way. That they can't do it by inviting them again is only tested.

### Notes
When a driver is shown someone else's trip or request, what they get doesn't depend on its note, its reason, or why it was returned or declined. Those saved texts can only be read by the code that shows a trip or a request. That each query asks on behalf of the real caller, and gives nothing away by other means, is only tested.

## What's only tested
Everything else, including:
- All that the page shows, which call each button makes, and the wording of refusals.
- Who may invite people, disable them or give out roles, and that only clerks can read the report and whole statements.
- That a fair request, such as closing a good month, succeeds, and that a clerk's decision applies to just what they saw or entered.
- The dates and notes in the report's CSV, and its words for the lines that aren't trips.
- The other rules about dates.
- That statuses and buttons are in view. That's measured in Chromium, from 390 pixels up, with the longest names, notes and reasons.

That nobody is given a colleague's name, no car is given another's plate, and a new name or plate has only allowed characters, is checked on every call. Which characters are allowed, and which names or plates count as the same, is only tested.

The tests run the real page against the real server, with people acting at once, screens that are out of date, lost replies, crashes and direct calls. src/history.tests plays generated histories on both the server and a plain model. They have to allow the same requests, and agree about every mile in the downloaded files. src/billing.tests does the same for rates, amendments and statements, with a model that charges mile by mile.

## Stet's parts
The page uses Stet's look, data_table, dialog, menus, toasts, tooltips, avatar and icons. A sheet's chain is a list and not a data_table, since a gap only makes sense between its neighbors, and sorting or filtering would lose them. Months are links in a menu and not tabs, since each has an address and there are more every year.

## Putting it online
Stet's pages are experimental, and `stet doc KNOWN.pages` lists their known bugs.

For a hosting service, run `stet release --verify --target x86_64-linux-gnu` and then `stet deploy docker`, which adds a Dockerfile and out/backup. Ship everything in out/, and give it these settings. `stet doc DEPLOY BACKUPS` has the rest.
- HOST=0.0.0.0 serves other machines, and PORT is 8080 by default. HOSTS lists the names that people call it by, separated by commas, such as notes.example.com or a router's nas.lan or nas.fritz.box. The server refuses any other, apart from an address or a local name such as localhost.
- STET_BEHIND_PROXY=https says that a proxy in front of it handles TLS. With no proxy, as on a local network, set it to `none`. Passwords and cookies then travel unencrypted.
- DATA is the folder that it saves in, which has to be on a disk that lasts. After the first start, set DATA_THERE=1, so that it won't start empty if that disk is missing. Back it up with `out/backup --from FOLDER --to NEW_FOLDER`, and never with cp.
- ADMIN_EMAIL and ADMIN_PASSWORD add an admin. Use an address that's yours, since its mail can reset the password. If no admin can sign in, a new address adds another.
- Any admin can demote or disable another. Clerks can invite and disable drivers.
- SMTP is the mail relay's HOST:PORT, and SMTP_LOGIN is user:password@HOST if it needs a login. MAIL_FROM is the sender's address, and SITE_URL is where a mail's links lead.

Once a rate or a request has been saved, or a statement issued, a release from before those existed won't start on the data. So take a backup before you upgrade.
