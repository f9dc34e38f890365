# The Shared Car Log

A mileage sheet for pool cars. It chains everyone's trips along the odometer, and shows the miles that nobody has claimed or that two people have logged. Drivers log trips and claim gaps, and can split a waiting trip in two, as for a day that was part business and part private. The fleet clerk accepts or returns trips, writes off what's left, closes each month and downloads its report.

Private miles are charged for. A clerk sets each car's rate on its sheet, and previews, issues and downloads each month's statement under Statements. Drivers see their own lines under My charges. On a closed sheet, a driver can ask to take over written-off miles, or to switch their own between business and private. A clerk decides under Review, and the next statement charges or refunds the difference.

Each person, clerks included, can have at most 500 trips and requests waiting for a clerk, over all cars together. A split adds one, so it needs room too.

    ADMIN_EMAIL=you@example.com ADMIN_PASSWORD=choose-a-long-one stet run --watch

Sign in at http://127.0.0.1:8081, add a car, and invite its drivers under People. With no mail settings, each invitation's link is printed in the terminal. That command and the tests need Node 22.15 or later.

    stet prove --thorough && stet test --thorough --scripts

One test measures the page, to see that no amount is broken across lines on a phone. It needs Chromium, and only `stet test --browser` runs it.

NOTES.md has the rules in a user's words. src/ is the server, site/ is the page, and share/ is what both use. Start reading at src/chain.stet, which finds gaps and overlaps, and then src/state.stet, src/rules.stet and src/access.stet. src/billing.stet works out a statement.

## What's proved
Every proof takes it that Stet's store and sign-in work as they say.

### Every change to the saved data
These are proved for every mutation, and are also checked on every call. They're about changes, so they say nothing of rows that some other build saved.

- Nobody edits or deletes another driver's trip, or logs one in their name.
- Among the open months, a claim or a write-off takes only miles that nobody has, and no mile is accepted twice. A claim may keep the miles that it had, or pass the end of them to a part that's split from it. A claim stays a claim.
- An accepted trip doesn't change until it's returned, and only its driver can put a returned one back on the sheet.
- Nobody who has 500 trips and requests waiting gets another of either. That counts their claims and all cars, and nothing that a clerk has decided.
- Each acceptance, return, write-off, closing, decision on a request and statement is saved in the name of whoever made it.
- Only a clerk or an admin sets or changes a person's name.
- Only a clerk accepts, returns, writes off, changes a car or a rate, closes a month, decides a request or issues a statement. No car is deleted.
- No trip, write-off or month-end reading is dated outside its car's log, or left out when the log's start or end is moved. A returned trip can be left out.
- Each month of a car's log closes at most once, in order, and only when it's over in UTC.
- A month closes from where the one before it ended. Its last reading reaches its month-end reading, and the end of every trip or write-off that's dated by then and isn't returned. It only goes further to finish one that has begun.
- No log comes to end in a closed month that has no month-end reading, whether the month is closed first or made the last first. One that already ends that way can stay so.
- A closed month's readings, trips and write-offs never change. Nothing more can be dated in it, and the car's log can't be moved to leave it out.
- Nobody makes or withdraws a request for someone else. A request is decided once, as it was made, and then never changes or goes.
- A takeover lies within one write-off in a closed month. No waiting or approved takeover shares a mile with a new one, so no written-off mile is taken over twice.
- A switch is of its driver's own closed trip or approved takeover, and none is added while another waits for it.
- An issued statement's saved miles and rates never change. No rate is set or changed in or before a month that a statement has covered for that car.
- A statement is issued once, when its month is over, and unless it's the first, only after the month before it. Every car has then closed, and has a rate for, each month of its log from the first statement's to this one.

Two more rules are **checked on every call**. An approved switch leaves its miles with the use that was asked for. And a month closes only if each mile between its readings belongs to exactly one accepted trip or write-off, and to no waiting trip. Closing checks the saved rows, and gives up if they fail. What's proved is that the check can't pass a bad month, or be skipped.

### Logging and claiming
- Logging, claiming and correcting save the readings, date and use that were entered, in the caller's name. Claiming saves a claim. Saving the note is only tested.
- Of two claims that share a mile, one straight after the other, at most one succeeds. The store takes claims that are sent at once in turn.
- A claim to free miles succeeds if its date and readings pass the checks for any trip, and its driver has fewer than 500 waiting. That those checks pass a fair one is only tested.
- Once a correction has passed those checks, and the ones on who may change the trip and whether it's as they saw it, it's refused just when a claim would gain a mile that someone has, or the trip was returned and its driver has 500 or more waiting.

### Splitting
- A split neither gains nor loses a mile. The two parts have exactly the trip's miles and share none, and no other trip's readings or status change.
- A split that succeeds has saved both parts, and one that's refused has changed nothing. That a crash can't leave just one rests on the store, and is tested.
- Only the caller's own waiting trip is split, and only if its readings, date and use are as they saw them. That a changed note stops it too is only tested.
- Both parts wait, meet at the reading that was entered, and have the uses that were chosen. They keep the trip's driver, car and date, and are claims just if it was one. That they keep its note is only tested.
- Such a trip can be split at any reading strictly between its own, even if it overlaps another, so long as nothing in it has changed, it still passes the checks for any trip, and its driver has fewer than 500 waiting. That a waiting trip passes those checks is only tested.

### A month's sheet
- It has the car's saved trips and write-offs that start between its readings, apart from returned trips, and no others. They're in the odometer's order, and no code can look for gaps or overlaps in a list that isn't. That the store lists each one just once is only tested.
- It lists each returned trip that starts between its readings, or is dated in its month.
- Each open month starts where the one before it ends, and no trip reaches outside its sheet. For a closed month, that's checked whenever it's read.
- The gaps are exactly the miles that nobody has. Every mile that two trips share is in an overlap, and the two trips that an overlap names both have its miles.
- A gap names the driver whose trip ends where it starts, and the one whose trip starts where it ends. At either end of a sheet, it names a trip or write-off of the same car from further that way, if there is one. That this is the nearest one is only tested.

### What payroll gets
- The report has each car that was in the pool that month, once, with the rows of its sheet.
- Each total is the sum of its kind of row. For each car, business, private, written-off and unclaimed miles, less those logged twice, come to the last reading less the first.
- Everyone who drove is listed once, with the business and private miles of just their own trips on those sheets.
- The CSV has a line for each row, and its Miles column adds up to what the odometers show. A trip's line has its readings, its driver's name and email address, its use and whether it's accepted, and no other line has a driver. This is proved of the cells. Writing them to the file is only tested.
- No code calls the functions that change an account's address. Names can change or look alike, so payroll should go by the Email column.

### Charges
- Each private mile is charged exactly once. After each issue, what all the statements have charged a driver equals their private miles on the closed sheets from the first statement's month to the latest's, at those months' rates. That includes their approved takeovers, and each approved switch changes a trip's or a takeover's use. That the store lists each trip and takeover just once is only tested.
- A month's rate is the car's latest that has started by then.
- A driver has at most one line on a statement, and its total is all that the statement charges them. Someone with no line has no private miles for that month on it, and nothing to pay or be refunded.
- My charges gives a driver nobody else's lines. That it gives them all of their own is only tested.

It's only tested that a line puts each amount under the right car and month, and so under Charge or Adjustments. So are the statement's CSV, the refusal of figures that have changed, and that a request or a rate is saved as it was entered.

### Names
Renaming someone under People changes no other name, and a clerk can't rename another clerk or an admin that way. That they can't do it by inviting them again is only tested.

### Notes
One function can read a saved note or the reason for a return, and one a request's reason or why it was declined. What each tells another driver, or how it refuses them, is the same with them or without. That each query passes in the real caller, and that no whole reply gives one away by some other means, is only tested.

## What's only tested
Everything else, including all that the page shows and which call each button makes, that a fair request such as closing a good month succeeds, that a clerk's decision applies to just what they saw or entered, the CSV's dates and notes and its words for the lines that aren't trips, the other rules about dates, that plates are unique, and the wording of refusals. That nobody is given a colleague's name is checked on every call.

The tests run the real page against the real server, with people acting at once, screens that are out of date, lost replies, crashes and direct calls. src/history.tests plays generated histories on both the server and a plain model. They have to allow the same requests, and agree about every mile in the downloaded files. src/billing.tests does the same for rates, amendments and statements, with a model that charges mile by mile.

## Stet's parts
The page uses Stet's look, data_table, dialog, menus, toasts, tooltips, avatar and icons. A sheet's chain is a list and not a data_table, since a gap only makes sense between its neighbors, and sorting or filtering would lose them. Months are links in a menu and not tabs, since each has an address and there are more every year.

## Putting it online
Stet's pages are experimental, and `stet doc KNOWN.pages` lists their known bugs.

For a hosting service, run `stet release --verify --target x86_64-linux-gnu` and then `stet deploy docker`, which adds a Dockerfile and out/backup. Ship everything in out/, and give it these settings. `stet doc DEPLOY BACKUPS` has the rest.
- HOST=0.0.0.0 serves other machines, and PORT is 8080 by default. HOSTS lists the names that people call it by, separated by commas, such as notes.example.com or a router's nas.lan or nas.fritz.box. The server refuses any other, apart from an address or a local name such as localhost.
- STET_BEHIND_PROXY=https says that a proxy in front of it handles TLS. With no proxy, as on a local network, set it to `none`. Passwords and cookies then travel unencrypted.
- DATA is the folder that it saves in, which has to be on a disk that lasts. After the first start, set DATA_THERE=1, so that it won't start empty if that disk is missing. Back it up with `out/backup --from FOLDER --to NEW_FOLDER`, and never with cp.
- ADMIN_EMAIL and ADMIN_PASSWORD add an admin. Use an address that's yours, since its mail can reset the password. If no admin can sign in, a new address adds another.
- Any admin can demote or disable another. Clerks can invite and disable drivers.
- SMTP is the mail relay's HOST:PORT, and SMTP_LOGIN is user:password@HOST if it needs a login. MAIL_FROM is the sender's address, and SITE_URL is where a mail's links lead.

Once a rate or a request has been saved, or a statement issued, a release from before those existed won't start on the data. So take a backup before you upgrade.
