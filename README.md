# The Shared Car Log

This is a web app for a company whose people share its cars. Drivers log each trip's odometer readings, and say whether it was business or private. The app lines the trips up, and shows the miles that nobody has claimed or that two people have logged.

A fleet clerk accepts or returns the trips, writes off what's left, and closes each month once every mile is accounted for. The month's statement then charges each driver for their private miles.

## Your first month
You need Stet, and Node 22.15 or later. This starts the app with no cars, and saves what you enter in data/:

    ADMIN_EMAIL=you@example.com ADMIN_PASSWORD=choose-a-long-one stet run --watch

Open http://127.0.0.1:8081, and sign in with that address and password. You're called Admin, and can act as both the driver and the clerk. A month can only close once it's over in UTC, so this example uses last month.

1. Press **Add a car**. Call it Golf, with the plate AB12 CDE. Start its log in last month, with an opening reading of 1000, and press **Add the car**.
2. Press **Log a trip**. Enter the readings 1000 and 1040, change the date to a day in last month, and press **Log the trip**. That month's sheet opens.
3. Log a second trip on the same day, from 1070 to 1100, and mark it **Private**. The sheet shows "30 miles unclaimed" between the two.
4. Press **Claim** beside that gap, mark it **Private**, and press **Claim these miles**. The sheet now has 40 business miles and 60 private ones, and none unclaimed.
5. Press **Accept** beside each of the three trips, and then the **Close** button. It says "This locks 100 miles, up to 1,100." Press **Close the month**.
6. Press **Set a rate**, enter 15 pence a private mile, and press **Save the rate**.
7. Open **Statements**. The preview has one line, for Admin, with "60 miles at 15p = £9.00". Press the **Issue** button, and then **Issue the statement**. **Download CSV** gives payroll the same total, as 9.00.

For real use, invite the drivers under People. With no mail settings, each invitation's link is printed in the terminal. Drivers see their own lines under My charges, and Report has a month's miles for all the cars.

A closed month never changes, but a driver can ask for an *amendment* to what it charges, which the screens also call a request. They can take over written-off miles, or switch their own between business and private. A clerk decides under Review, and the next statement charges or refunds the difference. Each person can have up to 500 trips and amendments waiting for a clerk. NOTES.md has the rest of the rules.

## Mistakes that it can't catch or undo
- A wrong reading can't be mended once its month has closed. A trip or write-off of over 1,000 miles holds the month up until the month-end reading reaches its end, but smaller slips get through, so check the readings first.
- A trip that's wrongly dated in an earlier month takes all the miles before it onto that month's sheet. They're then charged at that month's rate, or not at all if it's before the first statement. So look into any trip that's marked "Dated in another month".
- A rate can't be corrected once a statement has covered it.
- Approving an amendment takes one click, and is final. Nobody else has to check a clerk's own trips or refunds.
- Returning a trip can't be undone. It's never charged unless its driver sends it again, so don't return one to someone who is leaving.
- Two cars can have the same name, and most screens leave out the plate. A Latin A and a Cyrillic А look alike, but count as different in a name or a plate. Payroll should go by the Email column.
- An email address can't be changed, or given to someone else when its owner leaves.
- Only the server's log says if an invitation couldn't be sent. Inviting someone again renews their link, but also gives them the role in the form, which starts at "driver".
- One car's month can be too large to close. One with 5,000 trips and long notes closed, and one with 6,000 didn't.

## What's proved
The proofs cover what's saved, and the figures that are worked out from it. They assume that Stet's store and sign-in work as they say, and say nothing about data that another version of the app saved.

**No call can save a change that breaks these rules.**
- Nobody edits or deletes another driver's trip, logs one in their name, or makes or withdraws an amendment for them.
- Only a clerk or an admin changes a name, a car or a rate, decides on a trip or an amendment, writes off miles, closes a month or issues a statement. Each decision, write-off, closing and statement is saved in their name.
- In the open months, a claim or a write-off takes only miles that nobody has, and no mile is accepted twice. Of two claims that share a mile, one straight after the other, at most one succeeds.
- An accepted trip doesn't change until it's returned, and only its driver can send it again.
- Nobody who has 500 trips and amendments waiting gets another.
- A car's months close once, in order, when they're over. Each starts where the last one ended, and reaches its month-end reading and the end of all that's dated in it, apart from returned trips. Its readings, trips and write-offs then never change.
- A car's last month can't close without a month-end reading. No month closes with a trip or write-off of over 1,000 miles that its month-end reading doesn't reach the end of.
- No car is deleted, and moving its log leaves out no write-off, month-end reading or trip, unless that was returned.
- A takeover lies within one write-off in a closed month, and no mile is taken over twice. A switch is of its driver's own closed miles. An amendment is decided once, and then never changes.
- Statements go month by month, each once the months that it covers are closed and have rates. The first needs a car whose log has begun by then. An issued statement's saved miles and rates never change.

**These are proved of the code that does each job.**
- Logging and claiming save the readings, date and use that were entered. A split neither gains nor loses a mile.
- A claim to free miles succeeds, and so does a split of an unchanged waiting trip between its readings, if the trip's date and readings pass the usual checks and its driver has fewer than 500 waiting.
- A sheet's gaps are exactly the miles that nobody has, and every mile that two trips share is in an overlap.
- The report's totals, and the cells of its CSV, add up to what the odometers show, and give each driver just their own miles. They go by what was logged, and leave out amendments.
- Each private mile from the first statement's month to the latest's is charged exactly once, at its month's rate, counting approved amendments. My charges gives a driver nobody else's lines.
- What a driver is shown of someone else's trip or amendment doesn't depend on its note, its reason, or why it was returned or declined.

**These are checked on every call,** and nothing is saved if the check fails.
- A month closes only if each of its miles belongs to exactly one accepted trip or write-off. What's proved is that this check can't pass a bad month, or be skipped.
- An approved switch leaves its miles with the use that was asked for.
- Nobody is given a colleague's name, no car is given another's plate, and a new name or plate has only allowed characters.

`stet prove --list-claims` lists every claim, including smaller ones that are left out here.

## What's only tested
Everything else is only tested, including these things.
- Each screen and download gets the right figures and shows them, each button makes the right call, and each refusal has the right words.
- Each amount is under the right car and month, and so under Charge or Adjustments.
- The store lists each trip and takeover just once, which the sheets and the charges rest on.
- Notes, amendments, rates and corrections are saved as they were entered, and a clerk's decision applies to just what they saw.
- A fair call, such as closing a good month, succeeds.
- Only the right people can invite, disable or give out roles, or read the report and whole statements. Each query asks on behalf of the real caller, and gives no note away by other means.
- The right characters are allowed in names and plates, and the right ones count as the same.
- Statuses and buttons stay in view in any window from 390 pixels up.

The tests run the real page against the real server, with people acting at once, screens that are out of date, lost replies and crashes. They also play generated histories on both the server and a plain model, which have to agree about every mile and penny. They need Chromium. This runs the proofs and the tests:

    stet prove --thorough && stet test --thorough --scripts

One test, that no amount is broken across lines on a phone, only runs with `stet test --browser`.

## The code
The server is in src/, the page is in site/, and share/ has what both use. Start at src/chain.stet, which finds gaps and overlaps, and then read src/state.stet, src/rules/ and src/access.stet. src/billing.stet works out a statement. AGENTS.md says how to make a change.

The page uses Stet's look, data_table, dialog, menus, toasts, tooltips, avatar and icons. A sheet's chain is a list and not a data_table, since a gap only makes sense between its neighbors, and sorting or filtering would lose them. Months are links in a menu and not tabs, since each has an address and there are more every year.

## Putting it online
Stet's pages are experimental, and have been tried mostly in Chromium.

For a hosting service, run `stet release --verify --target x86_64-linux-gnu` and then `stet deploy docker`, which adds a Dockerfile and out/backup. Ship everything in out/, and give it these settings. `stet doc DEPLOY BACKUPS` has the rest.
- HOST=0.0.0.0 serves other machines, and PORT is 8080 by default. HOSTS lists the names that people call it by, separated by commas, such as notes.example.com or a router's nas.lan or nas.fritz.box. The server refuses any other, apart from an address or a local name such as localhost.
- STET_BEHIND_PROXY=https says that a proxy in front of it handles TLS. With no proxy, as on a local network, set it to `none`. Passwords and cookies then travel unencrypted.
- DATA is the folder that it saves in, which has to be on a disk that lasts. After the first start, set DATA_THERE=1, so that it won't start empty if that disk is missing. Back it up with `out/backup --from FOLDER --to NEW_FOLDER`, and never with cp.
- ADMIN_EMAIL and ADMIN_PASSWORD add an admin. Use an address that's yours, since its mail can reset the password. If no admin can sign in, a new address adds another.
- Any admin can demote or disable another. Clerks can invite and disable drivers.
- SMTP is the mail relay's HOST:PORT, and SMTP_LOGIN is user:password@HOST if it needs a login. MAIL_FROM is the sender's address, and SITE_URL is where a mail's links lead.

Once a rate or an amendment has been saved, or a statement issued, a release from before those existed won't start on the data. So take a backup before you upgrade.
