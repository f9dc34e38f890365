# The Shared Car Log

A mileage sheet for pool cars. It chains everyone's trips along the odometer, and shows the miles that nobody has claimed or that two people have logged. Drivers log trips and claim gaps. The fleet clerk accepts or returns trips, writes off what's left, closes each month and downloads its report.

    ADMIN_EMAIL=you@example.com ADMIN_PASSWORD=choose-a-long-one stet run --watch

Sign in at http://127.0.0.1:8081, add a car, and invite its drivers under People. With no mail settings, each invitation's link is printed in the terminal. That command and the tests need Node 22.15 or later.

    stet prove --thorough && stet test --thorough --scripts

NOTES.md has the rules in a user's words. src/ is the server, site/ is the page, and share/ is what both use. Start reading at src/chain.stet, which finds gaps and overlaps, and then src/state.stet, src/rules.stet and src/access.stet.

## What's proved
These are proved for every mutation, given that Stet's store works as it says. They're also checked on every call.

- Nobody edits or deletes another driver's trip, or logs one in their name.
- A month closes only if each mile between its readings belongs to exactly one accepted trip or write-off, and to no waiting trip. This holds because closing checks the saved rows on every call, and gives up if they fail. What's proved is that the check can't pass a bad month, or be skipped. Choosing the last reading, and that a good month does close, are only tested.
- A closed month's readings, trips and write-offs never change, and the next month to close starts where it ended.
- Among the open months, a claim or a write-off takes only miles that nobody has, and no mile is accepted twice. That the Claim button saves its trip as a claim is only tested.
- An accepted trip doesn't change until it's returned.
- Only a clerk accepts, returns, writes off, changes a car or closes a month.

Two more things are proved about single functions.

- Given trips in the odometer's order, the gaps are exactly the miles that nobody has. Every mile that two trips share is in an overlap, and the two trips that an overlap names both have its miles. Putting them in order, dividing them into months and naming a gap's neighbors are only tested.
- One function can read a saved note or the reason for a return, and it only answers the driver or a clerk. That each query tells it who is really asking is only tested.

## What's only tested
Everything else, including all that the page shows, the totals, the report and its CSV, the rules about dates, and the wording of refusals. The tests run the real page against the real server, with people acting at once, screens that are out of date, lost replies, crashes and direct calls.

## Stet's parts
The page uses Stet's look, data_table, dialog, menus, toasts, tooltips, avatar and icons. A sheet's chain is a list and not a data_table, since a gap only makes sense between its neighbors, and sorting or filtering would lose them. Months are links in a menu and not tabs, since each has an address and there are more every year.

## Putting it online
Stet's pages are experimental, and `stet doc KNOWN.pages` lists their known bugs.

For a hosting service, run `stet release --verify --target x86_64-linux-gnu` and then `stet deploy docker`, which adds a Dockerfile and out/backup. Ship everything in out/, and give it these settings. `stet doc DEPLOY BACKUPS` has the rest.
- HOST=0.0.0.0 serves other machines, and PORT is 8080 by default. HOSTS lists the names that people call it by, separated by commas, such as notes.example.com or a router's nas.lan or nas.fritz.box. The server refuses any other, apart from an address or a local name such as localhost.
- STET_BEHIND_PROXY=https says that a proxy in front of it handles TLS. With no proxy, as on a local network, set it to `none`. Passwords and cookies then travel unencrypted.
- DATA is the folder that it saves in, which has to be on a disk that lasts. After the first start, set DATA_THERE=1, so that it won't start empty if that disk is missing. Back it up with `out/backup --from FOLDER --to NEW_FOLDER`, and never with cp.
- ADMIN_EMAIL and ADMIN_PASSWORD add an admin. Use an address that's yours, since its mail can reset the password. If no admin can sign in, a new address adds another.
- Any admin can demote or disable another. Clerks can invite and disable drivers.
- SMTP is the mail relay's HOST:PORT, and SMTP_LOGIN is user:password@HOST if it needs a login. MAIL_FROM is the sender's address, and SITE_URL is where a mail's links lead.
