# Reviews

## 8 January 2027, at 659ce1f
I found two small bugs. Neither loses a mile or a penny.

### What I tried
All of it was on the built server, by direct calls and in Chromium, at a desktop's width and a phone's.
- **Forms:** odd numbers to split at, double clicks, a decision sent while offline, and a change from elsewhere while Split, Correct, Claim, Close or Issue was open. No first press went through on what had changed.
- **Strangers:** downloads as a visitor and a driver, a colleague's notes and reasons, and a clerk inviting, withdrawing or disabling their equals and an admin. All were refused or hidden.
- **Races:** 30 claims of one gap at once, and 30 splits of one trip. One of each was saved.
- **Money:** six random years of about 1,200 moves each, four at a time, with two `kill -9`s in each year and a car added late. After every issue, the CSVs' totals matched a mile-by-mile count of my own.
- **Odd and large input:** formulas, quotes and line breaks in notes, months 0000-01 and 9999-12, four cars of 999,999 private miles at 999p, and 5,000 trips in a month. A journal that was cut short stopped the server, with a clear message.

### Bugs
1. **An invisible character lets two people have the same name.**
   - Input: there are drivers Ann and Bo. A clerk renames Bo to "Ann" followed by U+2800, the blank Braille pattern, which draws nothing.
   - Right answer: it's refused, as it is with U+3164. NOTES.md says that no two people have the same name, and that invisible characters make no difference.
   - What it did: it saved the name, and Review showed both drivers' trips as Ann's. Only a clerk or an admin can do this, and the CSVs still have each address.
2. **Searching for a reading misses the trip that ends at it.**
   - Input: trips from 1,200 to 1,300 and from 1,300 to 1,400 are waiting. Under Review, search for "1,300", and then for "1,400".
   - Right answer: both trips, and then the second, since the Readings column shows those numbers.
   - What it did: it listed only the second trip, and then none. My trips misses end readings too.

### For the owner to decide
I saw each of these. NOTES.md allows them or doesn't say, but they could hurt someone.
1. **A mistyped reading can't be mended once its month closes.** Ann logged 1,500 to 15,600 for 1,560, as private, and the clerk accepted it and closed the month. She was charged £2,115, and the car's next real trip, from 1,560, was refused as being in a closed month. The driver's form warns of a long trip, but the closing dialog only gives the miles that it locks.
2. **One driver's wrong date can move another's miles to a different month's rate, or leave them uncharged.** Bo drove 500 private miles on 20 October. Ann dated the next trip 21 September, which put both on September's sheet. Statements began in October, so Bo was never charged. The closing dialog says that some trips are dated in another month, but not that this changes a charge.
3. **A clerk can refund themselves.** Cat switched 500 of her own charged miles to business, approved that and issued the statement, which gave her £75. Nobody else had to see it.
4. **The first statement can be for a month before any car's log.** The menu doesn't offer one, but a direct call issued October 2016. October 2026 then has to wait for 119 more statements, and none can be undone.
5. **Two cars can have the same name, and most screens leave out the plate.** With two Golfs, Review listed "Golf, October 2026" twice, and Statements said just "Golf hasn't closed October 2026".
6. **A second press of Split can undo a change of use.** With the form open on a business trip, Ann corrected it to private elsewhere. Her first press was refused with "Please check it", but the form doesn't show the trip's use, and both choices still said Business. The second press saved both parts as business.
7. **A very full month can't close.** With 6,000 accepted trips that had 200-character notes, closing was refused with "the request is too large". With 5,000 it closed, though that sheet took 10 seconds to draw. No limit stops a month from growing that far, but no real car is likely to.
8. **A returned trip's link can lead nowhere.** If the log's start is moved past its date, its link leads to a month that's refused with "This car has no sheet for that month."

## 8 January 2027, at 7956352
I found no new bug. The code hasn't changed since the review above, so its bugs and questions stand.

### What I tried
I looked where that review didn't. It was all on the built server, by direct calls and in Chromium, apart from passing time, which was in a scene.
- **Accounts:** odd and repeated addresses, links that had been withdrawn or disabled, two admins demoting each other at once, ADMIN_EMAIL set to a driver's, and 300 invitations in a row. A clerk's open tabs lost other people's notes on demotion, and a half-typed trip outlived its session.
- **Mail:** a relay that was down, a restart, and refused addresses among good ones. The good ones were sent.
- **Upgrading:** data saved by 184257c, with a closed month, a long trip and 520 waiting. It kept its miles, and was charged correctly. The old release then refused the data, as README.md says. A second server on the same data was refused too.
- **The other forms:** Back with a dialog open, a change from elsewhere during Return, Write off, Set a rate and Edit a car, a double click or a held Enter on Approve, and numbers such as "1.200" and "0.15". "Accept selected" took just the ticked trips, across pages and as rows came and went.
- **Sheets:** 150 random cars of 30 moves each. The rows' order, each gap's neighbors, each trip's link and Review's "Overlaps" marks matched my own working.
- **Time and size:** a tab left open over a month's end, browsers at UTC+14 and UTC-11, long names and notes at three widths, and 60 cars with 43,200 trips. With all of those in open months, the first screen took under 5 seconds.

### For the owner to decide
I saw each of these. NOTES.md allows them or doesn't say, but they could hurt someone.
1. **A mistyped rate can't be mended once it's on a statement.** October closed with Ann's 120 private miles, and her sheet said 15p. The clerk then set 150p, with no warning, and issued October. Ann was charged £180 in place of £18, and setting 15p again was refused. Amendments move miles, and can't refund a difference in rate.
2. **A returned private trip is never charged unless its driver sends it again.** The clerk accepted Bo's 500 private miles, returned them to query the date, and Bo then left. The clerk couldn't take the return back, so wrote the miles off to close the month. Bo had no line for that £75, and only he can ask to take the miles over.
3. **Approve is final, and takes one click.** Closing, issuing, deleting and declining all ask first. Once Ann's takeover of the wrong write-off was approved, she couldn't withdraw it, and Bo's request for those miles was refused.
4. **A leaver's address can't be given to anyone else.** With Bo disabled, inviting a new starter at bo@example.com was refused. No address can be changed either, though payroll goes by it.
5. **A clerk isn't told when an invitation can't be sent.** The relay refused one address, and another, zoë@example.com, wasn't ASCII. Both invitations succeeded, and People listed them as invited. Only the server's log said that it had given up.
6. **Inviting someone again resets their role.** That's the way to renew an expired link, and the form starts at "driver". An admin who did it for an invited clerk made them a driver, with no warning.
7. **A link in one note pushes every Accept button out of view.** With a map's link of about 150 characters as a note, Review's buttons were 1,790 pixels across, in a window of 1,280. The table scrolls sideways to them. A request's reason does the same to Approve.
