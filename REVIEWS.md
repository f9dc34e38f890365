# Reviews

## 8 January 2027, at 659ce1f
I found two small bugs. Neither loses a mile or a penny.

### What I tried
All of it was on the built server, by direct calls and in Chromium, at a desktop's width and a phone's.
- **Forms:** odd numbers to split at, double clicks, a decision sent while offline, and a change from elsewhere while Split, Correct, Claim, Close or Issue was open. No first press went through on what had changed.
- **Strangers:** downloads as a visitor and a driver, a colleague's notes and reasons, and a clerk inviting, withdrawing or disabling their equals and an admin. All were refused or hidden.
- **Races:** 30 claims of one gap at once, and 30 splits of one trip. One of each was saved.
- **Money:** six random years of about 1,200 moves each, four at a time, with two `kill -9`s in each year and a car added late. After every issue, the CSVs' totals matched a mile-by-mile count of my own.
- **Odd and large input:** formulas, quotes and line breaks in notes, months 0000-01 and 9999-12, four cars of 999,999 private miles at 999p, and 5,000 trips in a month. A journal that was cut short stopped the server, with a clear message.

### Bugs
1. **An invisible character lets two people have the same name.**
   - Input: there are drivers Ann and Bo. A clerk renames Bo to "Ann" followed by U+2800, the blank Braille pattern, which draws nothing.
   - Right answer: it's refused, as it is with U+3164. NOTES.md says that no two people have the same name, and that invisible characters make no difference.
   - What it did: it saved the name, and Review showed both drivers' trips as Ann's. Only a clerk or an admin can do this, and the CSVs still have each address.
2. **Searching for a reading misses the trip that ends at it.**
   - Input: trips from 1,200 to 1,300 and from 1,300 to 1,400 are waiting. Under Review, search for "1,300", and then for "1,400".
   - Right answer: both trips, and then the second, since the Readings column shows those numbers.
   - What it did: it listed only the second trip, and then none. My trips misses end readings too.

### For the owner to decide
I saw each of these. NOTES.md allows them or doesn't say, but they could hurt someone.
1. **A mistyped reading can't be mended once its month closes.** Ann logged 1,500 to 15,600 for 1,560, as private, and the clerk accepted it and closed the month. She was charged £2,115, and the car's next real trip, from 1,560, was refused as being in a closed month. The driver's form warns of a long trip, but the closing dialog only gives the miles that it locks.
2. **One driver's wrong date can move another's miles to a different month's rate, or leave them uncharged.** Bo drove 500 private miles on 20 October. Ann dated the next trip 21 September, which put both on September's sheet. Statements began in October, so Bo was never charged. The closing dialog says that some trips are dated in another month, but not that this changes a charge.
3. **A clerk can refund themselves.** Cat switched 500 of her own charged miles to business, approved that and issued the statement, which gave her £75. Nobody else had to see it.
4. **The first statement can be for a month before any car's log.** The menu doesn't offer one, but a direct call issued October 2016. October 2026 then has to wait for 119 more statements, and none can be undone.
5. **Two cars can have the same name, and most screens leave out the plate.** With two Golfs, Review listed "Golf, October 2026" twice, and Statements said just "Golf hasn't closed October 2026".
6. **A second press of Split can undo a change of use.** With the form open on a business trip, Ann corrected it to private elsewhere. Her first press was refused with "Please check it", but the form doesn't show the trip's use, and both choices still said Business. The second press saved both parts as business.
7. **A very full month can't close.** With 6,000 accepted trips that had 200-character notes, closing was refused with "the request is too large". With 5,000 it closed, though that sheet took 10 seconds to draw. No limit stops a month from growing that far, but no real car is likely to.
8. **A returned trip's link can lead nowhere.** If the log's start is moved past its date, its link leads to a month that's refused with "This car has no sheet for that month."
