# Notes

## Open questions
None.

## What must always hold
1. **Each month counts at most once,** whatever records overlap it, and is judged by the rule in force for that month.
2. **No deadline is hidden.** A gap is shown as repairable exactly while it can still be paid, whatever unverified periods cover it. Everyone who is heading to fall short and can still avoid it is on the contact list, once, with the nearest deadline first. The list never puts a later date or a blank in place of their `last_chance` or a gap's deadline.
3. **Unverified periods are kept apart.** They never change a confirmed total. For anyone who can qualify without them, they never change `required`, the outlook or `last_chance`. Only a `needs_verification` member's plan relies on one.
4. **A report rests on all of its input.** No file that was given is silently left out or only partly understood, and each line after the header that isn't blank is read as one row of its own. No report is made from a table whose compulsory months break off, for someone who isn't born yet, or from a period whose end is more than 120 months ahead.
5. **A plan works.** A member who carries it out has enough months to claim in `claim_from`. It holds exactly `lacking` different months, none already confirmed, and asks for no payment whose date has passed or whose month is prepaid. With its `verify` and `prepaid` months, starting to pay on `last_chance` can still reach `required`, and starting a day later can't.

## Other rules

### Months and deadlines
- A month earns nothing until it's over, even if it's prepaid or inside a job that goes on. The report's own month is a month ahead, and months ahead exist only where the table has a `compulsory` or `voluntary` row for the member's age.
- An age is reached on the day before the birthday, and a month is judged by the age at its end. No rule covers a month that ended before the member was born.
- Where records overlap, eligibility and the share of the amount may come from different ones.
- The amount is in months, rounded down to two places when shown. It isn't capped at a full pension, or turned into yen.
- A deadline is a month's last day, and payment on that day is in time. Weekends and holidays don't move it.
- Topping up an exempt month (追納) isn't a repair, so its deadline isn't shown.

### Requirements and outlooks
- A member can claim in any month, from the report's on, in which a `required` row covers their age. If there's none, the run stops with 1, except for `months`, which needs none.
- A member's outlook and `spare` leave out months that won't be over while they can still claim with their `required`.
- Paying for a compulsory or voluntary month is taken to make it count toward eligibility, even at an age when no kind of period counts.

### Plans
- A plan takes gaps in the order of their own deadlines, even where the end of a requirement gives several the same `pay_by`.
- Any number of months can be paid on one day, so `last_chance` is always some month's `pay_by`.

### Input
- A period is refused if it begins before its member's month of birth, or names a member or a kind that isn't listed. So is a rule with a value in a column that it doesn't use, and a header that repeats a column that's read.
- The calendar ends with 9999-12, so a `to` of that month is the same as no end, and such a period is never `prepaid`.
- A line break in a cell is an LF or a CR, even at the cell's edge, and even in a row whose cells are all blank.
- A bad row is named once, and later rows aren't compared with it. If a file has a bad header or isn't UTF-8, that alone is reported.
- Ids are compared as text, so 07 and 7 are different members.
