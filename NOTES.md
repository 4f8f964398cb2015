# Notes

## Open questions
None.

## What must always hold
1. A calendar month counts at most once, whatever records overlap it.
2. Each month is judged by the rule in force for that month.
3. A gap past its payment deadline is never shown as repairable, and one that can still be paid always is.
4. An unverified period never changes a confirmed total, and never hides a deadline.
5. Everyone who is heading to fall short and can still avoid it is on the contact list, once, with the nearest deadline first.
6. No report is made from input that was only partly understood.
7. No report is made from a table whose compulsory months break off, for someone who isn't born yet, or from a period whose end is more than 120 months ahead.
8. In an accepted file, each line after the header that isn't blank is read as one row of its own.
9. A member who carries out their plan has enough months to claim in `claim_from`. The plan holds exactly `lacking` different months, none already confirmed, and no payment whose date has passed.
10. With the plan's `verify` and `prepaid` months, starting to pay on `last_chance` can still reach `required`, and starting a day later can't.
11. Only a `needs_verification` member's plan relies on an unverified period, and nobody is asked to pay for a prepaid month.
12. The contact list never hides a member's `last_chance` or gap deadline behind a later date or a blank.
13. For anyone who can qualify without their unverified periods, those periods never change `required`, the outlook or `last_chance`.
14. No report silently leaves out a file that was given.

## Other rules
- A month earns nothing until it's over. The report's own month is a month ahead, even if it's prepaid or inside a period with no end. So prepaid months, and those of a job that goes on, count only once they're over.
- A deadline is a month's last day, and payment on that day is in time. Weekends and holidays don't move it.
- An age is reached on the day before the birthday, and a month is judged by the age at its end. No rule covers a month that ended before the member was born.
- Where records overlap, eligibility and the share of the amount may come from different ones.
- Months ahead exist only where the table has a `compulsory` or `voluntary` row for the member's age.
- Compulsory rows that stop for only some ages, or that begin after the report's month, are accepted without a warning, since the law could do either.
- The calendar ends with 9999-12, so a `to` of that month is the same as no end, and such a period is never `prepaid`.
- A member can claim in any month, from the report's on, in which a `required` row covers their age. If there's none, the run stops with 1, except for `months`, which needs none.
- A member's outlook and `spare` leave out months that won't be over while they can still claim with their `required`.
- Qualified and on-track members stay off the contact list, even with a repairable gap or no months yet.
- A month with only an unverified record stays a gap until the record is confirmed.
- A plan takes gaps in the order of their own deadlines, even where the end of a requirement gives several the same `pay_by`.
- A plan that can't otherwise reach `required` takes gaps being checked last, as few as it needs. That goes for a `needs_verification` member too, since `verify` takes no repairable month.
- Any number of months can be paid on one day, so `last_chance` is always some month's `pay_by`.
- `claim_from` supposes that the payments have been made by then, though a `pay_by` may be later.
- Topping up an exempt month (追納) isn't a repair, so its deadline isn't shown.
- A recorded month that no rule covers earns nothing from that record. The run goes on, and warns.
- Paying for a compulsory or voluntary month makes it count toward eligibility, even at an age when no kind of period counts.
- The amount is in months, rounded down to two places when shown. It isn't capped at a full pension, or turned into yen.
- A period is refused if it begins before its member's month of birth, or names a member or a kind that isn't listed. So is a rule with a value in a column that it doesn't use.
- A line break in a cell is an LF or a CR, even at the cell's edge. A row of blank cells is skipped, unless it has one.
- A header is refused if it repeats a column that's read.
- A bad row is named once, by the line that it starts on, and later rows aren't compared with it. If a file has a bad header or isn't UTF-8, that alone is reported.
- Ids are compared as text, so 07 and 7 are different members. The id settles the last ties on the contact list, and in `plans`.
