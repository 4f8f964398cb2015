# Notes

## Open questions
None.

## What must always hold
1. **Each month counts at most once,** whatever records overlap it, and is judged by the rule in force for that month.
2. **No deadline is hidden.** A gap is shown as repairable exactly while it can still be paid, whatever unverified periods cover it. Everyone who is heading to fall short and can still avoid it is on the contact list, once, with the nearest deadline first. The list never puts a later date or a blank in place of their `last_chance` or a gap's deadline.
3. **Unverified periods are kept apart.** They never change a confirmed total. For anyone who can qualify without them, they never change `required`, the outlook or `last_chance`. Only a `needs_verification` member's plan relies on one.
4. **A report rests on all of its input.** No file that was given is silently left out or only partly understood, and each line after the header that isn't blank is read as one row of its own. No report is made from a table whose compulsory months break off, for someone who isn't born yet, or from a period whose end is more than 120 months ahead.
5. **A plan works.** A member who carries it out has enough months to claim in `claim_from`. It holds exactly `lacking` different months, none already confirmed, and asks for no payment whose date has passed or whose month is prepaid. With its `verify` and `prepaid` months, starting to pay on `last_chance` can still reach `required`, and starting a day later can't.

## Other rules

### Months and deadlines
- A month earns nothing until it's over, even if it's prepaid or inside a job that goes on. The report's own month is a month ahead, and months ahead exist only where the table has a `compulsory` or `voluntary` row for the member's age.
- An age is reached on the day before the birthday, and a month is judged by the age at its end. No rule covers a month that ended before the member was born, and no month before the earliest `compulsory` row is a gap.
- Where records overlap, eligibility and the share of the amount may come from different ones.
- The amount is in months, rounded down to two places when shown. It isn't capped at a full pension, or turned into yen.
- A deadline is a month's last day, and payment on that day is in time. Weekends and holidays don't move it.
- Topping up an exempt month (追納) isn't a repair, so its deadline isn't shown.
- A month ahead is under `no_rule` only if it can be paid for, and the record is a period with an end, confirmed or not. A plan may then ask for that month, even if it has been paid. `months` marks each month under `no_rule`.

### Requirements and outlooks
- A member can claim in any month, from the report's on, in which a `required` row covers their age. If there's none, the run stops with 1, except for `months`, which needs none.
- If the table changes the requirement, `required` is the first that the member can still reach without any unverified period. Failing that, it's the first that confirming would let them reach, or else just the first.
- The outlook, `spare` and the plan leave out months that won't be over while the member can still claim with their `required`.
- Paying for a compulsory or voluntary month is taken to make it count toward eligibility.

### Plans
- Each step but `back_pay` takes its earliest month first. Gaps go in the order of their own deadlines, even where several have the same `pay_by`.
- A month is `prepaid` only under a rule that counts it toward eligibility. A month ahead is taken as usual inside an unverified period.
- A `pay_by` is the deadline under the month's own rule, or a voluntary month's last day. It's never after the last month in which the member can claim with `required`, but it may be after `claim_from`.
- Whether a gap is being checked goes by the rule for that month and age, so a record that would count toward only `amount` or `neither`, or has no rule, makes no difference. A plan that needs such gaps takes as few as it can, with the nearest deadline first.
- Passing over a gap may move `pay_by` and `claim_from`, and changes no outlook or total. So a `needs_back_payment` member's plan may have voluntary months in place of gaps. A `needs_verification` member's plan keeps no gap in reserve.
- `last_chance` allows for any month that the last three steps could take, including gaps that the plan passes over. Any number of months can be paid on one day, so it's always some month's `pay_by`.
- In `plans`, `pay_by` and `last_chance` are empty if there's nothing to pay, and those rows come last. Ties go to the larger `to_pay`, and then to the id.
- For a member with no plan, `plan` prints the header alone, names their outlook on standard error and exits with 0. It judges only its own member, so nobody else's missing rule makes it warn or fail.
- In `plan` and `months`, consecutive months that read the same share a row.

### Input
- Giving `--on`, `--rules`, `--members` or `--periods` twice is a wrong command line, even with the same value.
- A period is refused if it begins before its member's month of birth, or names a member or a kind that isn't listed. So is a rule with a value in a column that it doesn't use, and a header that repeats a column that's read.
- The 120-month limit holds for periods of either status, and not for rules. The calendar ends with 9999-12, so a `to` of that month is the same as no end.
- A row or header is bad if any cell, read or not, has an LF or a CR in it, even at its edge or in a row of blank cells. That catches a lone `"` used as a ditto mark. Quoted commas, doubled quotes and CRLF line ends are accepted.
- A bad row is named once, by the line that it starts on, and later rows aren't compared with it. If a file has a bad header or isn't UTF-8, that alone is reported.
- Rules may come in any order. A break in the `compulsory` rows is reported only if no row is bad. That message names the first month that's left out, and so does the `voluntary` warning.
- Ids are compared as text, so 07 and 7 are different members.
