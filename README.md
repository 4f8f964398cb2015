# Pension Qualifying Months

A command for a Japanese pension office. It classifies every month of each member's history under the office's own rule table, totals the members by outlook, and lists those who could still avoid falling short of a pension, with the nearest deadline first. It also says which months each member must pay for, and their last chance to start.

## Running it

    stet build
    tmp/main report --on 2027-01-07 \
      --rules example/rules.csv --members example/members.csv --periods example/periods.csv

```
Outlook on 2027-01-07
outlook             members  meaning
qualified                 1  has enough confirmed months
on_track                  1  will have, by paying the compulsory months ahead
needs_back_payment        2  must also pay for gaps
needs_voluntary           1  must also contribute voluntarily
needs_verification        1  must also have unverified periods confirmed
out_of_reach              1  falls short even with all of those
total                     7

Members with unverified months, which aren't counted as confirmed: 2

Contact list
rank  deadline    member  name       outlook             required  confirmed  repairable  spare  unverified
   1  2027-01-31  1004    田中 美咲  needs_back_payment       120         90          25    129          12
   2  2027-05-31  1003    高橋 健    needs_back_payment       120         78          21    128           0
   3  2030-11-30  1005    伊藤 誠    needs_voluntary          120         72           0     46           0
   4              1006    渡辺 和子  needs_verification       120         60           0    -40          60
```

| Command | Prints |
|-|-|
| `report` | the totals by outlook, and the contact list |
| `contacts` | the contact list |
| `members` | every member's totals |
| `months MEMBER` | how each month of one member counts, with a `?` after an unverified record |
| `plan MEMBER` | the months that would take one member to `required`, and when to pay for each |
| `plans` | a summary of every member's plan, with the nearest last chance first |

Each needs the three files. `--on` is the date of the report, which is otherwise today in Japan. Giving one of those four options twice is a wrong command line, even with the same value. After any command but `report`, `--csv` writes the table for a spreadsheet, with a `'` before any cell that it would run or change.

The contact list has the three `needs_` outlooks. Its `deadline` is the earlier of the nearest gap's deadline and the member's `last_chance` in [`plans`](#plans), and is empty only if they have neither. After the first of those a gap can't be paid, and after the second it's too late to start paying toward `required`. `members` and `months` show only the gaps' own deadlines, so they may give a later date than the list, or none. Members with no deadline come last, and among equals, those with the fewest months to spare come first.

If a recorded month has no rule, `report` warns of that, and so do `contacts`, `plan` and `plans`, on standard error.

| Column | Means |
|-|-|
| `required` | the months needed. If the table changes that, it's the first number that the member can still reach without any unverified period. Failing that, it's the first that confirming would let them reach, or else just the first |
| `confirmed`, `amount` | months toward eligibility, and toward the amount, from confirmed periods alone |
| `unverified`, `unverified_amount` | what confirming the unverified periods would add. Some of those months may be `repairable` too |
| `repairable`, `lapsed` | gaps that can still be paid, and gaps that can't |
| `deadline` | the last day to pay the repairable gap that lapses first. On the contact list, it's `last_chance` if that's earlier or there's no such gap |
| `compulsory_ahead`, `voluntary_ahead` | months from this one on that can be paid for |
| `spare` | `confirmed`, `repairable` and the months ahead that come in time, less `required` |
| `no_rule` | months with a record that no rule covers, which earned nothing. A month ahead is among them if it has a `compulsory` or `voluntary` row, and the record is a period with an end, confirmed or not. A plan may then ask for that month, even if it has been paid. `months` marks each one |

It exits with 1 for bad data, naming each bad row of the first bad file, with 2 for a wrong command line, member or path, and with 3 if it can't write its output. `members` takes about 2 seconds and 200 MB for 100,000 members with a million periods under the example table, and about 15 seconds under one of 440 rows. `report`, `contacts` and `plans` take about twice as long.

## Plans
Everyone has a plan but the `qualified` and the `out_of_reach`. `lacking` is `required` less `confirmed`, and the plan takes that many months, from those that will be over while the member can still claim with `required`. It uses up each step before the next, and within a step takes the earliest month first, except for gaps.

| `step` | Takes | `pay_by` |
|-|-|-|
| `verify` | only for `needs_verification`, months that confirming would add to `confirmed`, and that aren't repairable | |
| `prepaid` | compulsory or voluntary months ahead that a confirmed period with an end covers, under a rule that counts toward eligibility | |
| `compulsory` | the other compulsory months ahead | the deadline under the month's own rule |
| `back_pay` | repairable gaps, with the nearest deadline first, passing over those whose record is being checked | the same |
| `voluntary` | the other voluntary months ahead | the month's last day |

A `pay_by` is never after the last day of the last month in which the member can claim with `required`. A period with no end isn't relied on, and prepaid months aren't `confirmed` until they're over.

A gap's record is being checked if confirming an unverified period would make that month count toward eligibility. A plan passes over such a gap, which then has no row in `plan`, and takes the other gaps and then voluntary months instead.
- It's decided month by month, under the rule for that month and age. A gap is taken as usual if its unverified records count toward only `amount` or `neither`, or have no rule. So is a month ahead, even inside an unverified period.
- The outlook stays, so a `needs_back_payment` member's plan may have voluntary months in place of gaps. A gap that's passed over still lapses on its deadline, and `report`, `contacts`, `members` and `months` count it as repairable.
- If all the other months together are too few, the plan makes up the rest from these gaps, with the nearest deadline first. So when one does show as `back_pay`, the member can't reach `required` without paying for such a gap or having more confirmed.

**Run the plan again whenever a period is confirmed or rejected.** A `needs_verification` member's plan uses up `verify` first, and keeps no gap in reserve.

With the options above, `plan 1004` lists that member's months in calendar order:

```
from     to       months  step        pay_by      records
2024-12  2024-12       1  back_pay    2027-01-31
2025-01  2025-01       1  back_pay    2027-02-28
...
2028-02  2028-02       1  compulsory  2030-03-31
```

`records` is as in `months`, and consecutive months that read the same share a row, as in `plan 1006`:

```
from     to       months  step    pay_by  records
1985-01  1989-12      60  verify          employment?
```

For a member with no plan, it prints the header alone, names their outlook on standard error and exits with 0. It judges only its own member, so nobody else's missing rule makes it warn or fail.

`plans` has a row for each member with a plan, even if they're on track:

```
rank  last_chance  member  name       outlook             lacking  verify  prepaid  to_pay  pay_by      claim_from
   1  2030-11-30   1005    伊藤 誠    needs_voluntary          48       0        0      48  2027-01-31  2031-01
   2  2035-09-30   1004    田中 美咲  needs_back_payment       30       0        0      30  2027-01-31  2033-03
   3  2035-12-31   1003    高橋 健    needs_back_payment       42       0        0      42  2027-05-31  2034-06
   4  2062-01-31   1002    鈴木 一郎  on_track                 43       0        0      43  2029-02-28  2060-08
   5               1006    渡辺 和子  needs_verification       60      60        0       0              2027-01
```

| Column | Means |
|-|-|
| `verify`, `prepaid`, `to_pay` | the plan's months in the first step, the second, and the other three |
| `pay_by` | the plan's earliest |
| `last_chance` | the last day on which the member could start paying and still make `to_pay` payments, each by its `pay_by`. Those may be any months that the last three steps could take, in the plan or not, including gaps that it passes over |
| `claim_from` | the first month, from the report's on, in which the plan's months are all over and the member can claim with `required` |

`plans` sums up the same plan that `plan` shows, so passing over a gap may move `pay_by` and `claim_from`. `pay_by` and `last_chance` are empty if there's nothing to pay. The nearest `last_chance` comes first, and empty ones last. Ties go to the larger `to_pay`, and then to the id.

## The files
All are UTF-8 CSV with a header, as in [example/](example/). Other columns are ignored. `from` and `to` are months such as 2027-01, both included, and an empty `to` has no end.

A row or header with a line break inside any cell, read or not, is bad, and is named by the line that it starts on. That catches a lone `"` used as a ditto mark. Quoted commas, doubled quotes and CRLF line ends are accepted.

- **Members:** `member,name,born`. A member born after the report's date is a bad row. Birth on that very date is accepted.
- **Periods:** `member,kind,from,to,status`. The status is `confirmed` or `unverified`. Periods may overlap. A period whose `to` is more than 120 months after the report's month is a bad row, whatever its status. Leave `to` empty for no end, or write 9999-12. A nearer slip, such as 2035-08 for 2025-08, isn't noticed.
- **Rules:** `rule,from,to,min_age,max_age,counts_toward,share,months`. A row holds for those months and ages, and an empty age is no limit. Two rows on one subject can't share a month and an age. A rule's `to` may be any number of months ahead. The example is an illustration, so supply the office's own.

| `rule` | Says | Also fill in |
|-|-|-|
| `required` | how many months qualify someone who claims at those ages | `months` |
| `compulsory` | an unpaid month is a gap, and can be paid until the end of the month that is `months` later | `max_age`, `months` |
| `voluntary` | a month can be paid for, but not once it's over. It's one subject with `compulsory` | `max_age` |
| any other name | what a month in that kind of period earns | `counts_toward`: `both`, `eligibility`, `amount` or `neither`. For `both` and `amount`, a `share`: 1, or a fraction such as 5/8 with a denominator up to 16 |

Ignoring ages, the `compulsory` rows together must cover every month from their earliest `from` on, with no end. They may come in any order. Otherwise the table is refused, and the first month that's left out is named. A table with no `compulsory` row is refused too. If it has bad rows, those alone are reported. Months before the earliest `compulsory` row are never gaps.

**Check two things in your table yourself.** The law could do either, so both are accepted without a warning, and a slip in either takes away members' deadlines:
- `compulsory` rows that stop for only some ages, such as a row for 40 to 59 that ends while 20 to 39 goes on.
- `compulsory` rows that begin after the report's month, such as 1961-04 typed as 2061-04.

A voluntary scheme may really end. If some month from the report's on has no `voluntary` row at any age, a warning names the first such month. `report` has it above the contact list, and `contacts`, `members`, `plan` and `plans` write it on standard error. The warning itself changes no figure, nor the exit code.

[NOTES.md](NOTES.md) has the open questions and the finer rules.

## What's proved, and what's tested
Proved, for any rules and periods once they've been read:
- A month that is over counts at most once toward eligibility, and its share of the amount is the largest that one confirmed period gives it, under the rule for that month and age. The age is the number of birthdays that have come by the day after the month ends, and no month before birth is a gap.
- A gap is repairable exactly while the window of its own month's rule is open, and has lapsed after that. The deadline in `members` is the nearest of their repairable gaps', and is never in a month that's over.
- `confirmed`, `amount`, `repairable`, `lapsed`, `no_rule` and the months ahead each add up just the months that were judged so, and `spare` counts no month twice.
- Adding unverified periods, or repeating or reordering periods, changes no confirmed total, no count of gaps or of months ahead, and no gap's deadline. For anyone who can qualify without their unverified periods, it doesn't change `required`, the outlook or `last_chance` either. It may still change which months their plan takes, and so its `pay_by` and `claim_from`.
- `unverified` and `unverified_amount` are exactly what confirming every period would add.
- A member's requirement is the first, from the report's month on, that they can still meet without any unverified period. If there's none, it's the first that confirming would let them meet, or else just the first. They have none only if no requirement will ever cover their age.
- A member has the first outlook, from `qualified` down to `needs_verification`, that gives them enough months while that requirement is in force. Anyone who `needs_back_payment` has a gap that can still be paid.
- Nobody is `out_of_reach` who could claim in any month to come, by paying all that can be paid and having every past period confirmed. A month ahead counts here only if it has a `compulsory` or `voluntary` row, even if the member will be working then. In the same way, nobody `needs_verification` who could claim by paying alone.
- The totals by outlook count each member once, under their own outlook, and add up to the total below them.
- The contact list holds each member with a `needs_` outlook once, and nobody else. Its deadline is the earlier of their nearest gap's and their `last_chance`, and is missing only if both are. It's in order of deadline, then of months to spare, then of id.
- The check behind the `voluntary` warning finds the first month, from the report's on, that has no such row at any age, whenever there is one.
- Everyone but the `qualified` and the `out_of_reach` has a plan, of exactly `lacking` different months, none of them confirmed already. `claim_from` is the first month, from the report's on, in which they're all over and that `required` is in force. To claim then, the member must have paid for them, even if a `pay_by` is later.
- Each month of a plan has the step and the `pay_by` that [Plans](#plans) gives it. Apart from gaps that are passed over, a plan uses up one step before another, and takes each step's months in the right order. Which step comes before which is only tested.
- No `pay_by` is in a month that's over, and only a `needs_verification` member has months to verify. Nobody is asked to pay for a prepaid month, so long as the table has a rule that counts it toward eligibility. If a plan asks for a month in a period with an end that no rule covers, the member's `no_rule` is above 0.
- A plan asks for a gap whose record is being checked only when such gaps are all that it has left to take. Nothing is passed over for a member with no unverified period.
- With the plan's `verify` and `prepaid` months, someone who starts paying in the month of `last_chance` can reach `required`, though perhaps with other months than the plan's. Someone who starts in a later month can't.
- Each member with a plan has one summary for `plans`, whose `verify`, `prepaid` and `to_pay` add up to `lacking`. The summaries are in order of `last_chance`, then of `to_pay`, then of id.

It's also proved that no report or table is printed until all three files have been read, nor if a row in one was found to be bad. No month is judged under a table whose compulsory months break off for all ages at once, or that has none, and that check refuses no other table. No accepted member was born after the date that their file is checked against, and no month is judged for one born after the report's month, or with a period whose end is more than 120 months after it.

The proofs don't rule out a panic, and these are only tested:
- Turning the files' text into rules, members and periods, which includes finding and naming the bad rows, and reading each line as a row of its own.
- Which month is named when a table is refused.
- Today's date in Japan, and the last day of a deadline's month.
- That a summary in `plans` has its plan's own counts and `claim_from`, and the earliest `pay_by`, and which months share a row in `plan`.
- That a repeated option is refused.
- That each command passes on the right date and members, and prints the right cells, warnings and exit code.

To test what's printed, all six commands are run on made-up offices and compared with an independent model. Their tables have windows and requirements that change, and kinds that count in each of the four ways. What `months` prints is also added up, and compared with what `members` prints. Other offices have a break in their compulsory months, an unborn member or a period that ends too far ahead, and every command has to refuse those. The made-up lives last a few years, so full-length histories are compared with the model separately, under the example table.
