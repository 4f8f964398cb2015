# Pension Qualifying Months

This command helps a Japanese pension office to contact people while they can still save their pension. A member needs a certain number of qualifying months to claim one. The command judges every month of each member's life under the office's own rule table, totals the members by outlook, and lists whom to contact, with the nearest deadline first.

A month can count toward *eligibility*, toward the *amount* of the pension, or both. A *gap* is a past month that the member had to pay for, and that no confirmed record counts toward eligibility. It's *repairable* until its deadline for paying, and after that it has *lapsed*. A record that the office is still checking is *unverified*. It closes no gap, and is kept apart from the confirmed totals.

## Running the report
From the project's folder, build the program and run it on the files in [example/](example/):

    stet build
    tmp/main report --on 2027-01-07 \
      --rules example/rules.csv --members example/members.csv --periods example/periods.csv

```
Outlook on 2027-01-07
outlook             members  meaning
qualified                 1  has enough confirmed months
on_track                  1  will have, by paying the compulsory months ahead
needs_back_payment        2  must also pay for gaps
needs_voluntary           1  must also contribute voluntarily
needs_verification        1  must also have unverified periods confirmed
out_of_reach              1  falls short even with all of those
total                     7

Members with unverified months, which aren't counted as confirmed: 2

Contact list
rank  deadline    member  name       outlook             required  confirmed  repairable  spare  unverified
   1  2027-01-31  1004    田中 美咲  needs_back_payment       120         90          25    129          12
   2  2027-05-31  1003    高橋 健    needs_back_payment       120         78          21    128           0
   3  2030-11-30  1005    伊藤 誠    needs_voluntary          120         72           0     46           0
   4              1006    渡辺 和子  needs_verification       120         60           0    -40          60
```

The contact list holds the members with a `needs_` outlook. The first of them needs 120 months and has 90. She has 25 gaps that she can still pay, and one of those lapses on 31 January.

A member's `deadline` here is the earlier of their nearest gap's deadline and their `last_chance`, which is the last day on which they can start paying and still qualify. Those with neither come last. Ties go to the member with the fewest months to `spare`, and then to the id.

`--on` is the date of the report. Without it, the report is for today in Japan.

## The three files
Each is UTF-8 CSV with a header, and other columns are ignored. `from` and `to` are months such as 2027-01, both included, and an empty `to` has no end.

**The members file** has the columns `member,name,born`. Nobody may be born after the report's date.

**The periods file** has `member,kind,from,to,status`, with a row for each stretch of employment, payment, exemption or other coverage. The status is `confirmed` or `unverified`. Periods may overlap. One that has an end may not end more than 120 months after the report's month.

**The rules file** has `rule,from,to,min_age,max_age,counts_toward,share,months`. A row holds for those months and ages, and an empty age is no limit. The program has no pension rules of its own, and the example is only an illustration, so supply the office's table.

| `rule` | Says | Also fill in |
|-|-|-|
| `required` | how many months qualify someone who claims at those ages | `months` |
| `compulsory` | an unpaid month is a gap, and can be paid until the end of the month that is `months` later | `max_age`, `months` |
| `voluntary` | a month can be paid for, but not once it's over | `max_age` |
| any other name | what a month in that kind of period earns | `counts_toward`: `both`, `eligibility`, `amount` or `neither`. For `both` and `amount`, a `share`: 1, or a fraction such as 5/8 with a denominator up to 16 |

Two rows of one name can't share a month and an age, and nor can a `compulsory` row and a `voluntary` one. The table must have `compulsory` rows, and ignoring ages, they must cover every month from their earliest on, with no end.

## The commands
| Command | Prints |
|-|-|
| `report` | the totals by outlook, and the contact list |
| `contacts` | the contact list |
| `members` | every member's totals |
| `months MEMBER` | how each month of one member counts, with a `?` after an unverified record |
| `plan MEMBER` | the months that would take one member to `required`, and when to pay for each |
| `plans` | a summary of every member's plan, with the nearest last chance first |

Each takes the same options as `report`. After any of the others, `--csv` writes the table for a spreadsheet, with a `'` before cells such as `007` and `=1+1` that it would change or run.

| Column | Means |
|-|-|
| `required` | the months that the member needs |
| `confirmed`, `amount` | months toward eligibility, and toward the amount, from confirmed periods alone |
| `unverified`, `unverified_amount` | what confirming the unverified periods would add. Some of those months may be `repairable` too |
| `repairable`, `lapsed` | gaps that can still be paid, and gaps that can't |
| `deadline` | in `members` and `months`, the last day to pay a gap. `members` gives the nearest |
| `compulsory_ahead`, `voluntary_ahead` | months from this one on that can be paid for |
| `spare` | how many more months than `required` the member would have, by paying all that they can in time |
| `no_rule` | months with a record that no rule covers. That record earns nothing |

The program warns when a recorded month has no rule, and when some month ahead has no `voluntary` row at any age. `report` prints both warnings above the contact list. `contacts`, `plan` and `plans` write both on standard error, `members` writes only the second, and `months` writes neither. A warning changes no figure, nor the exit code.

It exits with 1 for bad data, and names each bad row of the first bad file. It exits with 2 for a wrong command line, member or path, and with 3 if it can't write its output.

## Plans
Everyone has a plan but the `qualified` and the `out_of_reach`. It holds as many months as the member is `lacking`, which is `required` less `confirmed`, and uses up each of these steps before the next:

1. `verify` takes months that confirming a period would add, and that aren't repairable. Only a `needs_verification` member has these.
2. `prepaid` takes months ahead that a confirmed period with an end already covers.
3. `compulsory` takes the other compulsory months ahead.
4. `back_pay` takes repairable gaps, with the nearest deadline first.
5. `voluntary` takes the other voluntary months ahead.

A gap is *being checked* if confirming an unverified period would close it. A plan asks for such a gap only when it has nothing else left to take, though the gap still lapses on its deadline. **So run the plan again whenever a period is confirmed or rejected.**

`plan` lists the months in calendar order, and gives each payment a `pay_by` date. With the options above, `plans` prints this:

```
rank  last_chance  member  name       outlook             lacking  verify  prepaid  to_pay  pay_by      claim_from
   1  2030-11-30   1005    伊藤 誠    needs_voluntary          48       0        0      48  2027-01-31  2031-01
   2  2035-09-30   1004    田中 美咲  needs_back_payment       30       0        0      30  2027-01-31  2033-03
   3  2035-12-31   1003    高橋 健    needs_back_payment       42       0        0      42  2027-05-31  2034-06
   4  2062-01-31   1002    鈴木 一郎  on_track                 43       0        0      43  2029-02-28  2060-08
   5               1006    渡辺 和子  needs_verification       60      60        0       0              2027-01
```

`to_pay` counts the months of the last three steps, and `pay_by` is the plan's earliest. Someone who waits until `last_chance` may have to pay for other months than the plan's. `claim_from` is the first month in which the plan's months are all over and the member can claim, provided that they have paid by then.

## Limits
- A row of blank cells is skipped only below the header, and only with the header's number of cells. A line with one space is refused, and so is `,,` above the header.
- `--csv` doesn't mark every cell that a spreadsheet might change. `MAR12`, `Jan-20` and full-width digits get no `'`.
- These slips in the records are accepted without a warning: a periods file that's cut short or has no rows, a birth date that's far too early, and a wrong `to` within the limit, such as 2035-08 for 2025-08.
- So are these in the rules, which can take away members' deadlines or mislead their plans: a `max_age` of 999, `compulsory` or `voluntary` rows that stop for only some ages, `compulsory` rows that begin after the report's month, and a kind that doesn't count at an age when it can be paid.
- Nothing says from or by when a `qualified` member can claim. Only `plans` shows an `on_track` member's `last_chance`.
- The 120-month limit counts from `--on`, so a report dated far back may refuse today's periods.
- For 100,000 members with a million periods, `members` takes about 2 seconds and 230 MB under the example table, and longer under a larger one. `report`, `contacts` and `plans` take about twice as long.

[NOTES.md](NOTES.md) has the rules that must always hold, and the finer ones.

## What's proved, and what's only tested
The compiler proves the following, for any rules and periods once they've been read. The proofs don't rule out a panic.

**Months.** A month that is over counts at most once, under the rule for that month and the member's age then. Its share of the amount is the largest that one confirmed period gives it. A gap is repairable exactly until its own rule's deadline. Each total adds up just the months that were judged so, and the deadline in `members` is the nearest of the repairable gaps'.

**Unverified periods.** They change no confirmed total, no count of gaps and no gap's deadline, and neither does repeating or reordering periods. For anyone who can qualify without them, they don't change `required`, the outlook or `last_chance` either. `unverified` and `unverified_amount` are exactly what confirming every period would add.

**Outlooks.** A member's requirement is chosen as NOTES.md says, and their outlook is the first that gives them enough months while it's in force. Nobody is `out_of_reach` who could claim by paying all that can be paid and having every past period confirmed, and nobody `needs_verification` who could claim by paying alone. A month ahead counts here only if it can be paid for, even if the member will be working then.

**The lists.** The totals by outlook count each member once. The contact list holds each member with a `needs_` outlook once, and nobody else, with the deadline and in the order given above. `plans` has one summary for each member with a plan, in order of `last_chance`.

**Plans.** A plan holds exactly `lacking` different months, none of them confirmed already, and each with the right step and `pay_by`. No `pay_by` has passed, and `claim_from` is as described above. Nobody is asked to pay for a prepaid month, so long as a rule counts it toward eligibility. If a plan asks for such a month because no rule covers it, the member's `no_rule` is above 0. A gap that's being checked is taken only as a last resort. Someone who starts paying in the month of `last_chance` can reach `required`, and someone who starts later can't.

**Bad input.** No report or table is printed until all three files have been read, nor if a row was found to be bad. No month is judged under a table whose compulsory months break off, for a member who isn't born yet, or from a period that ends too far ahead.

These jobs are only tested:
- Turning the files' text into rules, members and periods, which includes finding and naming the bad rows.
- Refusing a wrong command line, and working out today's date in Japan and the last day of a month.
- Putting a plan's five steps in the right order, and summing a plan up in `plans`.
- Giving each command the right date and members, and printing the right cells, rows, warnings and exit code.

The tests run all six commands on made-up offices, and compare what they print with an independent model. Those lives last a few years, so full-length ones are compared with the model separately. To run the proofs and the tests, use `stet prove --thorough` and `stet test --thorough --scripts`.
