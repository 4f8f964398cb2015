# Reviews

## 2027-01-08, at 9110326
Unless it says otherwise, each case uses example/rules.csv and `--on 2027-01-07`, and its periods are confirmed.

### What was tried
- A separate model, on 300 random offices of 15 members, with windows, requirements and kinds that change near the report's date. `members`, `contacts` and `plans` agreed with it in every cell, and `plan` in every month, step and `pay_by`.
- The last day of a deadline and the day after, birthdays on the 1st, and both ends of the calendar.
- Byte-order marks, odd line ends, UTF-16, stray and open quotes, ditto marks, control characters, and ids that look like formulas, dates or options.
- Files that are empty, cut short, doubled, linked or slowly piped, and the program's output as its input.
- 100,000 varied members with a million periods: `report` took 1.7 s, and `plans` 3.7 s. A million bad rows were refused in under a second. Nothing panicked.

### Bugs
**1. There's no warning for a recorded month ahead that has no rule, even when a plan bills for it as a result.**
- Input: end the table's `self_paid` row at 2027-03, with the fiscal year. Member 1, born 1964-11-03, has `employment` from 1985-04 to 1994-03, and has prepaid a year: `self_paid` from 2027-01 to 2027-12. Run `plan 1`.
- Right answer: a warning of the missing rule. README.md says "If a recorded month has no rule, `report` warns of that, and so do `contacts`, `plan` and `plans`", and NOTES.md agrees. Neither leaves out months ahead.
- What it did: it asked for nine `voluntary` payments, 2027-04 to 2027-12, each with `self_paid` beside it, and exited with 0. No command warns, and `no_rule` is 0. So nothing tells the clerk that the table is why this member is billed twice. With the row left open, all 12 months are `prepaid`.

**2. A blank line with a space on it makes the whole file bad.** This is minor, since the line is named.
- Input: add a line with one space to the end of example/members.csv, and run `contacts`. A full-width space or a lone `,` does the same.
- Right answer: the usual list. NOTES.md says "A row of blank cells is skipped", as an empty line and `,,` are.
- What it did: it exited with 1, saying "line 9: a row has a different number of cells than the header".

### For the owner to decide
Each of these was seen, and could hurt a member. They follow a written rule, or have none to break.

1. **An unverified period can hide a last chance, when the requirement is about to fall.** On 2017-01-07, a member born 1950-06-10 with `self_paid` from 1980-01 to 1986-07 has a `last_chance` of 2017-01-31. Add unverified `employment` from 1990-01 to 2009-12, and they're held to 300 months in place of 120, with nothing to pay and no `last_chance`. If that record is rejected in February, they're `out_of_reach`. Should rule 4 in NOTES.md ("never hides a deadline") outrank the rule on which requirement is chosen?
2. **A slip in a period's `to` can qualify someone.** A member born 1968-03-10 has `self_paid` from 1988-03 to 1995-08, which is 90 months. Typed as 2095-08, it makes them `qualified` with 466, and no warning. So does a file that's cut off just before a last `to` cell. A placeholder such as 2099-12 or 9999-03 on a job makes its months ahead `prepaid`, so the plan may ask for nothing. Should a far-off `to` be warned of?
3. **Periods can go missing without a word.** With only the first 11 lines of example/periods.csv, 1005 and 1006 leave the contact list. If `--periods` is given twice, only the last file is read. Both exit with 0. Should a repeated option be refused, and the report count the members who have no periods?
4. **Rows that stop for only some ages aren't warned of, and that includes `voluntary` rows.** End the row for ages 60 to 64 at 2027-03. A member born 1967-03-10 with no periods goes from `needs_voluntary` to `out_of_reach`. README.md tells the office to check only `compulsory` rows for this. The two slips that it names each took the deadlines from 1003 and 1004, as it says they would.
5. **Someone who's about to qualify by working can be `out_of_reach`.** Leave out the `voluntary` row for ages 65 to 69. A member born 1960-06-10, with `employment` from 2017-02 to 2028-03, has 119 months and no plan. On 2027-02-01 they're `qualified`.
6. **A plan can ask for payments that won't help, whichever way a check goes.** A member born 1965-06-10 has just one period, unverified `employment` from 2015-06 to 2025-05. Their plan verifies 114 of its months, and asks for six voluntary payments, the first by 2027-01-31. But confirming the period makes them `qualified`, and rejecting it leaves them `out_of_reach`.
7. **A gap whose record is being checked can still be billed**, which is the open question in NOTES.md. A member born 1965-06-10 has `self_paid` from 1990-01 to 1991-04, and unverified `self_paid` from 2024-12 to 2025-05. They get three `back_pay` rows beside `self_paid?`.
8. **`claim_from` can come before `pay_by`.** With `required` from age 60, a member born 1967-03-10 with `self_paid` from 1988-03 to 1997-12 is told to pay by 2029-02-28, and that they can claim from 2027-03. If they wait to pay, they can't.
9. **A last voluntary month is no deadline in `report` or `contacts`.** A member born 1957-06-10, with `self_paid` from 1990-01 to 1999-07, loses their pension unless they pay this month. They rank below a member with 130 months to spare. Only `plans` puts them first.

### What's called proved
- The order of a plan's steps isn't proved, since the claims take it from the same declaration as the code. In a scratch copy with `compulsory` and `voluntary` swapped there, plan.stet's claims were still proved, and only the tests failed.
- That unverified periods change "no deadline" is proved for gaps' deadlines, and is false of `pay_by` and `last_chance` (1 above).
- The rules on `out_of_reach`, prepaid months, `claim_from` and compulsory months that break off are narrower than they sounded (5, bug 1, 8 and 4).

## 2027-01-08, a second review, at 7581874
The code is as it was for the first review, so its bugs and cases still stand. The same defaults apply here.

### What was tried
- `months` and `report`, which the first review's model left out, on 300 random offices of six members. `months --csv` agreed with a separate model in every cell, and `report` agreed with `members` and `contacts`.
- Carrying out those members' 552 plans, by recording the payments and confirming the periods. Each member was `qualified` in `claim_from`, none was billed again, and none who waited was `out_of_reach` on their `last_chance`.
- 26 odd ids and names through `--csv`, and half-width kana, variant kanji and combining marks in the aligned tables.
- 2.7 million one-month periods, a million periods for one member, 16,000 columns, and a million rows with open quotes or ditto marks. None took over 6 s.
- A closed or size-limited output, a full standard error, a folder as a file, and an id that isn't UTF-8. Each gave the right exit code, and nothing panicked.

### Bugs
Both are minor. No wrong count, outlook or date was found.

**1. `--csv` leaves some ids for a spreadsheet to change.**
- Input: members with the ids `007`, `MAR12` and `００７`, in full-width digits. Run `members --csv`.
- Right answer: `'MAR12`. README.md promises "a `'` before any cell that it would run or change", and `stet doc csv.Writer.for_people` says that a spreadsheet reads MAR12 as a date. Japanese Excel is likely to turn `００７` into 7 as well, which is another member's id. There was no spreadsheet here to open the file in.
- What it did: it marked `007`, and wrote the other two bare. So it did with `SEP1`, `Jan-20` and `１－２`.

**2. A row of blank cells above the header makes the whole file bad.**
- Input: put the line `,,` at the top of example/members.csv, as a spreadsheet saves an empty first row. Run `contacts`.
- Right answer: the usual list. NOTES.md says "A row of blank cells is skipped". The same row is skipped below the header, and so is an empty line above it.
- What it did: it exited with 1, saying "line 1: the header lacks member, name, born", though the header has all three.

### For the owner to decide
Each was seen, and exits with 0 and no warning. For 1 and 2, the requirement rises: replace the second `required` row with two from age 60, of 120 months from 2017-08 to 2027-03, and 300 from 2027-04.

1. **The contact list can give a deadline that's 17 months too late.** A member born 1967-01-10, with `self_paid` from 2016-12 to 2026-06, has a `deadline` of 2028-08-31, and is ranked by it. But they must pay by 2027-03-31, which only `plan` and `plans` say, and on 2027-04-01 they're `out_of_reach`. Should `deadline` stop at the requirement's end, as `pay_by` does?
2. **Nothing says by when a member must claim.** A member born 1960-06-10, with `self_paid` from 1990-01 to 1999-12, is `qualified`, so they're on no list and have no plan. If they haven't claimed by 2027-04-01, they're `out_of_reach`.
3. **Nor does anything say that a `qualified` member can't claim yet.** Move the example's fall from 300 to 120 to 2037-08. The member in 2 is 66 and `qualified`, with nothing to show that they must wait ten years. Likewise, 2017-08 typed as 2071-08 changes no outlook in the example, and moves every `claim_from` in `plans` to 2071-08.
4. **`last_chance` can rest on gaps that the plan passes over.** A member born 1966-06-10 has `self_paid` from 1990-01 to 1990-07, and unverified `self_paid` from 2024-12 to 2026-05. Their plan is all 113 voluntary months that are left, and their `last_chance` is 2027-10-31. But each month that they wait puts a gap that's being checked back on the bill, from 2027-02-01 on. README.md allows this, but the clerk can't see it in `plan` or `plans`.
5. **Someone who has prepaid all that they lack can head the contact list.** A member born 1967-03-10 has `self_paid` from 1988-03 to 1997-02, and from 2027-01 to 2027-12. They're `needs_back_payment`, with a deadline this month, while `plans` says that they have nothing to pay.
6. **A plan can bill for months that the table will never count.** Make `self_paid` count toward only `amount` from 60 to 69. A member born 1960-06-10, with `self_paid` from 1990-01 to 1999-09, is told to pay for three months and claim in 2027-04. With those paid and recorded, on 2027-04-01 they're told to pay for three more. NOTES.md says that paying makes a month count. Should a table that disagrees be warned of?
7. **A birth date that's far too early drops a member.** With no periods, someone born 1968-03-10 has a deadline this month. Typed as 1868-03-10, or with the placeholder 1900-01-01, they're `out_of_reach`.
8. **A `max_age` of 999 is taken at its word.** An office might type it, since an empty one is refused. In the second `voluntary` row, it turns 1007 from `out_of_reach` to `needs_voluntary`, with a `last_chance` in 2951. `plans` then takes 79 s for 100,000 members, in place of 5 s.
9. **A periods file with a mainframe's line ends (U+0085) can be read as empty.** Add a last column `note` to example/periods.csv, and end its lines that way. It's all taken as the header, so everyone has 0 months, and 1005 and 1006 leave the contact list. As with the first review's case 3, counting the members who have no periods would show it.
