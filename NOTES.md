# Notes

## Open questions
SPEC.md is a brief, so these were decided without the office.

1. **Who is "falling short"?** Someone who won't reach the months required for eligibility just by paying the compulsory months ahead. A member who is on track or has qualified is left off the contact list even with a gap, though the table of all members shows their deadline. Should they be contacted too?
2. **Is a month with only an unverified record a gap?** Yes, until the record is confirmed, so that waiting for a check can't hide a deadline. The member may turn out to owe nothing for it.
3. **Is topping up an exempt month (追納) a repair?** No. That month already counts toward eligibility, so its ten-year deadline isn't shown.
4. **What about a recorded month that no rule covers?** That record earns nothing for the month, and the run goes on and says so. Should it stop instead?

## What must always hold
1. A calendar month counts at most once, whatever records overlap it.
2. Each month is judged by the rule in force for that month.
3. A gap past its payment deadline is never shown as repairable, and one that can still be paid always is.
4. An unverified period never changes a confirmed total, and never hides a deadline.
5. Everyone who is heading to fall short and can still avoid it is on the contact list, once, with the nearest deadline first.
6. No report is made from input that was only partly understood.
