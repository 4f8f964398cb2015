// Chooses the months that would take one member to their requirement.

import ./calendar { Month }
import ./history
import ./records { Member, Period }
import ./requirement
import ./rules { Rules }
import ./standing { Standing }
import ./verdict { Verdict }

// A plan uses up each of these before the next.
pub type Step = verify | prepaid | compulsory | back_pay | voluntary

// A month that a plan could take. Only a payment has a `pay_by`, which lasts until the end of that
// month. A gap's own deadline may be later.
pub data Entry { month: Month, step: Step, pay_by: Int? = none, gap_deadline: Int? = none }

// The entries are in calendar order. Like a `pay_by`, `last_chance` lasts until the month's end.
pub data Plan { entries: List<Entry>, last_chance: Int?, claim_from: Month }

// Returns none for a member who needs no more months, or can't get enough.
pub fn of(member: Member, assessed: Standing, now: Month, office_rules: Rules) -> Plan? {
  if assessed.outlook is :qualified | :out_of_reach { return none }

  options = options_for(member, assessed, now, office_rules)
  entries = choose(options, assessed.required - assessed.totals.confirmed)
  all_over = max(entries[entries.size - 1].month + 1, now)
  claim_from = requirement.first_month(assessed.required, member.born, all_over, office_rules)
    else panic("a plan's months are over while the member can still claim")
  to_pay = entries.count(entry => entry.pay_by is not none)
  Plan { entries, last_chance: last_start(options, to_pay), claim_from }
}

// Returns every month that some step could take, in calendar order.
fn options_for(member: Member, assessed: Standing, now: Month, office_rules: Rules) -> List<Entry> {
  life = history.of(member, now, office_rules)
  last_claim = requirement.last_month(assessed.required, member.born, office_rules)
  may_verify = assessed.outlook is :needs_verification

  var options = List<Entry>()
  for at, judged in life.verdicts.first_items(max(last_claim - life.first, 0)) {
    if entry_for(member, life.first + at, judged, may_verify, last_claim) is some(entry) {
      options.push(entry)
    }
  }

  options
}

fn entry_for(
  member: Member,
  month: Month,
  judged: Verdict,
  may_verify: Bool,
  last_claim: Int,
) -> Entry? {
  match judged.payment {
    :compulsory_ahead(_) | :voluntary_ahead if is_prepaid(member, month) => Entry {
      month,
      step: :prepaid,
    }
    :compulsory_ahead(deadline) => Entry {
      month,
      step: :compulsory,
      pay_by: min(deadline, last_claim),
    }
    :voluntary_ahead => Entry { month, step: :voluntary, pay_by: month }
    :repairable(deadline) => Entry {
      month,
      step: :back_pay,
      pay_by: min(deadline, last_claim),
      gap_deadline: deadline,
    }
    :not_due | :lapsed(_) => if may_verify and judged.awaits_verification() {
      Entry { month, step: :verify }
    } else {
      none
    }
  }
}

// A period with no end isn't relied on, since it's only known to have lasted until now.
fn is_prepaid(member: Member, month: Month) -> Bool {
  member.periods.any(period => {
    period.covers(month)
      and period.status.is_confirmed
      and period.last < calendar.last_month
      and period.kind.credits.in_force(month, calendar.age_in(month, member.born)) is some(given)
      and given.is_qualifying
  })
}

fn choose(options: [Entry], lacking: Int) -> List<Entry> {
  preferred = options.sorted_by(entry => (Int(entry.step), entry.gap_deadline else 0, entry.month))
  preferred[..lacking].sorted_by(entry => entry.month)
}

// Someone who starts as late as they can pays for the months that stay open longest.
fn last_start(options: [Entry], to_pay: Int) -> Int? {
  if to_pay == 0 { return none }

  dates = options.filter_map(entry => entry.pay_by).sorted()
  dates[dates.size - to_pay]
}
