// Chooses the months that would take one member to their requirement.

part plan_lemmas, plan_rules

import ./calendar { Month }
import ./history
import ./reach
import ./records { Member, Period }
import ./requirement { needed_in }
import ./rules { Rules }
import ./standing { Standing }
import ./verdict { Verdict }

// A plan uses up each of these before the next, except that gaps being checked come last of all.
pub type Step = verify | prepaid | compulsory | back_pay | voluntary

// A month that a plan could take. Only a payment has a `pay_by`, which lasts until the end of that
// month. A gap's own deadline may be later.
pub data Entry {
  month: Month,
  step: Step,
  is_being_checked: Bool = false,  // it's a gap that confirming a period would close
  pay_by: Int? = none,
  gap_deadline: Int? = none,
}

// The entries are in calendar order. Like a `pay_by`, `last_chance` lasts until the month's end.
pub data Plan { entries: List<Entry>, last_chance: Int?, claim_from: Month }

// Returns none for a member who needs no more months, or can't get enough.
pub fn of(member: Member, assessed: Standing, now: Month, office_rules: Rules) -> Plan? {
  proved require assessed == standing.assess(member, now, office_rules)

  claim (result is none) == (assessed.outlook is :qualified | :out_of_reach)

  // It judges only what it was given, which main's rules on `history.of` rely on.
  claim before history.of(judged, judged_in, judged_under) {
    identical(judged, member) and judged_in == now and identical(judged_under, office_rules)
  }

  // A plan holds just as many different months as are lacking, and none is confirmed already.
  claim if result is some(found) {
    assessed.totals.confirmed + found.entries.size == assessed.required
      and is_in_calendar_order(found.entries)
      and every entry in found.entries {
        not verdict.judge(member, entry.month, now, office_rules).earned.confirmed.is_qualifying
      }
  }

  // `claim_from` is the first month in which they're all over, and that many are enough.
  claim if result is some(found) {
    can_claim(found.entries, found.claim_from, member, assessed, now, office_rules)
      and every month: Month {
        if month < found.claim_from {
          not can_claim(found.entries, month, member, assessed, now, office_rules)
        }
      }
  }

  // Nobody is asked to pay too late, or for a prepaid month, or to verify what they needn't.
  claim if result is some(found) {
    every entry in found.entries {
      (if entry.pay_by is some(last) {
        last >= now and not is_covered_ahead(member, entry.month, now)
      }) and (if entry.step is :verify { assessed.outlook is :needs_verification })
    }
  }

  // Nobody is billed unawares for a month on record. Either the table says that the record doesn't
  // count, or the member has months under no_rule, which are warned of.
  claim if result is some(found) {
    every entry in found.entries {
      if entry.pay_by is not none and is_on_record_with_no_rule(member, entry.month) {
        assessed.totals.no_rule > 0
      }
    }
  }

  // It takes only months that a step could, and leaves none that it should have taken first.
  spec could_take = options_for(member, assessed, now, office_rules)
  claim if result is some(found) { are_first_choices(found.entries, could_take) }

  // Nobody is billed for a gap whose record is being checked, while any other month would do.
  claim if result is some(found) {
    every entry in found.entries {
      if entry.step is :back_pay and has_record_being_checked(member, entry.month) {
        every option in could_take {
          found.entries.has(option)
            or (option.step is :back_pay and has_record_being_checked(member, option.month))
        }
      }
    }
  }

  // Nothing is passed over for a member with no unverified period.
  claim if result is some(found) and member.periods.all(period => period.status is :confirmed) {
    every option in could_take {
      found.entries.has(option) or every entry in found.entries { is_usually_before(entry, option) }
    }
  }

  // Starting to pay by `last_chance` can reach the requirement, and starting any later can't.
  claim if result is some(found) {
    unpaid_for = assessed.totals.confirmed + found.entries.count(entry => entry.pay_by is none)
    if found.last_chance is some(last) {
      last >= now
        and unpaid_for + open_in(could_take, last) >= assessed.required
        and unpaid_for + open_in(could_take, last + 1) < assessed.required
    } else {
      unpaid_for == assessed.required
    }
  }

  if assessed.outlook is :qualified | :out_of_reach { return none }

  options = options_for(member, assessed, now, office_rules)
  entries = choose(options, assessed.required - assessed.totals.confirmed)
  all_over = max(entries[entries.size - 1].month + 1, now)

  // The panic below can't happen.
  prove requirement.first_claim(assessed.required, member.born, all_over, office_rules) is not none

  claim_from = requirement.first_claim(assessed.required, member.born, all_over, office_rules)
    else panic("a plan's months are over while the member can still claim")
  to_pay = entries.count(entry => entry.pay_by is not none)
  prove entries.count(entry => entry.pay_by is none) + to_pay == entries.size
  proof missing_rules_are_counted(entries, member, assessed, now, office_rules)

  Plan { entries, last_chance: last_start(options, to_pay), claim_from }
}

// Returns every month that some step could take, in calendar order.
fn options_for(member: Member, assessed: Standing, now: Month, office_rules: Rules) -> List<Entry> {
  proved require assessed == standing.assess(member, now, office_rules)

  // There are enough for anyone who isn't out of reach.
  claim assessed.outlook is :out_of_reach
    or assessed.totals.confirmed + result.size >= assessed.required

  claim is_in_calendar_order(result)
  claim every entry in result { follows_rules(entry, member, assessed, now, office_rules) }
  claim every month: Month {
    if step_in(month, member, assessed, now, office_rules) is not none {
      any entry in result { entry.month == month }
    }
  }

  life = history.of(member, now, office_rules)
  last_claim = requirement.last_claim(assessed.required, member.born, office_rules)
  may_verify = assessed.outlook is :needs_verification

  var options = List<Entry>()
  in_time = requirement.in_time_for(assessed.required, member.born, life, office_rules)
  for at, judged in in_time {
    invariant is_in_calendar_order(options)
      and every entry in options { entry.month < life.first + at }
    invariant every entry in options { follows_rules(entry, member, assessed, now, office_rules) }
    invariant every month: Month {
      if life.first <= month < life.first + at
          and step_in(month, member, assessed, now, office_rules) is not none {
        any entry in options { entry.month == month }
      }
    }

    invariant options.size + in_time[..at].count(month => month.earned.confirmed.is_qualifying)
      == if may_verify {
        in_time[..at].count(month => reach.could_count(month))
      } else {
        in_time[..at].count(month => reach.counts_by_paying_all(month))
      }

    if entry_for(member, life.first + at, judged, may_verify, last_claim) is some(entry) {
      options.push(entry)
    }
  }

  // The outlook counted the same months, and no more of them are confirmed than in the whole life.
  prove in_time == history.over_by(life, last_claim)
  prove life.verdicts == in_time + life.verdicts[in_time.size..]
  proof count_join(
    in_time,
    life.verdicts[in_time.size..],
    month => month.earned.confirmed.is_qualifying,
  )

  // A month outside the history is no use to any step.
  prove every month: Month {
    if step_in(month, member, assessed, now, office_rules) is not none {
      life.first <= month < life.first + in_time.size
    }
  } by {
    history.no_month_is_missed(member, month, now, office_rules)
  }

  options
}

fn entry_for(
  member: Member,
  month: Month,
  judged: Verdict,
  may_verify: Bool,
  last_claim: Int,
) -> Entry? {
  match judged.payment {
    :compulsory_ahead(_) | :voluntary_ahead if is_prepaid(member, month) => {
      Entry { month, step: :prepaid }
    }
    :compulsory_ahead(deadline) => {
      Entry { month, step: :compulsory, pay_by: min(deadline, last_claim) }
    }
    :voluntary_ahead => Entry { month, step: :voluntary, pay_by: month }
    :repairable(deadline) => {
      Entry {
        month,
        step: :back_pay,
        is_being_checked: judged.awaits_verification(),
        pay_by: min(deadline, last_claim),
        gap_deadline: deadline,
      }
    }
    :not_due | :lapsed(_) => {
      if may_verify and judged.awaits_verification() {
        Entry { month, step: :verify }
      } else {
        none
      }
    }
  }
}

// A period with no end isn't relied on, since it's only known to have lasted until now.
fn is_prepaid(member: Member, month: Month) -> Bool {
  member.periods.any(period => {
    period.covers(month)
      and period.status.is_confirmed
      and period.has_end()
      and period.kind.credits.in_force(month, calendar.age_in(month, member.born)) is some(given)
      and given.is_qualifying
  })
}

fn choose(options: [Entry], lacking: Int) -> List<Entry> {
  proved require is_in_calendar_order(options) and 0 <= lacking <= options.size

  claim result.size == lacking and is_in_calendar_order(result)
  claim are_first_choices(result, options)
  claim result.count(entry => entry.pay_by is not none)
    <= options.count(entry => entry.pay_by is not none)

  // A gap that's being checked is put last, not left out, since the plan may be short without it.
  preferred = options.sorted_by(entry => {
    (entry.is_being_checked, Int(entry.step), entry.gap_deadline else 0, entry.month)
  })

  preferred[..lacking].sorted_by(entry => entry.month)
}

// Someone who starts as late as they can pays for the months that stay open longest.
fn last_start(options: [Entry], to_pay: Int) -> Int? {
  proved require 0 <= to_pay <= options.count(entry => entry.pay_by is not none)

  claim (result is none) == (to_pay == 0)
  claim if result is some(last) {
    open_in(options, last) >= to_pay and open_in(options, last + 1) < to_pay
  }

  claim if result is some(last) {
    any entry in options { entry.pay_by == last }
  }

  if to_pay == 0 { return none }

  dates = options.filter_map(entry => entry.pay_by).sorted()

  // Counting the open months is counting their dates, in any order.
  spec last = dates[dates.size - to_pay]
  proof counts_dates(options, last)
  proof permutation_filter(dates, options.filter_map(entry => entry.pay_by), date => last <= date)
  proof permutation_filter(
    dates,
    options.filter_map(entry => entry.pay_by),
    date => last + 1 <= date,
  )
  proof counts_in_sorted(dates, dates.size - to_pay)

  dates[dates.size - to_pay]
}
