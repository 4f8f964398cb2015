// The lemmas that plan's claims rest on, and what unverified periods can do to a last chance.

part of plan

// If a member can qualify without their unverified periods, none moves their last chance.
pub proof fn last_chance_rests_on_confirmed_periods(
  a: Member,
  b: Member,
  of_a: Standing,
  of_b: Standing,
  now: Month,
  office_rules: Rules,
) {
  require verdict.have_same_confirmed(a, b)
  require of_a == standing.assess(a, now, office_rules)
  require of_b == standing.assess(b, now, office_rules)
  require of_a.outlook is not :needs_verification | :out_of_reach

  claim of(a, of_a, now, office_rules)?.last_chance == of(b, of_b, now, office_rules)?.last_chance

  // They lack as many months, and each month has the same step.
  standing.outlook_rests_on_confirmed_periods(a, b, of_a, of_b, now, office_rules)
  standing.totals_rest_on_confirmed_periods(a, b, now, office_rules)
  prove of_a.totals.confirmed == of_b.totals.confirmed
  prove every month: Month {
    step_in(month, a, of_a, now, office_rules) == step_in(month, b, of_b, now, office_rules)
  } by {
    verdict.only_confirmed_periods_matter(a, b, month, now, office_rules)
    prove is_covered_ahead(a, month, now) == is_covered_ahead(b, month, now)
  }

  // So they have the same dates to pay by, and as many payments to make.
  spec for_a = options_for(a, of_a, now, office_rules)
  spec for_b = options_for(b, of_b, now, office_rules)
  prove has_dates_of(for_a, for_b) and has_dates_of(for_b, for_a)
  same_dates(for_a, for_b)
  if of(a, of_a, now, office_rules) is some(found) { payments_come_last(found.entries, for_a) }
  if of(b, of_b, now, office_rules) is some(found) { payments_come_last(found.entries, for_b) }

  // If either could start later, so could the other.
  if of(a, of_a, now, office_rules)?.last_chance is some(last_a)
      and of(b, of_b, now, office_rules)?.last_chance is some(last_b) {
    counts_dates(for_a, last_a)
    counts_dates(for_b, last_a)
    counts_dates(for_a, last_b)
    counts_dates(for_b, last_b)
    fewer_stay_open(for_a, last_a + 1, last_b)
    fewer_stay_open(for_b, last_b + 1, last_a)
  }
}

proof fn fewer_stay_open(options: [Entry], earlier: Int, later: Int) {
  claim if earlier <= later { open_in(options, later) <= open_in(options, earlier) }
}

spec fn has_dates_of(options: [Entry], others: [Entry]) -> Bool {
  every other in others {
    any entry in options { entry.month == other.month and entry.pay_by == other.pay_by }
  }
}

proof fn same_dates(a: [Entry], b: [Entry]) {
  require is_in_calendar_order(a) and is_in_calendar_order(b)
  require has_dates_of(a, b) and has_dates_of(b, a)

  claim a.filter_map(entry => entry.pay_by) == b.filter_map(entry => entry.pay_by)
  claim a.count(entry => entry.pay_by is none) == b.count(entry => entry.pay_by is none)

  if a.size > 0 and b.size > 0 { same_dates(a[..a.size - 1], b[..b.size - 1]) }
}

// A plan has no payment while a month that needs none is left.
proof fn payments_come_last(entries: [Entry], options: [Entry]) {
  require is_in_calendar_order(entries) and is_in_calendar_order(options)
  require are_first_choices(entries, options)
  require every entry in options {
    (entry.pay_by is none) == (entry.step is :verify | :prepaid and not entry.is_being_checked)
  }

  claim entries.count(entry => entry.pay_by is none)
    == min(entries.size, options.count(entry => entry.pay_by is none))

  no_more_unpaid(entries, options)
  if entries.any(entry => entry.pay_by is not none) { no_more_unpaid(options, entries) }
}

proof fn no_more_unpaid(a: [Entry], b: [Entry]) {
  require is_in_calendar_order(a) and is_in_calendar_order(b)
  require every entry in a { entry.pay_by is not none or b.has(entry) }

  claim a.count(entry => entry.pay_by is none) <= b.count(entry => entry.pay_by is none)

  if a.last() is some(last_a) and b.last() is some(last_b) {
    if last_a.month > last_b.month {
      no_more_unpaid(a[..a.size - 1], b)
    } else if last_a.month < last_b.month {
      no_more_unpaid(a, b[..b.size - 1])
    } else {
      no_more_unpaid(a[..a.size - 1], b[..b.size - 1])
    }
  }
}

proof fn missing_rules_are_counted(
  entries: [Entry],
  member: Member,
  assessed: Standing,
  now: Month,
  office_rules: Rules,
) {
  require assessed == standing.assess(member, now, office_rules)
  require every entry in entries { follows_rules(entry, member, assessed, now, office_rules) }

  claim every entry in entries {
    if is_on_record_with_no_rule(member, entry.month) { assessed.totals.no_rule > 0 }
  } by {
    one_missing_rule_shows(member, entry.month, now, office_rules)
  }
}

// A month that a plan could take is in the member's history, where its missing rule is counted.
proof fn one_missing_rule_shows(member: Member, month: Month, now: Month, office_rules: Rules) {
  spec life = history.of(member, now, office_rules)
  spec judged = verdict.judge(member, month, now, office_rules)
  claim if is_on_record_with_no_rule(member, month)
      and (judged.payment is not :not_due or judged.awaits_verification()) {
    life.verdicts.count(counted => counted.earned.lacks_rule) > 0
  }

  history.no_month_is_missed(member, month, now, office_rules)
}

proof fn counts_dates(options: [Entry], start: Int) {
  claim open_in(options, start)
    == options.filter_map(entry => entry.pay_by).count(date => start <= date)

  if options.size > 0 { counts_dates(options[..options.size - 1], start) }
}

proof fn counts_in_sorted(dates: [Int], at: Int) {
  require 0 <= at < dates.size
  require every i in 0..dates.size {
    every j in 0..i { dates[j] <= dates[i] }
  }

  spec last = dates[at]
  claim dates.count(date => last <= date) >= dates.size - at
  claim dates.count(date => last + 1 <= date) < dates.size - at
}
