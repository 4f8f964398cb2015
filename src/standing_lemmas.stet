// Proves what an outlook means for a member, and what unverified periods can and can't change.

part of standing

// Anyone not out of reach who does what their outlook asks has enough, while that's required.
pub proof fn what_is_asked_is_enough(
  member: Member,
  assessed: Standing,
  now: Month,
  office_rules: Rules,
) {
  require assessed == assess(member, now, office_rules)

  spec life = history.of(member, now, office_rules)
  claim assessed.outlook is :out_of_reach or any claimed: Month {
    claimed >= now
      and needed_in(claimed, member.born, office_rules) == assessed.required
      and over_by(life, claimed).count(month => counts_under(assessed.outlook, month))
        >= assessed.required
  }

  spec last_claim = requirement.last_claim(assessed.required, member.born, office_rules)
  reach.counts_by_outlook(over_by(life, last_claim), assessed.outlook)
}

// Nobody is asked for something that they can't do.
pub proof fn what_is_asked_can_be_done(
  member: Member,
  assessed: Standing,
  now: Month,
  office_rules: Rules,
) {
  require assessed == assess(member, now, office_rules)

  claim if assessed.outlook is :needs_back_payment { assessed.totals.next_deadline is not none }
  claim if assessed.outlook is :needs_voluntary { assessed.totals.voluntary_ahead > 0 }
  claim if assessed.outlook is :needs_verification { assessed.totals.unverified > 0 }

  spec life = history.of(member, now, office_rules)
  spec in_time = over_by(life, requirement.last_claim(assessed.required, member.born, office_rules))
  steps_add_their_own_months(life.verdicts, in_time.size)
}

// In the first months of a life, a step can only add months of its own sort.
proof fn steps_add_their_own_months(months: [Verdict], cut: Int) {
  require 0 <= cut <= months.size

  spec first = months[..cut]
  spec if_paying_on = first.count(month => counts_by_paying_on(month))
  spec if_back_paying = first.count(month => counts_by_back_paying(month))
  spec if_paying_all = first.count(month => counts_by_paying_all(month))
  spec if_all_verified = first.count(month => could_count(month))
  claim if_back_paying - if_paying_on <= months.count(month => month.payment is :repairable(_))
  claim if_paying_all - if_back_paying <= months.count(month => month.payment is :voluntary_ahead)
  claim if_all_verified - if_paying_all <= months.count(month => month.awaits_verification())

  if months.size > 0 {
    steps_add_their_own_months(months[..months.size - 1], min(cut, months.size - 1))
  }
}

// Nobody is given up on who could have enough to claim in some month to come. Nor is anybody left
// to rely on an unverified period who could have enough by paying.
pub proof fn nobody_is_given_up_on(
  member: Member,
  assessed: Standing,
  claimed: Month,
  needed: MonthCount,
  now: Month,
  office_rules: Rules,
) {
  require assessed == assess(member, now, office_rules)
  require claimed >= now and needed_in(claimed, member.born, office_rules) == needed

  spec life = history.of(member, now, office_rules)
  claim if assessed.outlook is :out_of_reach {
    over_by(life, claimed).count(month => could_count(month)) < needed
  }

  claim if assessed.outlook is :needs_verification {
    over_by(life, claimed).count(month => counts_by_paying_all(month)) < needed
  }

  requirement.no_chance_is_missed(member.born, life, now, office_rules, claimed)
}

// A confirmed month is over already, so it's in time for any requirement that's still to come.
proof fn confirmed_months_come_in_time(
  member: Member,
  required: MonthCount,
  now: Month,
  office_rules: Rules,
) {
  spec life = history.of(member, now, office_rules)
  spec last_claim = requirement.last_claim(required, member.born, office_rules)
  spec in_time = over_by(life, last_claim)
  claim if last_claim >= now {
    in_time.count(month => month.earned.confirmed.is_qualifying)
      == life.verdicts.count(month => month.earned.confirmed.is_qualifying)
  }
}

// No unverified period, repeated period or order of periods changes a confirmed total or a
// deadline.
pub proof fn totals_rest_on_confirmed_periods(
  a: Member,
  b: Member,
  now: Month,
  office_rules: Rules,
) {
  require verdict.have_same_confirmed(a, b)

  spec months_a = history.of(a, now, office_rules).verdicts
  spec months_b = history.of(b, now, office_rules).verdicts
  claim confirmed_totals_agree(add_up(months_a), add_up(months_b))

  // The totals agree because the months do.
  history.lives_agree(a, b, now, office_rules)
  same_counts(months_a, months_b)
}

pub spec fn confirmed_totals_agree(a: Totals, b: Totals) -> Bool {
  a.confirmed == b.confirmed
    and a.amount == b.amount
    and a.repairable == b.repairable
    and a.lapsed == b.lapsed
    and a.compulsory_ahead == b.compulsory_ahead
    and a.voluntary_ahead == b.voluntary_ahead
    and a.next_deadline == b.next_deadline
}

// If a member can qualify without their unverified periods, none changes what they're held to, or
// their outlook.
pub proof fn outlook_rests_on_confirmed_periods(
  a: Member,
  b: Member,
  of_a: Standing,
  of_b: Standing,
  now: Month,
  office_rules: Rules,
) {
  require verdict.have_same_confirmed(a, b)
  require of_a == assess(a, now, office_rules)
  require of_b == assess(b, now, office_rules)
  require of_a.outlook is not :needs_verification | :out_of_reach

  claim of_b.required == of_a.required and of_b.outlook == of_a.outlook

  spec life_a = history.of(a, now, office_rules)
  spec life_b = history.of(b, now, office_rules)
  history.lives_agree(a, b, now, office_rules)

  // Both can meet the same requirement by paying, so neither is held to one that needs verifying.
  prove requirement.can_meet(of_a.required, a.born, life_a, office_rules, may_verify: false)
  same_requirement(a.born, life_a, life_b, now, office_rules)
  prove of_b.required == of_a.required
  spec last_claim = requirement.last_claim(of_a.required, a.born, office_rules)
  same_counts(over_by(life_a, last_claim), over_by(life_b, last_claim))
}

proof fn same_requirement(
  born: time.Date,
  a: History,
  b: History,
  now: Month,
  office_rules: Rules,
) {
  require a.first == b.first and history.agree(a.verdicts, b.verdicts)

  claim if requirement.required_of(born, a, now, office_rules) is some(required)
      and requirement.can_meet(required, born, a, office_rules, may_verify: false) {
    requirement.required_of(born, b, now, office_rules) == required
  }

  spec ahead = requirement.ahead(born, now, office_rules)
  prove every next in ahead {
    requirement.can_meet(next.months, born, a, office_rules, may_verify: false)
      == requirement.can_meet(next.months, born, b, office_rules, may_verify: false)
  } by {
    spec last = requirement.last_claim(next.months, born, office_rules)
    same_counts(over_by(a, last), over_by(b, last))
  }

  prove ahead.first_where(
    next => requirement.can_meet(next.months, born, a, office_rules, may_verify: false)
  )
    == ahead.first_where(
      next => requirement.can_meet(next.months, born, b, office_rules, may_verify: false)
    )
}

// Months that agree give the same number in every count that leaves unverified periods out.
proof fn same_counts(a: [Verdict], b: [Verdict]) {
  require history.agree(a, b)

  claim confirmed_totals_agree(add_up(a), add_up(b))
  claim a.count(month => counts_by_paying_on(month)) == b.count(month => counts_by_paying_on(month))
  claim a.count(month => counts_by_back_paying(month))
    == b.count(month => counts_by_back_paying(month))
  claim a.count(month => counts_by_paying_all(month))
    == b.count(month => counts_by_paying_all(month))

  if a.size > 0 { same_counts(a[..a.size - 1], b[..b.size - 1]) }
}

// The unverified totals are exactly what confirming every period would add.
pub proof fn verifying_adds_the_unverified_totals(
  member: Member,
  verified: Member,
  now: Month,
  office_rules: Rules,
) {
  require verdict.is_verified_as(member, verified)

  spec life = history.of(member, now, office_rules)
  spec verified_life = history.of(verified, now, office_rules)
  spec shown = add_up(life.verdicts)
  spec gained = add_up(verified_life.verdicts)
  claim gained.confirmed == shown.confirmed + shown.unverified
  claim gained.amount == shown.amount + shown.unverified_amount

  prove every at in 0..life.verdicts.size {
    verified_life.verdicts[at].earned.confirmed == life.verdicts[at].earned.if_verified
  } by {
    verdict.verifying_gives_what_was_shown(member, verified, life.first + at, now, office_rules)
  }

  same_credits(life.verdicts, verified_life.verdicts)
}

proof fn same_credits(hoped: [Verdict], verified: [Verdict]) {
  require hoped.size == verified.size
  require every at in 0..hoped.size {
    verified[at].earned.confirmed == hoped[at].earned.if_verified
  }

  claim verified.count(month => month.earned.confirmed.is_qualifying)
    == hoped.count(month => month.earned.if_verified.is_qualifying)
  claim verified.sum(month => Int(month.earned.confirmed.share))
    == hoped.sum(month => Int(month.earned.if_verified.share))

  if hoped.size > 0 {
    same_credits(hoped[..hoped.size - 1], verified[..verified.size - 1])
  }
}
