// Proves what unverified periods can and can't do to a member's totals.

part of standing

// No unverified period, repeated period or order of periods changes a confirmed total or a
// deadline.
pub proof fn totals_rest_on_confirmed_periods(
  a: Member,
  b: Member,
  now: Month,
  office_rules: Rules,
) {
  require verdict.have_same_confirmed(a, b)

  spec of_a = add_up(history.of(a, now, office_rules).verdicts)
  spec of_b = add_up(history.of(b, now, office_rules).verdicts)
  claim of_a.confirmed == of_b.confirmed and of_a.amount == of_b.amount
  claim of_a.repairable == of_b.repairable and of_a.next_deadline == of_b.next_deadline
  claim of_a.lapsed == of_b.lapsed
  claim of_a.compulsory_ahead == of_b.compulsory_ahead
  claim of_a.voluntary_ahead == of_b.voluntary_ahead

  spec life = history.of(a, now, office_rules)
  prove every at in 0..life.verdicts.size {
    life.verdicts[at].earned.confirmed
        == history.of(b, now, office_rules).verdicts[at].earned.confirmed
      and life.verdicts[at].payment == history.of(b, now, office_rules).verdicts[at].payment
  } by {
    // The totals agree because each month does.
    verdict.only_confirmed_periods_matter(a, b, life.first + at, now, office_rules)
  }

  prove life.verdicts.filter_map(month => month.open_deadline())
      == history.of(b, now, office_rules).verdicts.filter_map(month => month.open_deadline()) by {
    same_deadlines(life.verdicts, history.of(b, now, office_rules).verdicts)
  }

  same_counts(life.verdicts, history.of(b, now, office_rules).verdicts)
}

proof fn same_counts(a: [Verdict], b: [Verdict]) {
  require a.size == b.size
  require every at in 0..a.size {
    a[at].earned.confirmed == b[at].earned.confirmed and a[at].payment == b[at].payment
  }

  spec of_a = add_up(a)
  spec of_b = add_up(b)
  claim of_a.confirmed == of_b.confirmed and of_a.amount == of_b.amount
  claim of_a.repairable == of_b.repairable and of_a.lapsed == of_b.lapsed
  claim of_a.compulsory_ahead == of_b.compulsory_ahead
  claim of_a.voluntary_ahead == of_b.voluntary_ahead
}

proof fn same_deadlines(a: [Verdict], b: [Verdict]) {
  require a.size == b.size, every at in 0..a.size { a[at].payment == b[at].payment }

  claim a.filter_map(month => month.open_deadline()) == b.filter_map(month => month.open_deadline())

  if a.size > 0 { same_deadlines(a[..a.size - 1], b[..b.size - 1]) }
}

// The unverified totals are exactly what confirming every period would add.
pub proof fn verifying_adds_the_unverified_totals(
  member: Member,
  verified: Member,
  now: Month,
  office_rules: Rules,
) {
  require verdict.is_verified_as(member, verified)

  spec life = history.of(member, now, office_rules)
  spec verified_life = history.of(verified, now, office_rules)
  spec shown = add_up(life.verdicts)
  spec gained = add_up(verified_life.verdicts)
  claim gained.confirmed == shown.confirmed + shown.unverified
  claim gained.amount == shown.amount + shown.unverified_amount

  prove every at in 0..life.verdicts.size {
    verified_life.verdicts[at].earned.confirmed == life.verdicts[at].earned.if_verified
  } by {
    verdict.verifying_gives_what_was_shown(member, verified, life.first + at, now, office_rules)
  }

  same_credits(life.verdicts, verified_life.verdicts)
}

proof fn same_credits(hoped: [Verdict], verified: [Verdict]) {
  require hoped.size == verified.size
  require every at in 0..hoped.size {
    verified[at].earned.confirmed == hoped[at].earned.if_verified
  }

  claim verified.count(month => month.earned.confirmed.is_qualifying)
    == hoped.count(month => month.earned.if_verified.is_qualifying)
  claim verified.sum(month => Int(month.earned.confirmed.share))
    == hoped.sum(month => Int(month.earned.if_verified.share))

  if hoped.size > 0 {
    same_credits(hoped[..hoped.size - 1], verified[..verified.size - 1])
  }
}
