// Proves that unverified periods can't move the last chance of a member who can do without them.

part of plan

// If a member can qualify without their unverified periods, none moves their last chance.
pub proof fn last_chance_rests_on_confirmed_periods(
  a: Member,
  b: Member,
  of_a: Standing,
  of_b: Standing,
  now: Month,
  office_rules: Rules,
) {
  require verdict.have_same_confirmed(a, b)
  require of_a == standing.assess(a, now, office_rules)
  require of_b == standing.assess(b, now, office_rules)
  require of_a.outlook is not :needs_verification | :out_of_reach

  claim of(a, of_a, now, office_rules)?.last_chance == of(b, of_b, now, office_rules)?.last_chance
}
