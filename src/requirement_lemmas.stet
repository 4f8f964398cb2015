// Proves that the choice of a requirement costs a member no chance.

part of requirement

// A member who could claim in some month is held to a requirement that they can meet.
pub proof fn no_chance_is_missed(
  born: time.Date,
  life: History,
  now: Month,
  office_rules: Rules,
  claimed: Month,
) {
  claim if claimed >= now
      and needed_in(claimed, born, office_rules) is some(needed)
      and over_by(life, claimed).count(month => could_count(month)) >= needed {
    required_of(born, life, now, office_rules) is some(required)
      and can_meet(required, born, life, office_rules, may_verify: true)
  }

  // If they could do it by paying, they can meet that one by paying.
  claim if claimed >= now
      and needed_in(claimed, born, office_rules) is some(needed)
      and over_by(life, claimed).count(month => counts_by_paying_all(month)) >= needed {
    required_of(born, life, now, office_rules) is some(required)
      and can_meet(required, born, life, office_rules, may_verify: false)
  }

  if needed_in(claimed, born, office_rules) is some(needed) {
    waiting_loses_no_month(life, claimed, last_claim(needed, born, office_rules))
  }
}

proof fn waiting_loses_no_month(life: History, earlier: Int, later: Int) {
  claim if earlier <= later {
    over_by(life, earlier).count(month => could_count(month))
        <= over_by(life, later).count(month => could_count(month))
      and over_by(life, earlier).count(month => counts_by_paying_all(month))
        <= over_by(life, later).count(month => counts_by_paying_all(month))
  }
}
