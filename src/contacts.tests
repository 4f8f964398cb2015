import ./helpers { example_rules, member_with, month }
import ./rules
import ./standing

fn summary_of(id: Str, born: Str, periods: [Str]) -> Summary? {
  member = member_with(born, periods, id)
  now = month("2027-01")
  office_rules = rules.parse(example_rules)
  plans.summary_of(member, standing.assess(member, now, office_rules), now, office_rules)
}

fn ranked_ids(summaries: [Summary?]) -> List<Text> {
  ranked(summaries.filter_map(summary => summary)).map(summary => summary.assessed.id)
}

test "the list is by deadline, then by months to spare, then by id" {
  summaries: List<Summary?> = [
    summary_of("no deadline", "1960-06-02", ["self_paid,1990-01,1999-12,unverified"]),
    summary_of("no gap", "1960-06-02", ["self_paid,1990-01,1997-12,confirmed"]),
    summary_of("later", "1967-06-02", ["self_paid,2024-12,2024-12,confirmed"]),
    summary_of("roomy", "1967-06-02", ["self_paid,1990-01,1990-12,confirmed"]),
    summary_of("tight b", "1967-06-02", []),
    summary_of("tight a", "1967-06-02", []),
    summary_of("qualified", "1967-06-02", ["self_paid,1990-01,1999-12,confirmed"]),
    summary_of("on track", "1997-06-02", []),
    summary_of("out of reach", "1950-06-02", []),
  ]
  expect ranked_ids(each(summaries, summaries.reversed()))
    == ["tight a", "tight b", "roomy", "later", "no gap", "no deadline"]
}

test "ids are ordered as text" {
  ids: [Str] = ["7", "10", "07"]
  expect ranked_ids(ids.map(id => summary_of(id, "1967-06-02", []))) == ["07", "10", "7"]
}

test "a list can be empty" { expect ranked([]).is_empty() }
