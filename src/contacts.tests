import ./helpers { example_rules, member_with, month }
import ./rules

fn standing_of(id: Str, born: Str, periods: [Str]) -> Standing {
  standing.assess(member_with(born, periods, id), month("2027-01"), rules.parse(example_rules))
}

test "the list is by deadline, then by months to spare, then by id" {
  standings: List<Standing> = [
    standing_of("no deadline", "1960-06-02", ["self_paid,1990-01,1997-12,confirmed"]),
    standing_of("later", "1967-06-02", ["self_paid,2024-12,2024-12,confirmed"]),
    standing_of("roomy", "1967-06-02", ["self_paid,1990-01,1990-12,confirmed"]),
    standing_of("tight b", "1967-06-02", []),
    standing_of("tight a", "1967-06-02", []),
    standing_of("qualified", "1967-06-02", ["self_paid,1990-01,1999-12,confirmed"]),
    standing_of("on track", "1997-06-02", []),
    standing_of("out of reach", "1950-06-02", []),
  ]
  given = each(standings, standings.reversed())
  expect ranked(given).map(member => member.id)
    == ["tight a", "tight b", "roomy", "later", "no deadline"]
}

test "ids are ordered as text" {
  ids: [Str] = ["7", "10", "07"]
  standings = ids.map(id => standing_of(id, "1967-06-02", []))
  expect ranked(standings).map(member => member.id) == ["07", "10", "7"]
}

test "a list can be empty" { expect ranked([]).is_empty() }
