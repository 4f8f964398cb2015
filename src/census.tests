// Checks that the made-up offices hold the hard cases often enough for the comparisons with the
// model to meet them. None of this runs the program.
import ./expected { Case, cases_of, outlooks, refusal, to_contact }
import ./model { Person }
import ./offices { Office }

test "each hard case is in at least one office in twenty" {
  found = List.filled_by(200, seed => features(offices.made_from(seed)))
  others: [Str] = [
    "no requirement",
    "requirement falls",
    "requirement rises",
    "held to a later requirement",
    "verifying would meet an earlier requirement",
    "months come too late",
    "newer gap lapses first",
    "no rule for a month ahead",
    "amount alone",
    "listed by last chance",
    "spare breaks a tie",
    "id breaks a tie",
    "no voluntary now",
    "voluntary ends",
    "voluntary goes on",
    "verify",
    "prepaid",
    "compulsory",
    "back_pay",
    "voluntary",
    "nothing to pay",
    "newer gap comes first",
    "pay_by is brought forward",
    "needs a gap that's being checked",
    "does without the gaps being checked",
  ]
  rare = (outlooks + others).filter(feature => found.count(office => office.has(feature)) < 10)
  expect rare == []
}

test "each slip is in at least one in twenty of the offices that may have one" {
  said = List.filled_by(200, seed => refusal(offices.made_from(seed, allows_slips: true)))
  slip = each("no compulsory row", "leave out", "born must be", "to must be")
  expect said.count(messages => messages.contains(slip)) >= 10
}

// Names the hard cases that an office has.
fn features(office: Office) -> List<Text> {
  cases = cases_of(office) else return ["no requirement"]
  var found = List<Text>()
  if model.first_without_voluntary(office.rules, office.today) is some(month) {
    found.push(
      if month == office.today.year_month() { "no voluntary now" } else { "voluntary ends" }
    )
  } else {
    found.push("voluntary goes on")
  }

  for case in cases {
    found.push(case.outlook())
    found.append(plan_features(office, case))
    ahead = model.chances(case.person.born, office.rules, office.today)
    required = case.goal.required
    if ahead.any(chance => chance.required < required) { found.push("requirement falls") }
    if ahead.any(chance => chance.required > required) { found.push("requirement rises") }
    if ahead[0].required != required {
      found.push("held to a later requirement")
      if could_meet(office, case.person, ahead[0].required) {
        found.push("verifying would meet an earlier requirement")
      }
    }

    if case.outlook() != case.sums.outlook(required) { found.push("months come too late") }
    if not case.sums.deadlines.is_sorted() { found.push("newer gap lapses first") }

    life = model.life_of(case.person, office.rules, office.today)
    if life.any(facts => facts.lacks_rule and (facts.must_pay or facts.may_pay)) {
      found.push("no rule for a month ahead")
    }

    if life.any(facts => facts.sure.share > 0 and not facts.sure.qualifies) {
      found.push("amount alone")
    }
  }

  contact_list = to_contact(office, cases)
  if contact_list.any(listed => listed.deadline != listed.case.sums.deadlines.min()) {
    found.push("listed by last chance")
  }

  for tied in contact_list.chunks_by(listed => listed.deadline) {
    spares = Set.of(tied.map(listed => listed.case.spare()))
    if spares.size > 1 { found.push("spare breaks a tie") }
    if spares.size < tied.size { found.push("id breaks a tie") }
  }

  found
}

fn plan_features(office: Office, case: Case) -> List<Text> {
  plan = case.plan(office) else return []
  var found = plan.taken().map(choice => choice.step)
  if plan.to_pay() == 0 { found.push("nothing to pay") }

  life = model.life_of(case.person, office.rules, office.today)
  hoped_for = life.filter(facts => facts.hoped.qualifies).map(facts => facts.month)
  gaps = plan.choices.filter(choice => choice.step == "back_pay")
  being_checked = gaps.filter(choice => hoped_for.has(choice.month))
  other_gaps = gaps.filter(choice => not hoped_for.has(choice.month))
  if not other_gaps.is_sorted_by(choice => choice.month) { found.push("newer gap comes first") }
  if plan.taken().any(choice => being_checked.has(choice)) {
    found.push("needs a gap that's being checked")
  } else if not being_checked.is_empty() and plan.taken_in(["back_pay", "voluntary"]) > 0 {
    found.push("does without the gaps being checked")
  }

  for facts in life {
    deadline = facts.compulsory_until else continue
    pay_by = plan.taken().first_where(choice => choice.month == facts.month)?.pay_by else continue
    if pay_by < deadline { found.push("pay_by is brought forward") }
  }

  found
}

fn could_meet(office: Office, person: Person, required: Int) -> Bool {
  rules =
    office.rules.filter(rule => rule.says is not :required(_) or rule.says == :required(required))
  model.goal_of(person, rules, office.today) is some(goal) and goal.sums.if_all_verified >= required
}
