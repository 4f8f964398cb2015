// Says what a plan has to be, in the terms that plan's claims use. None of this is built.

part of plan

spec fn is_in_calendar_order(entries: [Entry]) -> Bool {
  every i in 0..entries.size {
    every j in 0..i { entries[j].month < entries[i].month }
  }
}

spec fn can_claim(
  entries: [Entry],
  month: Month,
  member: Member,
  assessed: Standing,
  now: Month,
  office_rules: Rules,
) -> Bool {
  month >= now
    and needed_in(month, member.born, office_rules) == assessed.required
    and every entry in entries { entry.month < month }
}

// How many of the months can still be paid for by someone who starts in that month.
spec fn open_in(options: [Entry], start: Int) -> Int {
  options.count(entry => entry.pay_by is some(last) and start <= last)
}

spec fn are_first_choices(entries: [Entry], options: [Entry]) -> Bool {
  (every entry in entries { options.has(entry) }) and every option in options {
    entries.has(option) or every entry in entries { is_taken_before(entry, option) }
  }
}

spec fn is_taken_before(entry: Entry, other: Entry) -> Bool {
  if entry.is_being_checked != other.is_being_checked { return other.is_being_checked }

  is_usually_before(entry, other)
}

spec fn is_usually_before(entry: Entry, other: Entry) -> Bool {
  if entry.step != other.step { return Int(entry.step) < Int(other.step) }

  deadline = entry.gap_deadline else 0
  other_deadline = other.gap_deadline else 0
  deadline < other_deadline or (deadline == other_deadline and entry.month < other.month)
}

spec fn is_covered_ahead(member: Member, month: Month, now: Month) -> Bool {
  month >= now and any period in member.periods {
    period.status is :confirmed
      and period.first <= month <= period.last < calendar.last_month
      and period.kind.credits.in_force(month, calendar.age_in(month, member.born))?.is_qualifying
        == true
  }
}

spec fn is_on_record_with_no_rule(member: Member, month: Month) -> Bool {
  any period in member.periods {
    period.first <= month <= period.last < calendar.last_month
      and period.kind.credits.in_force(month, calendar.age_in(month, member.born)) is none
  }
}

// An unverified period would make the month count toward eligibility, under that month's rule.
spec fn has_record_being_checked(member: Member, month: Month) -> Bool {
  any period in member.periods {
    period.status is :unverified
      and period.first <= month <= period.last
      and period.kind.credits.in_force(month, calendar.age_in(month, member.born))?.is_qualifying
        == true
  }
}

// The step that could take the month, if it will be over while the member can still claim.
spec fn step_in(
  month: Month,
  member: Member,
  assessed: Standing,
  now: Month,
  office_rules: Rules,
) -> Step? {
  if month >= requirement.last_claim(assessed.required, member.born, office_rules) { return none }

  judged = verdict.judge(member, month, now, office_rules)
  if judged.payment is :repairable(_) { return :back_pay }
  if judged.earned.if_verified.is_qualifying and not judged.earned.confirmed.is_qualifying {
    return if assessed.outlook is :needs_verification { :verify } else { none }
  }

  if month < now { return none }

  due = try office_rules.contributions.in_force(month, calendar.age_in(month, member.born))
  if is_covered_ahead(member, month, now) { return :prepaid }
  if due is :voluntary { :voluntary } else { :compulsory }
}

// The entry has its month's step, and the dates that the month's own rule gives it.
spec fn follows_rules(
  entry: Entry,
  member: Member,
  assessed: Standing,
  now: Month,
  office_rules: Rules,
) -> Bool {
  last_claim = requirement.last_claim(assessed.required, member.born, office_rules)
  due = office_rules.contributions.in_force(entry.month, calendar.age_in(entry.month, member.born))
  deadline = entry.month + if due is some(:compulsory(window)) { window } else { 0 }
  step_in(entry.month, member, assessed, now, office_rules) == entry.step
    and entry.is_being_checked
      == (entry.step is :back_pay and has_record_being_checked(member, entry.month))
    and (if entry.step is :verify | :prepaid {
      entry.pay_by is none
    } else {
      entry.pay_by is some(last) and last == min(deadline, last_claim)
    })
    and (if entry.step is :back_pay {
      entry.gap_deadline is some(own) and own == deadline
    } else {
      entry.gap_deadline is none
    })
}
