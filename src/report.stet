// The office's report: the members totaled by outlook, and then the contact list.

import time
import ./calendar { Month }
import ./contacts
import ./plans { Summary }
import ./rules { Rules }
import ./standing { Standing }
import ./tables

pub fn text(
  standings: [Standing],
  summaries: [Summary],
  today: time.Date,
  office_rules: Rules,
) -> Text {
  var report = "Outlook on {today}\n{tables.outlooks(standings).aligned()}"

  unverified = standings.count(
    assessed => assessed.totals.unverified > 0 or assessed.totals.unverified_amount > 0
  )
  if unverified > 0 {
    report.add(
      "\nMembers with unverified months, which aren't counted as confirmed: {unverified}\n"
    )
  }

  if no_rule_warning(standings) is some(warning) { report.add("\n{warning}\n") }
  if voluntary_warning(office_rules, calendar.month_of(today)) is some(warning) {
    report.add("\n{warning}\n")
  }

  ranked = contacts.ranked(summaries)
  if ranked.is_empty() {
    report.add("\nThere is nobody to contact.\n")
  } else {
    report.add("\nContact list\n{tables.contact_list(ranked).aligned()}")
  }

  report
}

pub fn no_rule_warning(standings: [Standing]) -> Text? {
  members = standings.count(assessed => assessed.totals.no_rule > 0)
  if members == 0 { return none }

  """
    Warning: members with recorded months that no rule covers: {members}
    Those records earned nothing. The members command shows whose they are, under no_rule.
    """
}

pub fn voluntary_warning(office_rules: Rules, now: Month) -> Text? {
  left_out = calendar.month_text(try office_rules.first_without_voluntary(now))

  """
    Warning: the first month ahead that no voluntary row covers is {left_out}.
    Members who need such months may be out_of_reach, and off the contact list.
    """
}
