// The office's report: the members totaled by outlook, and then the contact list.

import time
import ./contacts
import ./standing { Standing }
import ./tables

pub fn text(standings: [Standing], today: time.Date) -> Text {
  var report = "Outlook on {today}\n{tables.outlooks(standings).aligned()}"

  unverified =
    standings.count(member => member.totals.unverified > 0 or member.totals.unverified_amount > 0)
  if unverified > 0 {
    report.add(
      "\nMembers with unverified months, which aren't counted as confirmed: {unverified}\n"
    )
  }

  if no_rule_warning(standings) is some(warning) { report.add("\n{warning}\n") }

  ranked = contacts.ranked(standings)
  if ranked.is_empty() {
    report.add("\nThere is nobody to contact.\n")
  } else {
    report.add("\nContact list\n{tables.contact_list(ranked).aligned()}")
  }

  report
}

pub fn no_rule_warning(standings: [Standing]) -> Text? {
  lacking_rule = standings.count(member => member.totals.lacking_rule > 0)
  if lacking_rule == 0 { return none }

  """
    Warning: members with recorded months that no rule covers: {lacking_rule}
    Those records earned nothing. The members command shows whose they are, under no_rule.
    """
}
