// The office's report: the members totaled by outlook, and then the contact list.

import time
import ./contacts
import ./plans { Summary }
import ./standing { Standing }
import ./tables

pub fn text(
  standings: [Standing],
  summaries: [Summary],
  today: time.Date,
  warnings: [Text],
) -> Text {
  var report = "Outlook on {today}\n{tables.outlooks(standings).aligned()}"

  unverified = standings.count(
    assessed => assessed.totals.unverified > 0 or assessed.totals.unverified_amount > 0
  )
  if unverified > 0 {
    report.add(
      "\nMembers with unverified months, which aren't counted as confirmed: {unverified}\n"
    )
  }

  for warning in warnings { report.add("\n{warning}\n") }

  ranked = contacts.ranked(summaries)
  if ranked.is_empty() {
    report.add("\nThere is nobody to contact.\n")
  } else {
    report.add("\nContact list\n{tables.contact_list(ranked).aligned()}")
  }

  report
}
