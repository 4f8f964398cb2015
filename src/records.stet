// The members, and the periods in their histories.

import time
import ./calendar { Month }
import ./rules { Kind, Rules }
import ./sheet { Mistake, Row }

pub table Status | is_confirmed: Bool {
  confirmed      | true
  unverified     | false
}

// Periods may overlap, and come in any order.
pub data Period { kind: Frozen<Kind>, first: Month, last: Month, status: Status }

pub fn Period.covers(self, month: Int) -> Bool { @first <= month <= @last }

pub fn Period.has_end(self) -> Bool { @last < calendar.last_month }

// A period that ends later than this after the report's month is a slip, or a placeholder.
const max_months_ahead = 120

pub data Member { id: Text, name: Text, born: time.Date, periods: List<Period> = [] }

// Returns the members by id, in the file's order, and with no periods yet.
pub fn parse_members(text: Str, today: time.Date) -> Map<Text, Member> {
  claim if succeeds {
    every _, member in result { member.born <= today and member.periods.is_empty() }
  }

  var members = Map<Text, Member>()
  sheet.each_row(text, ["member", "name", "born"], row => {
    id = row.filled("member")
    if members.has(id) { fail Mistake { message: "member \"{id}\" is listed twice" } }

    born =
      time.Date.parse(row.cell("born")) else fail row.expected("born", "a date such as 1970-04-02")
    if born > today {
      fail row.expected("born", "on or before the report's date, {today}")
    }

    members[id] = Member { id, name: row.cell("name"), born }
  })

  members
}

pub fn add_periods(edit members: Map<Text, Member>, text: Str, now: Month, office_rules: Rules) {
  claim every id, member in members { (old members).get(id)?.born == member.born }
  claim if every _, member in old members { ends_are_believable(member, now) } {
    every _, member in members { ends_are_believable(member, now) }
  }

  sheet.each_row(text, ["member", "kind", "from", "to", "status"], row => {
    edit member =
      members.get(row.cell("member")) else fail row.expected("member", "in the list of members")
    period = read_period(row, office_rules)
    if period.first < calendar.month_of(member.born) {
      fail Mistake { message: "the period begins before the member was born" }
    }

    if period.has_end() and period.last > now + max_months_ahead {
      latest = calendar.month_text(now + max_months_ahead)
      too_late = row.expected("to", "{latest} or earlier")
      fail Mistake { message: "{too_late.message}. For no end, leave `to` empty" }
    }

    member.periods.push(period)
  })
}

fn read_period(row: Row, office_rules: Rules) -> Period {
  kind = office_rules.kinds.get(row.cell("kind"))
    else fail row.expected("kind", "a kind of period in the rule table")
  (first, last) = row.first_and_last()
  status =
    Status.from_name(row.cell("status")) else fail row.expected("status", "confirmed or unverified")
  Period { kind, first, last, status }
}

// Each period has no end, or ends within ten years of the report's month.
pub spec fn ends_are_believable(member: Member, now: Month) -> Bool {
  every period in member.periods {
    period.last == calendar.last_month or period.last - now <= 10 * 12
  }
}
