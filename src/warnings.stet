// The warnings about rules that the table lacks. main says which command gives which.

import ./calendar { Month }
import ./rules { Rules }
import ./standing { Standing }

pub fn no_rule(standings: [Standing]) -> Text? {
  members = standings.count(assessed => assessed.totals.no_rule > 0)
  if members == 0 { return none }

  """
    Warning: members with recorded months that no rule covers: {members}
    Those records earned nothing. The members command shows whose they are, under no_rule.
    """
}

pub fn voluntary(office_rules: Rules, now: Month) -> Text? {
  left_out = calendar.month_text(try office_rules.first_without_voluntary(now))

  """
    Warning: the first month ahead that no voluntary row covers is {left_out}.
    Members who need such months may be out_of_reach, and off the contact list.
    """
}
