// Says how many months a member could come to have, and what they must do to have enough.

import ./verdict { Verdict }

// From best to worst. Each case may need what the ones above it need, too.
pub table Outlook    | is_contacted: Bool | meaning: Str {
  qualified          | false              | "has enough confirmed months"
  on_track           | false              | "will have, by paying the compulsory months ahead"
  needs_back_payment | true               | "must also pay for gaps"
  needs_voluntary    | true               | "must also contribute voluntarily"
  needs_verification | true               | "must also have unverified periods confirmed"
  out_of_reach       | false              | "falls short even with all of those"
}

// The months that a member would have by doing more and more. Each count includes those above it.
pub data Reach {
  confirmed: Int = 0,
  by_paying_on: Int = 0,
  by_back_paying: Int = 0,
  by_paying_all: Int = 0,
  by_verifying: Int = 0,
}

pub fn of(months: [Verdict]) -> Reach {
  claim result.confirmed == months.count(month => month.earned.confirmed.is_qualifying)
  claim result.by_paying_on == months.count(month => counts_by_paying_on(month))
  claim result.by_back_paying == months.count(month => counts_by_back_paying(month))
  claim result.by_paying_all == months.count(month => counts_by_paying_all(month))
  claim result.by_verifying == months.count(month => could_count(month))

  // Doing more never gives fewer.
  claim result.confirmed <= result.by_paying_on <= result.by_back_paying
    and result.by_back_paying <= result.by_paying_all <= result.by_verifying

  var counts = Reach {}
  for month in months {
    is_confirmed = month.earned.confirmed.is_qualifying
    if_paying_on = is_confirmed or month.payment is :compulsory_ahead(_)
    if_back_paying = if_paying_on or month.payment is :repairable(_)
    if_paying_all = if_back_paying or month.payment is :voluntary_ahead
    counts.confirmed += Int(is_confirmed)
    counts.by_paying_on += Int(if_paying_on)
    counts.by_back_paying += Int(if_back_paying)
    counts.by_paying_all += Int(if_paying_all)
    counts.by_verifying += Int(if_paying_all or month.awaits_verification())
  }

  counts
}

pub fn Reach.outlook(self, required: Int) -> Outlook {
  if @confirmed >= required { return :qualified }
  if @by_paying_on >= required { return :on_track }
  if @by_back_paying >= required { return :needs_back_payment }
  if @by_paying_all >= required { return :needs_voluntary }
  if @by_verifying >= required { :needs_verification } else { :out_of_reach }
}

// The outlook is the first under which those months would be enough.
pub spec fn asks_the_least(outlook: Outlook, months: [Verdict], required: Int) -> Bool {
  confirmed = months.count(month => month.earned.confirmed.is_qualifying)
  if_paying_on = months.count(month => counts_by_paying_on(month))
  if_back_paying = months.count(month => counts_by_back_paying(month))
  if_paying_all = months.count(month => counts_by_paying_all(month))
  if_all_verified = months.count(month => could_count(month))
  (outlook is :qualified) == (required <= confirmed)
    and (outlook is :on_track) == (confirmed < required <= if_paying_on)
    and (outlook is :needs_back_payment) == (if_paying_on < required <= if_back_paying)
    and (outlook is :needs_voluntary) == (if_back_paying < required <= if_paying_all)
    and (outlook is :needs_verification) == (if_paying_all < required <= if_all_verified)
    and (outlook is :out_of_reach) == (if_all_verified < required)
}

// Whether the month counts for someone who does just what the outlook asks.
pub spec fn counts_under(outlook: Outlook, month: Verdict) -> Bool {
  match outlook {
    :qualified => month.earned.confirmed.is_qualifying
    :on_track => counts_by_paying_on(month)
    :needs_back_payment => counts_by_back_paying(month)
    :needs_voluntary => counts_by_paying_all(month)
    :needs_verification | :out_of_reach => could_count(month)
  }
}

pub spec fn counts_by_paying_on(month: Verdict) -> Bool {
  month.earned.confirmed.is_qualifying or month.payment is :compulsory_ahead(_)
}

pub spec fn counts_by_back_paying(month: Verdict) -> Bool {
  counts_by_paying_on(month) or month.payment is :repairable(_)
}

pub spec fn counts_by_paying_all(month: Verdict) -> Bool {
  counts_by_back_paying(month) or month.payment is :voluntary_ahead
}

pub spec fn could_count(month: Verdict) -> Bool {
  month.earned.confirmed.is_qualifying
    or month.earned.if_verified.is_qualifying
    or month.payment is :repairable(_) | :compulsory_ahead(_) | :voluntary_ahead
}

pub proof fn counts_by_outlook(months: [Verdict], outlook: Outlook) {
  claim months.count(month => counts_under(outlook, month)) == match outlook {
    :qualified => months.count(month => month.earned.confirmed.is_qualifying)
    :on_track => months.count(month => counts_by_paying_on(month))
    :needs_back_payment => months.count(month => counts_by_back_paying(month))
    :needs_voluntary => months.count(month => counts_by_paying_all(month))
    :needs_verification | :out_of_reach => months.count(month => could_count(month))
  }
}
