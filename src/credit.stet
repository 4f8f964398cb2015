// What one month earns: a place in the count for eligibility, a share of the amount, or both.

pub const max_denominator = 16

// Shares are counted in parts of a month. Every denominator up to 16 divides this, so sums of
// thirds and eighths are exact.
pub const whole = 720_720

pub type Share = Int where 0 <= it <= whole

pub data Credit { is_qualifying: Bool = false, share: Share = 0 }

// Overlapping records don't add up. The month gets the best that any of them gives, on each count.
pub fn Credit.best(self, other: Credit) -> Credit {
  Credit { is_qualifying: @is_qualifying or other.is_qualifying, share: max(@share, other.share) }
}

// Reads 1, or a fraction above 0 and up to 1, such as 5/8.
pub fn parse_share(text: Str) -> Share? {
  if text == "1" { return whole }

  (above, below) = text.cut('/')
  numerator = try above.parse_digits(10)
  denominator = try (try below).parse_digits(10)
  if not (1 <= numerator <= denominator <= max_denominator) { return none }

  whole * numerator / denominator
}

pub fn share_text(share: Share) -> Text {
  divisor = share.gcd(whole)
  if divisor == whole { "{share / whole}" } else { "{share / divisor}/{whole / divisor}" }
}

// Writes a sum of shares as months. It rounds down, so that nobody is shown more than they have.
pub fn amount_text(shares: Int) -> Text {
  "{shares / whole}.{(shares % whole * 100 / whole).zero_pad(2)}"
}
