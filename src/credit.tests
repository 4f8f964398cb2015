test "every fraction that's allowed is held exactly" {
  for denominator in 1..=max_denominator {
    for numerator in 1..=denominator {
      share = parse_share("{numerator}/{denominator}") else panic("that's a share")
      expect share * denominator == whole * numerator
      expect parse_share(share_text(share)) == share
    }
  }
}

test "a share is above nothing, and at most one month" {
  expect parse_share(each("", "0", "2", "0/3", "4/3", "1/0", "1/17", "-1/2", "0.5", "1/2/3"))
    is none
}

test "a share is written in its lowest terms" {
  expect share_text(0) == "0"
  expect share_text(whole) == "1"
  expect share_text(whole / 8 * 6) == "3/4"
}

test "an amount is rounded down" {
  expect amount_text(0) == "0.00"
  expect amount_text(whole / 3 * 3) == "1.00"
  expect amount_text(whole * 12 + whole / 3 * 2) == "12.66"
  expect amount_text(whole / 16) == "0.06"
}

test "overlapping credits give the best of each" {
  deferred = Credit { is_qualifying: true }
  expect deferred.best(Credit { share: 5 }) == Credit { is_qualifying: true, share: 5 }
  expect Credit { share: 7 }.best(Credit { share: 5 }) == Credit { share: 7 }
}
