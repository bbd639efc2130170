// Ways of writing numbers that several panels share.

// Such as "+3", "0" or "−2".
pub fn signed(number: Int) -> Text {
  if number > 0 { "+{number}" } else { plain(number) }
}

// With a true minus sign, which is easier to see than a hyphen.
pub fn plain(number: Int) -> Text {
  if number < 0 { "−{-number}" } else { "{number}" }
}

expect [3, 0, -2].map(signed) == ["+3", "0", "−2"]
