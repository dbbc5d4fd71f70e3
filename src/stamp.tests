const last_second = Stamp { year: 2023, month: 12, day: 31, hour: 23, minute: 59, second: 59 }

test "rounding shortens the fraction" {
  stamp = Stamp { ..last_second, fraction: "1205" }
  expect stamp.rounded(3, :half_even) == Stamp { ..last_second, fraction: "12" }
  expect stamp.rounded(3, :half_up) == Stamp { ..last_second, fraction: "121" }
  expect stamp.rounded(0, :down) == last_second
}

test "rounding carries into the next day, if there is one" {
  stamp = Stamp { ..last_second, fraction: "9996" }
  expect stamp.rounded(3, :half_up) == Stamp { year: 2024, month: 1, day: 1 }
  expect Stamp { ..stamp, year: 9999 }.rounded(3, :half_up) is none
  expect Stamp { ..stamp, day: 0 }.rounded(3, :half_up) is none
}

test "every mode rounds a time as it would the count of milliseconds" {
  mode = each(Round.all)
  for ms in 58_001..60_000 {
    fraction = (ms % 1000).zero_pad(3).trim_end_chars("0")
    for places in 0..fraction.size {
      step = Int(10).pow(3 - places)
      expected = step * try ms.mul_div(1, step, mode)
      expect Stamp { second: ms / 1000, fraction }.rounded(places, mode) == Stamp {
        minute: expected / 60_000,
        second: expected / 1000 % 60,
        fraction: (expected % 1000).zero_pad(3).trim_end_chars("0"),
      }
    }
  }
}
