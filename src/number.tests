fn number(text: Str) -> Number { Number.parse(text) else panic("the test's number is valid") }

test "a number keeps its value and its places" {
  expect number("+007.50").text() == "7.50"
  expect number("-.5").text() == "-0.5"
  expect number("5.").text() == "5"
  expect number("1.5e+3").text() == "1500"
  expect number("15E-4").text() == "0.0015"
  expect number("0e5").text() == "0"

  long = "9".repeat(200) + "." + "1".repeat(200)
  expect number(long).text() == long
}

test "anything else isn't a number" {
  expect Number.parse(each("", "-", ".", " 1", "1,5", "1.2.3", "-+1", "1.-5", "0x10")) is none
  expect Number.parse(each("e5", "1e", "1e1.5", "1e1E1", "1e999999999", "NaN")) is none
}

test "only zeros after the point are spare" {
  expect number("1.500").without_spare_zeros(2).text() == "1.50"
  expect number("1.501").without_spare_zeros(2).text() == "1.501"
  expect number("100.0").without_spare_zeros(0).text() == "100"
  expect number("0.000").without_spare_zeros(0).text() == "0"
}

test "rounding carries, and leaves no negative zero" {
  expect number("99.995").rounded(2, :half_even).text() == "100.00"
  expect number("-0.004").rounded(2, :half_up).text() == "0.00"
}

test "rounding agrees with the standard library's" {
  mode = each(Round.all)
  for thousandths in -2100..=2100 {
    for places in 0..3 {
      expected = try thousandths.mul_div(Int(10).pow(places), 1000, mode)
      expect number("{thousandths}e-3").rounded(places, mode) == number("{expected}e-{places}")
    }
  }
}
