fn thousandths(text: Str) -> i128? { Amount.read(text).map(amount => amount.in_parts(1000)) }

test "whole numbers, decimals and fractions are read" {
  expect thousandths("20") == 20_000
  expect thousandths("20.05") == 20_050
  expect thousandths(".5") == 500
  expect thousandths("1,320.5") == 1_320_500
  expect thousandths("3/4") == 750
}

test "what doesn't come out even is rounded up" {
  expect thousandths("1/3") == 334
  expect thousandths("90.0000001") == 90_001
}

test "anything else is refused" {
  text = each("", ".", "-5", "1e3", "1/0", "1/", "1.5/2", "1.2.3", "20,5", "0,500", "1320,000")
  expect Amount.read(text) is none
}

test "a number with too many digits is refused" {
  expect Amount.read(each("9999999999999999999", "0.0000000000000000001")) is none
}

test "only a whole number and a proper fraction make a mixed number" {
  twelve = Amount { numerator: 12, denominator: 1 }
  half = Amount { numerator: 1, denominator: 2 }
  expect twelve.with_fraction(half) == Amount { numerator: 25, denominator: 2 }
  expect twelve.with_fraction(Amount { numerator: 3, denominator: 2 }) is none
  expect half.with_fraction(half) is none
}
