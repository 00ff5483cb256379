fn amount(text: Str) -> Amount { Amount.read(text) else panic("that's an amount") }

test "an amount is written as in JSON, with up to 30 places" {
  expect "{amount(each("0.000038", "3.8E-5", "38e-6", "0.00000038e+2", "0.0000380"))}" == "0.000038"
  expect "{amount(each("-1200", "-1.2e3", "-1200.000000000000000000000000"))}" == "-1200.00"
  expect "{amount(each("0", "-0", "0.00", "0e99999999999999999999"))}" == "0.00"
  expect "{amount("1e-20")}" == "0.00000000000000000001"
  expect "{amount("1e-30")}" == "0.000000000000000000000000000001"
  expect "{amount("9999999999999999.99999999999999999999")}"
    == "9999999999999999.99999999999999999999"
}

expect Amount.read(each("", "-", "1,234.50", "+1", ".5", "5.", "05", "1e", " 1", "$1", "NaN"))
  is none

expect Amount.read(each("0.0000000000000000000000000000001", "1e-31", "1.5e-30", "1e-999999999999"))
  is none

expect par.convert(each("0.000000000000000000001", "1e-21", "1.5e-20")) fails :malformed

expect Amount.read(each("1e17", "1e999999999", "1e9223372036854775807", "1e99999999999999999999"))
  is none

test "whole cents read, print and round as a Money does" (money: Money) {
  expect amount("{money}") == Amount.of(money)
  expect "{Amount.of(money)}" == "{money}"
  expect Amount.of(money).rounded() == money
  expect Amount.of(money).cents() == Fraction.whole(money.units)
}

test "an amount is worth its digits times its power of ten" (digits: i16, power: Int) {
  exponent = power.floor_mod(31) - 18
  expect amount("{digits}e{exponent}").cents()
    == Fraction.of(digits, 10.pow(max(-exponent, 0)))
      .times(Fraction.whole(10.pow(max(exponent, 0) + 2)))
}

test "amounts add, compare and lose their signs as their digits do" (first: i32, second: i32) {
  (left, right) = (amount("{first}e-6"), amount("{second}e-6"))
  expect left.plus(right) == amount("{Int(first) + second}e-6")
  expect (left < right) == (first < second)
  expect left.abs() == amount("{Int(first).abs()}e-6")
  expect amount("{left}") == left
}

test "a half cent goes away from zero" {
  expect amount(each("0.005", "0.01499999999999999999")).rounded() == 0.01
  expect amount(each("-0.005", "-0.01499999999999999999")).rounded() == -0.01
  expect amount(each("0.00499999999999999999", "-0.00499999999999999999")).rounded() == 0
  expect amount("0.025").rounded() == 0.03
}

test "JSON may have an amount with or without quotes" {
  expect json.decode<List<Amount>>(`[0.0038, "0.0038", 3.8E-3]`) == List.filled(3, amount("0.0038"))
}

test "any amount that a case can hold comes back from JSON" (whole: Int, units: i128) {
  saved = Amount { whole, rest: units.floor_mod(units_per_cent) }
  expect json.decode<Amount>(json.encode(saved)) == saved
}

expect Rate.read(each("0", "0.0", "-1", "1.00000000001", "108%", "27/25", "1,08", "")) is none

expect ["1", "1.08", "0.0000000001"].map(text => Rate.read(text).map(rate => "{rate}"))
  == ["1.00", "1.08", "0.0000000001"]

test "a rate multiplies the digits and adds the powers" (digits: i32, times: u16) {
  rate = Rate.read("{Int(times) + 1}e-3") else panic("that's a rate")
  expect rate.convert("{digits}e-7") == amount("{digits * (Int(times) + 1)}e-10")
  expect par.convert("{digits}e-7") == amount("{digits}e-7")
}

test "zeros at either end of a number don't count as its digits" {
  zeros = "0".repeat(6000)
  expect Amount.read(each("-0.{zeros}1e6001", "-1{zeros}e-6000")) == Amount.of(-1.00)
}
