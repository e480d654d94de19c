import big { Integer }
import ./orders { Money }

test "an amount has two places, and no thousands separators" {
  expect "{Amount.of(3, 0)}" == "0.00"
  expect "{Amount.of(1, 0.05)}" == "0.05"
  expect "{Amount.of(1000, 1234.50)}" == "1234500.00"
}

test "the largest amount is exact" {
  most = Int.max_value()
  expect "{Amount.of(most, Money.units(most))}" == "850705917302346158473969077842325012.49"
}

test "any amount is exact to the cent" (lots: Lots, price: Price) {
  digits = Integer.from_int(lots).mul_int(price.units).decimal().pad_start(3, '0')
  expect "{Amount.of(lots, price)}" == "{digits[..digits.size - 2]}.{digits[digits.size - 2..]}"
}
