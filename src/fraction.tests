type Small = Int where -1000 <= it <= 1000
type Divisor = Int where 1 <= it <= 1000

test "decimals are read exactly" {
  expect read("0.1") == ratio(1, 10)
  expect read("2.5e-3") == ratio(1, 400)
  expect read("1E3") == whole(1000)
  expect read(".5") == ratio(1, 2)
  expect read(each("", ".", "1.2.3", "1e", "e5", "-1", "1e99999")) is none
}

test "decimals are printed without trailing zeros" {
  expect ratio(5, 2).decimal(9) == "2.5"
  expect ratio(-2, 3).decimal(3) == "-0.667"
  expect ratio(-1, 3000).decimal(3) == "0"
  expect whole(100).decimal(each(0, 3)) == "100"
}

test "a tie rounds up on both sides of zero" {
  expect ratio(5, 2).nearest() == 3
  expect ratio(-5, 2).nearest() == -2
  expect ratio(-5, 2).floor() == -3
  expect power_of_ten(19).nearest() is none
}

test "each operation is undone by its opposite" (a: Small, b: Divisor, c: Small, d: Divisor) {
  left = ratio(a, b)
  right = ratio(c, d)
  expect left.add(right).sub(right) == left
  expect left.nearest() == (2 * a + b).floor_div(2 * b)
  if c != 0 { expect left.mul(right).div(right) == left }
}

expect ratio(3, 2).gcd(ratio(5, 4)) == ratio(1, 4)

test "a float's value is kept exactly" {
  expect from_float(0.1) == ratio(3_602_879_701_896_397, 1 << 55)
  number = each(0.0, 1.0, -0.375, 1e300, 5e-324)
  expect from_float(number).to_float() == number
}
