pub fn fraction(text: Str) -> Fraction { Fraction.read(text) else panic("that's a fraction") }

test "a fraction is read exactly, and written in lowest terms" {
  expect "{fraction(" 6 / 32 ")}" == "3/16"
  expect "{fraction("60%")}" == "3/5"
  expect "{fraction("7/7")}" == "1" and "{fraction("0/9")}" == "0"
  expect "{fraction("2/200000000000000000000000002")}" == "1/100000000000000000000000001"
}

test "anything that isn't an exact fraction is refused" {
  expect Fraction.read(each("", "half", "1/0", "-1/2", "1/2/3", "1/", "0.333", "33.33%", "1 1/2"))
    is none
  expect Fraction.read("1/1{"0".repeat(200)}") is none
  expect Share.of(fraction("1/1{"0".repeat(100)}")) is none
}

test "a share is more than nothing, and no more than the whole" {
  expect Share.of(fraction(each("0", "101%", "1000001/1000000"))) is none
  expect Share.of(fraction(each("1", "1/1000000"))) is not none
}

test "what's written reads back the same" (above: u64, below: u64) {
  original = Fraction(Nat.from_u64(above), Nat.from_u64(below).add(Nat.from_u64(1)))
  expect Fraction.read("{original}") == original
}

test "a percentage never rounds up" {
  texts = ["0", "1", "1/4", "1/8", "2/3", "999999/1000000", "500001/1000000", "1/200", "1/20000"]
  expect texts.map(text => fraction(text).percent())
    == ["0%", "100%", "25%", "12.50%", "66.66%", "99.99%", "50.00%", "0.50%", "<0.01%"]
}
