// Exact fractions. A few generations of inheritance can take a tract's common denominator past any
// machine integer, so these are built on numbers of any size.
import big { Nat }

// The longest denominator of a share, or of a whole tract. The limit stops a caller from keeping
// the server busy.
pub const max_digits = 100

pub type Positive = Nat where not it.is_zero()

// It's always in lowest terms, so `==` compares values.
pub type Fraction { pub readonly numerator: Nat, pub readonly denominator: Positive }

pub type ShortFraction = Fraction
  where it.denominator.decimal().size <= max_digits, "Keep the denominator to 100 digits."

// Some of a tract, or all of it.
pub type Share = ShortFraction
  where not it.numerator.is_zero() and it.numerator.compare(it.denominator) <= 0,
    "Enter more than 0, and no more than the whole."

pub fn Fraction.new(numerator: Nat, denominator: Positive) -> Fraction {
  claim result.numerator.value() * denominator.value()
    == numerator.value() * result.denominator.value()

  common = numerator.gcd(denominator)
  Fraction {
    numerator: divide_exactly(numerator, common),
    denominator: divide_exactly(denominator, common),
  }
}

// The library's gcd isn't proved, so each division by one checks that nothing is left over.
pub fn divide_exactly(number: Nat, divisor: Nat) -> Nat {
  claim divisor.value() > 0 and result.value() * divisor.value() == number.value()

  division = number.div_rem(divisor) else panic("a divisor isn't zero")
  if not division.remainder.is_zero() { panic("a common divisor leaves no remainder") }
  division.quotient
}

pub fn Fraction.is_zero(self) -> Bool { @numerator.is_zero() }

pub fn Fraction.is_more_than(self, other: Fraction) -> Bool {
  @numerator.mul(other.denominator).compare(other.numerator.mul(@denominator)) > 0
}

pub fn Fraction.divided_by(self, count: Size) -> Fraction {
  require count > 0

  Fraction(@numerator, @denominator.mul(Nat.from_u64(u64(count))))
}

pub Fraction is Shown {
  fn text(self) -> Text {
    if @denominator == Nat.from_u64(1) { "{@numerator}" } else { "{@numerator}/{@denominator}" }
  }
}

pub Fraction is FromText {
  misfit = "Enter a fraction such as 3/16, or a whole percentage such as 60%."

  // Decimals are refused, since 0.333 or 33.33% is almost always a rounded 1/3.
  fn read(text: Str) -> Fraction? {
    if text.trim().strip_suffix("%") is some(percent) {
      return Fraction(try read_number(percent), Nat.from_u64(100))
    }

    (above, below) = text.cut('/')
    Fraction(try read_number(above), try Positive.of(try read_number(below else "1")))
  }
}

// The page also reads the gap between two shares, which may be as long as both together.
fn read_number(text: Str) -> Nat? { Nat.parse_decimal(text.trim(), 2 * max_digits) }

// Gives "25%" if that's exact, and otherwise two places. It rounds down, so that a share never
// looks larger than it is.
pub fn Fraction.percent(self) -> Text {
  division = @numerator.mul(Nat.from_u64(10_000)).div_rem(@denominator)
    else panic("a denominator isn't zero")
  is_exact = division.remainder.is_zero()
  if division.quotient.is_zero() and not is_exact { return "<0.01%" }

  hundredths = division.quotient.decimal().pad_start(3, '0')
  (units, places) = (hundredths[..hundredths.size - 2], hundredths[hundredths.size - 2..])
  if is_exact and places == "00" { "{units}%" } else { "{units}.{places}%" }
}

// This is for drawing and for ordering a table's rows. Nothing is decided by it.
pub fn Fraction.roughly(self) -> F64 {
  @numerator.to_integer().divide_to_float(@denominator.to_integer())
    else panic("a share is far too small to overflow")
}
