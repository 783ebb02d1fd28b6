// Rounds a chance to a figure that can be said on air. It always rounds toward "more likely", so
// that nothing sounds rarer than it is.
import big { Nat }
import ./chance { Chance }

pub type Rounded = impossible | one_in(Nat) | percent(Nat) | over_99_percent | certain

// Whether the figure is true to the chance: never rarer than it, and close to it.
pub spec fn Rounded.is_fair_to(self, chance: Chance) -> Bool {
  favorable = chance.favorable.value()
  possible = chance.possible.value()
  match self {
    :impossible => favorable == 0
    :one_in(odds) =>
      odds.value() * favorable <= possible and 10 * possible < 11 * odds.value() * favorable
    :percent(points) => (points.value() - 1) * possible
        < 100 * favorable
        <= points.value() * possible
      and 10 < points.value() < 100
    :over_99_percent => 99 * possible < 100 * favorable < 100 * possible
    :certain => favorable == possible
  }
}

pub fn round(chance: Chance) -> Rounded {
  claim result.is_fair_to(chance)

  if chance.favorable.is_zero() { return :impossible }
  if chance.favorable.compare(chance.possible) == 0 { return :certain }

  odds = divide(chance.possible, chance.favorable).quotient
  if odds.compare(Nat.from_u64(10)) >= 0 { return :one_in(keep_two_digits(odds)) }

  share = divide(chance.favorable.mul(Nat.from_u64(100)), chance.possible)
  points = if share.remainder.is_zero() {
    share.quotient
  } else {
    share.quotient.add(Nat.from_u64(1))
  }

  if points.compare(Nat.from_u64(100)) < 0 { :percent(points) } else { :over_99_percent }
}

// Rounds down, as from 1,287 to 1,200.
fn keep_two_digits(number: Nat) -> Nat {
  proved require number.value() >= 10
  claim result.value() <= number.value() and 10 * (number.value() + 1) <= 11 * result.value()

  ten = Nat.from_u64(10)
  var leading = number, unit = Nat.from_u64(1)
  while leading.compare(Nat.from_u64(100)) >= 0 {
    invariant leading.value() * unit.value()
      <= number.value()
      < (leading.value() + 1) * unit.value()

    leading = divide(leading, ten).quotient
    unit = unit.mul(ten)
  }

  leading.mul(unit)
}

fn divide(number: Nat, divisor: Nat) -> big.NatDivision {
  number.div_rem(divisor) else panic("the divisor is never 0")
}

// The words for a figure. They finish "the chance is".
pub spec fn Rounded.in_words(self) -> [u8] {
  match self {
    :impossible => "zero".bytes
    :one_in(odds) => "about 1 in ".bytes + decimal_with_commas(odds.value())
    :percent(points) => "about ".bytes + signed_decimal(points.value()) + "%".bytes
    :over_99_percent => "over 99%".bytes
    :certain => "100%".bytes
  }
}

pub fn Rounded.text(self) -> Text {
  claim result == @in_words()

  match self {
    :impossible => "zero"
    :one_in(odds) => "about 1 in {odds.decimal().with_commas()}"
    :percent(points) => "about {points}%"
    :over_99_percent => "over 99%"
    :certain => "100%"
  }
}
