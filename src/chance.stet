// Exact probabilities, as fractions of any size.
import big { Nat }

// `favorable` cases out of `possible`, which are all equally likely.
pub type Chance { pub readonly favorable: Nat, pub readonly possible: Nat }
  claim @favorable.value() <= @possible.value() and @possible.value() > 0

pub fn Chance.new(take favorable: Nat, take possible: Nat) -> Chance {
  require favorable.compare(possible) <= 0, not possible.is_zero()

  Chance { favorable, possible }
}

pub spec fn Chance.is_at_most(self, other: Chance) -> Bool {
  @favorable.value() * other.possible.value() <= other.favorable.value() * @possible.value()
}

pub fn Chance.is_below(self, other: Chance) -> Bool {
  claim result == not other.is_at_most(self)

  @favorable.mul(other.possible).compare(other.favorable.mul(@possible)) < 0
}

// How many ways there are to pick one case for each event.
pub spec fn joint_cases(events: [Chance]) -> Int {
  last = events.last() else return 1
  joint_cases(events[..events.size - 1]) * last.possible.value()
}

// In how many of those none of the events happens.
pub spec fn joint_failures(events: [Chance]) -> Int {
  last = events.last() else return 1
  joint_failures(events[..events.size - 1]) * (last.possible.value() - last.favorable.value())
}

// Returns the chance that at least one of these independent events happens.
pub fn of_any(events: [Chance]) -> Chance {
  claim result.possible.value() == joint_cases(events)
  claim result.favorable.value() == joint_cases(events) - joint_failures(events)

  // Looking across a league never makes a streak rarer than it is for one team.
  claim every event in events { event.is_at_most(result) }

  var so_far = Chance(Nat.zero(), Nat.from_u64(1))
  for at, event in events {
    invariant every earlier in events[..at] { earlier.is_at_most(so_far) }

    so_far = so_far.or_independent(event)
  }

  so_far
}

// Either this happens, or it doesn't and the other does.
fn Chance.or_independent(self, other: Chance) -> Chance {
  failures = @possible.checked_sub(@favorable) else panic("a chance is at most 1")
  Chance(
    @favorable.mul(other.possible).add(failures.mul(other.favorable)),
    @possible.mul(other.possible),
  )
}

pub fn Chance.in_lowest_terms(self) -> Chance {
  claim result.is_at_most(self) and @is_at_most(result)

  divisor = @favorable.gcd(@possible)
  Chance(divide_exactly(@favorable, divisor), divide_exactly(@possible, divisor))
}

fn divide_exactly(number: Nat, divisor: Nat) -> Nat {
  claim result.value() * divisor.value() == number.value() and divisor.value() > 0

  division = number.div_rem(divisor) else panic("a common divisor is never 0")
  if not division.remainder.is_zero() { panic("a common divisor leaves no remainder") }
  division.quotient
}

// As in "3/28".
pub fn Chance.fraction(self) -> Text {
  claim result == @in_figures()

  "{@favorable}/{@possible}"
}

pub spec fn Chance.in_figures(self) -> [u8] {
  signed_decimal(@favorable.value()) + "/".bytes + signed_decimal(@possible.value())
}
