// The desk's thresholds, and the wording that they allow for a chance.
import big { Nat, power }
import ./chance { Chance }

pub type Threshold { pub readonly written: Text, pub readonly chance: Chance }
  // The chance that's compared is the one that the desk typed, and that the report shows.
  claim is_exactly(@chance, typed(@written))

// The cases, and out of how many, that a text such as 0.5% or 1/200 stands for.
pub spec fn typed(text: [u8]) -> (Int, Int)? {
  if text.last() == '%' { percentage_typed(text[..text.size - 1]) } else { fraction_typed(text) }
}

spec fn are_digits(text: [u8]) -> Bool {
  every byte in text { '0' <= byte <= '9' }
}

spec fn percentage_typed(number: [u8]) -> (Int, Int)? {
  (whole, after_point) = number.cut('.')
  decimals = after_point else []
  if not are_digits(whole) or not are_digits(decimals) or whole.size + decimals.size == 0 {
    return none
  }

  scale = power(10, decimals.size)
  (value_of_digits(whole, 10) * scale + value_of_digits(decimals, 10), 100 * scale)
}

spec fn fraction_typed(text: [u8]) -> (Int, Int)? {
  (above, some(below)) = text.cut('/') else return none
  if not are_digits(above) or not are_digits(below) or above.size == 0 or below.size == 0 {
    return none
  }

  (value_of_digits(above, 10), value_of_digits(below, 10))
}

spec fn is_exactly(chance: Chance, ratio: (Int, Int)?) -> Bool {
  ratio is some((cases, total))
    and chance.favorable.value() == cases
    and chance.possible.value() == total
}

spec fn is_a_chance(ratio: (Int, Int)?) -> Bool {
  ratio is some((cases, total)) and cases <= total and total > 0
}

pub Threshold is Shown {
  fn text(self) -> Text {
    claim result == @written

    @written
  }
}

pub Threshold is FromText {
  misfit = "has to be a chance, such as 0.5% or 1/200"

  // A bare number is refused, since 0.5 could mean a half or half a percent.
  fn read(text: Str) -> Threshold? {
    claim if result is some(threshold) { threshold.written == text }
    claim if text.size <= big.max_decimal_digits and is_a_chance(typed(text)) { result is not none }

    chance = if text.strip_suffix("%") is some(number) {
      percentage(number)
    } else {
      fraction(text)
    }

    Threshold { written: text, chance: try chance }
  }
}

fn percentage(number: Str) -> Chance? {
  claim if result is some(chance) { is_exactly(chance, percentage_typed(number)) }
  claim if number.size <= big.max_decimal_digits and is_a_chance(percentage_typed(number)) {
    result is not none
  }

  (whole, after_point) = number.cut('.')
  decimals = after_point else ""
  proof digits_joined(whole, decimals)
  chance_of(try Nat.parse_decimal("{whole}{decimals}"), Nat.from_u64(10).pow(decimals.size + 2))
}

proof fn digits_joined(front: [u8], back: [u8]) {
  claim value_of_digits(front + back, 10)
    == value_of_digits(front, 10) * power(10, back.size) + value_of_digits(back, 10)

  if back.size > 0 { digits_joined(front, back[..back.size - 1]) }
}

fn fraction(text: Str) -> Chance? {
  claim if result is some(chance) { is_exactly(chance, fraction_typed(text)) }
  claim if text.size <= big.max_decimal_digits and is_a_chance(fraction_typed(text)) {
    result is not none
  }

  (above, below) = text.cut('/')
  chance_of(try Nat.parse_decimal(above), try Nat.parse_decimal(try below))
}

fn chance_of(favorable: Nat, possible: Nat) -> Chance? {
  if possible.is_zero() or favorable.compare(possible) > 0 { return none }
  Chance(favorable, possible)
}

pub fn Threshold.whole_percent(points: u8) -> Threshold {
  claim result.chance.favorable.value() == points and result.chance.possible.value() == 100

  Threshold { written: "{points}%", chance: Chance(Nat.from_u64(points), Nat.from_u64(100)) }
}

pub data Thresholds { remarkable: Threshold, unusual: Threshold }

pub table Wording | phrase: Str {
  remarkable      | "looks remarkable"
  unusual         | "looks unusual"
  ordinary        | "could well be chance"
}

// A chance has to be below a threshold to earn its word, so a tie gets the milder one.
pub spec fn Thresholds.call_for(self, wording: Wording, chance: Chance) -> Bool {
  match wording {
    :remarkable => not @remarkable.chance.is_at_most(chance)
    :unusual => @remarkable.chance.is_at_most(chance) and not @unusual.chance.is_at_most(chance)
    :ordinary => @remarkable.chance.is_at_most(chance) and @unusual.chance.is_at_most(chance)
  }
}

pub fn Thresholds.wording_for(self, chance: Chance) -> Wording {
  claim @call_for(result, chance)

  // Whatever the desk has set, nothing that was bound to happen is talked up.
  claim if chance.favorable.value() == chance.possible.value() { result == :ordinary }

  if chance.is_below(@remarkable.chance) { return :remarkable }
  if chance.is_below(@unusual.chance) { :unusual } else { :ordinary }
}
