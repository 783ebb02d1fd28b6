// The desk's thresholds, and the wording that they allow for a chance.
import big { Nat }
import ./chance { Chance }

pub type Threshold { written: Text, pub readonly chance: Chance }

pub Threshold is Shown {
  fn text(self) -> Text { @written }
}

pub Threshold is FromText {
  misfit = "has to be a chance, such as 0.5% or 1/200"

  // A bare number is refused, since 0.5 could mean a half or half a percent.
  fn read(text: Str) -> Threshold? {
    chance = if text.strip_suffix("%") is some(number) {
      percentage(number)
    } else {
      fraction(text)
    }

    Threshold { written: text, chance: try chance }
  }
}

fn percentage(number: Str) -> Chance? {
  (whole, after_point) = number.cut('.')
  decimals = after_point else ""
  chance_of(try Nat.parse_decimal("{whole}{decimals}"), Nat.from_u64(10).pow(decimals.size + 2))
}

fn fraction(text: Str) -> Chance? {
  (above, below) = text.cut('/')
  chance_of(try Nat.parse_decimal(above), try Nat.parse_decimal(try below))
}

fn chance_of(favorable: Nat, possible: Nat) -> Chance? {
  if possible.is_zero() or favorable.compare(possible) > 0 { return none }
  Chance(favorable, possible)
}

pub fn Threshold.whole_percent(points: u8) -> Threshold {
  Threshold { written: "{points}%", chance: Chance(Nat.from_u64(points), Nat.from_u64(100)) }
}

pub data Thresholds { remarkable: Threshold, unusual: Threshold }

pub table Wording | phrase: Str {
  remarkable      | "looks remarkable"
  unusual         | "looks unusual"
  ordinary        | "could well be chance"
}

// A chance has to be below a threshold to earn its word, so a tie gets the milder one.
pub spec fn Thresholds.call_for(self, wording: Wording, chance: Chance) -> Bool {
  match wording {
    :remarkable => not @remarkable.chance.is_at_most(chance)
    :unusual => @remarkable.chance.is_at_most(chance) and not @unusual.chance.is_at_most(chance)
    :ordinary => @remarkable.chance.is_at_most(chance) and @unusual.chance.is_at_most(chance)
  }
}

pub fn Thresholds.wording_for(self, chance: Chance) -> Wording {
  claim @call_for(result, chance)

  // Whatever the desk has set, nothing that was bound to happen is talked up.
  claim if chance.favorable.value() == chance.possible.value() { result == :ordinary }

  if chance.is_below(@remarkable.chance) { return :remarkable }
  if chance.is_below(@unusual.chance) { :unusual } else { :ordinary }
}
