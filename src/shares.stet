// How much of a tolerance a distance uses.
import ./compare { Distance }
import ./parts { Tolerance }

// The fraction distance / tolerance. A distance of 0 is a share of 0, and any other against a
// tolerance of 0 is above all numbers. Unequal values can be the same share, so use `is_below`.
pub data Share { distance: Distance, tolerance: Tolerance } where distance >= 0

Share is Shown {
  // A whole percentage, rounded up, so that only a share within its tolerance shows 100% or less.
  fn text(self) -> Text {
    if @percent() is some(percent) { "{percent}%" } else { "over" }
  }
}

spec fn Share.is_over(self) -> Bool { @distance > 0 and @tolerance == 0 }

// Compares exactly. The products can be too large for an Int.
pub fn Share.is_below(self, other: Share) -> Bool {
  claim result
    == if @is_over() or other.distance == 0 {
      false
    } else if other.is_over() or @distance == 0 {
      true
    } else {
      @distance.units * other.tolerance.units < other.distance.units * @tolerance.units
    }

  // A removal that's within its tolerances always goes before one that isn't.
  claim if other.is_too_much() and not @is_too_much() { result }

  if @distance == 0 { return other.distance > 0 }
  i128(@distance.units) * other.tolerance.units < i128(other.distance.units) * @tolerance.units
}

pub fn Share.is_too_much(self) -> Bool { @distance > @tolerance }

// Returns none for the share above all numbers.
fn Share.percent(self) -> i128? {
  claim (result is none) == @is_over()
  claim if @distance == 0 { result == 0 }
  claim if result is some(percent) and @tolerance > 0 {
    (percent - 1) * @tolerance.units < 100 * @distance.units <= percent * @tolerance.units
  }

  claim (result is some(percent) and percent <= 100) == not @is_too_much()

  if @distance == 0 { return 0 }
  if @tolerance == 0 { return none }
  (i128(@distance.units) * 100 - 1) / @tolerance.units + 1
}
