// The kinds of value that people send, each of which is checked as it's read, and how we round.
import unicode

pub type Name = Text
  where it.char_count() <= 100 and not unicode.trim(it).is_empty(), "must have 1 to 100 characters"

// Moisture is the percentage of the beans' weight that's water. Its `units` are parts per thousand.
pub type Percent = Decimal(1)
pub type Moisture = Percent where 0 <= it <= 80
pub type TargetMoisture = Percent where 9 <= it <= 14

// A difference between two moistures.
pub type Points = Percent where 0 <= it <= 10

// A weight from a scale, or a capacity. The limit is 100 tonnes.
pub type Grams = Int where 1 <= it <= 100_000_000
pub type GramsOrZero = Int where 0 <= it <= 100_000_000

// Divides, and rounds to the nearest whole number.
pub fn nearest(amount: Int, divisor: Int) -> Int {
  require amount >= 0 and divisor >= 1

  (amount + divisor / 2) / divisor
}
