// The kinds of value that people send. Each is checked as it's read.
import unicode

pub type Name = Text
  where it.char_count() <= 100 and not unicode.trim(it).is_empty(), "must have 1 to 100 characters"

// Moisture is the percentage of the beans' weight that's water. Its `units` are parts per thousand.
pub type Percent = Decimal(1)
pub type TargetMoisture = Percent where 9 <= it <= 14

// A difference between two moistures.
pub type Points = Percent where 0 <= it <= 10

// A weight from a scale, or a capacity. The limit is 100 tonnes.
pub type Grams = Int where 1 <= it <= 100_000_000
