// The kinds of value that people send. Each is checked as it's read.
import unicode

pub type Name = Text
  where it.char_count() <= 100 and not unicode.trim(it).is_empty(), "must have 1 to 100 characters"
