// The line that begins an entry, such as "2027-01-03 Reef".
import time
import unicode

pub data Heading { date: time.Date, tank: Text }

// A heading has no comment, since tanks have names like "Tank #2".
pub fn parse_heading(line: Str) -> Heading? {
  words = unicode.words(line)
  if words.size < 2 { return none }
  Heading { date: try time.Date.parse(words[0]), tank: words[1..].join(" ") }
}
