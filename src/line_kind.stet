// Tells the headings, readings and comments of a diary apart, by their indents, dates and # signs.
import unicode

pub type LineKind = ignored | commented_heading | heading | reading

// Whatever might be meant as a heading counts as one, even if it can't be read. Otherwise the
// readings under it would be filed under the tank above.
pub fn kind_of(line: Str) -> LineKind {
  // The claims below go by this function, so it has to say for itself that it hides no reading.
  spec first = without_indent(line).bytes.first()
  claim (result is :ignored | :commented_heading) == (first is none | some('#'))
  claim if first is some('0'..='9') { result == :heading }
  claim if is_dated(line) { result is :heading | :commented_heading }

  text = without_indent(line)
  if text.is_empty() or text.starts_with("#") {
    return if is_commented_heading(line) { :commented_heading } else { :ignored }
  }

  is_heading = text == line or text[0].is_digit() or has_date(line.cut('#').0)
  if is_heading { :heading } else { :reading }
}

fn without_indent(line: Str) -> Str {
  claim line.ends_with(result)
  claim every at in 0..line.size - result.size { line[at] is not '!'..='~' }
  claim result.bytes.first() is not some(' ' | '\t')

  unicode.split_prefix_where(line, char => char.is_space()).1
}

fn is_commented_heading(line: Str) -> Bool {
  claim every at in 0..line.size {
    if is_date_at(line, at)
        and line[0] == '#'
        and every i in 0..at { line[i] is '#' | ' ' | '\t' } {
      result
    }
  }

  line.starts_with("#")
    and starts_with_date(unicode.split_prefix_where(line, char => char == '#' or char.is_space()).1)
}

fn has_date(text: [u8]) -> Bool {
  claim result == any at in 0..text.size { is_date_at(text, at) }

  for at in 0..text.size {
    if starts_with_date(text[at..]) { return true }
  }

  false
}

// Only the shape counts, since a heading with a slip in its date still ends the entry above.
fn starts_with_date(text: [u8]) -> Bool {
  claim result == is_date_at(text, 0)

  [y1, y2, y3, y4, '-', m1, m2, '-', d1, d2, ..] = text else return false
  [y1, y2, y3, y4, m1, m2, d1, d2].all(byte => byte.is_digit())
}

spec fn is_date_at(text: [u8], at: Int) -> Bool {
  0 <= at <= text.size - 10 and every i in 0..10 {
    if i is 4 | 7 { text[at + i] == '-' } else { '0' <= text[at + i] <= '9' }
  }
}

// It has a date before any comment, or it's an unindented comment that begins with one.
pub spec fn is_dated(line: [u8]) -> Bool {
  any at in 0..line.size {
    spec has_no_comment = every i in 0..at { line[i] != '#' }
    spec has_only_signs = every i in 0..at { line[i] is '#' | ' ' | '\t' }
    is_date_at(line, at) and (has_no_comment or (line[0] == '#' and has_only_signs))
  }
}
