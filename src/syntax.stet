// The parts that contracts and lots are both made of: lines, names, numbers and units. A sheet's
// cells share the rule for no-break spaces, and the words for a bad number.
import scan { Scanner }
import unicode
import ./measurement { Level, Measurement, limit_sign }
import ./numeral { Numeral }
import ./problem { Mistake, Problem, Rejected }
import ./quantity { Quantity, percent }

const name_bytes = ascii_set_where(c => c is 'a'..='z' | 'A'..='Z' | '0'..='9' | '_')

const number_bytes = ascii_set("0123456789.")

pub const a_number = "a number such as 12 or 0.5"

const keywords: List<Text> = [
  "and", "deduct", "max", "min", "of", "result", "round", "weight", "when",
]

// Calls `read_line` with each line that has more than a comment, and with its number. It has to
// consume the whole line. A mistake doesn't stop the later lines from being read.
pub fn read_lines(text: Str, read_line: fn(edit Scanner, Int) fails Mistake) {
  var problems = List<Problem>()
  for index, line in with_plain_spaces(text.trim_prefix("\u{feff}")).lines() {
    var input = scan.new(line, scan.Comments { line: "#" })
    {
      check_comment(line)
      if input.skip_to_token() is none { continue }
      read_line(edit input, index + 1)
      if input.skip_to_token() is not none { fail expected("the end of the line", edit input) }
    } catch mistake {
      problems.push(Problem { line: index + 1, message: mistake.message })
    }
  }

  if not problems.is_empty() { fail Rejected { problems } }
}

// Text that's pasted from a certificate often has no-break spaces, which look like any other.
pub fn with_plain_spaces(text: Str) -> Text {
  claim result == text.replace("\u{a0}", " ").replace("\u{202f}", " ")

  // A sheet may have millions of cells, and nearly all of them need no search.
  if text.is_ascii() { return text }
  text.replace("\u{a0}", " ").replace("\u{202f}", " ")
}

// Some editors start a new line at these characters and others don't. What follows one in a comment
// may look like a clause to its author, so it can't be ignored.
fn check_comment(line: Str) {
  start = line.find('#') else return
  has_break = unicode.trim(line[start..]).chars.any(c => {
    c is '\r' | '\u{b}' | '\u{c}' | '\u{85}' | '\u{2028}' | '\u{2029}'
  })

  if has_break {
    fail Mistake {
      message: "a comment runs past an unusual line break: end lines with LF or CR LF",
    }
  }
}

// Returns the mistake of finding something else where `wanted` should be.
pub fn expected(wanted: Str, edit input: Scanner) -> Mistake {
  _ = input.skip_to_token()
  found = if input.rest.words().first() is some(word) { "'{word}'" } else { "the end of the line" }
  Mistake { message: "expected {wanted}, but found {found}" }
}

pub fn eat_keyword(edit input: Scanner, keyword: Str) -> Bool {
  input.eat_keyword(keyword, name_bytes)
}

pub fn read_keyword(edit input: Scanner, keyword: Str) {
  if not eat_keyword(edit input, keyword) { fail expected("'{keyword}'", edit input) }
}

pub fn read_symbol(edit input: Scanner, symbol: Str) {
  if not input.eat_token(symbol) { fail expected("'{symbol}'", edit input) }
}

pub fn is_at_number(edit input: Scanner) -> Bool {
  input.skip_to_token() is some(byte) and byte.is_digit()
}

// `wanted` describes the name, for the message if there's none.
pub fn read_name(edit input: Scanner, wanted: Str) -> Text {
  var ahead = input
  name = ahead.eat_word(name_bytes)
  is_name = name.get(0) is some(first) and first.is_letter() and not keywords.has(name)
  if not is_name { fail expected(wanted, edit input) }
  input = ahead
  name
}

pub fn read_number(edit input: Scanner) -> Numeral {
  var ahead = input
  number = Numeral.parse(ahead.eat_word(number_bytes)) else fail expected(a_number, edit input)
  if is_at_comma_in_number(ahead) { fail expected(a_number, edit input) }
  input = ahead
  number
}

// "12,500" and "1,5" are refused as a whole, and never read as two numbers.
fn is_at_comma_in_number(input: Scanner) -> Bool {
  input.rest.bytes is [',', next, ..] and next.is_digit()
}

// A unit is %, or a word such as kg or ml/100g.
pub fn read_unit(edit input: Scanner) -> Text {
  if input.eat_token(percent) { return percent }
  var ahead = input
  unit = ahead.eat_chars_while(c => unicode.is_letter(c) or c.is_digit() or c == '/')
  is_unit =
    unit.chars.first() is some(first) and unicode.is_letter(first) and not keywords.has(unit)
  if not is_unit { fail expected("a unit such as kg, % or ml/100g", edit input) }
  input = ahead
  unit
}

pub fn read_quantity(edit input: Scanner) -> Quantity {
  number = read_number(edit input)
  Quantity { number, unit: read_unit(edit input) }
}

// A bad number is reported from its `<`, so that it's never shown without it.
pub fn read_measurement(edit input: Scanner) -> Measurement {
  _ = input.skip_to_token()
  var ahead = input
  _ = ahead.eat(limit_sign)
  _ = ahead.eat_word(number_bytes)
  level = Level.parse(ahead.text_since(input.offset())) else fail expected(a_number, edit input)
  if is_at_comma_in_number(ahead) { fail expected(a_number, edit input) }
  input = ahead
  level.in_unit(read_unit(edit input))
}
