// Call numbers, such as "J 641.5945 ROS" and "FIC AUSTEN", and the order in which they're shelved.
import scan
import unicode
import ./folding

const digits = ascii_set("0123456789")
const digits_and_slashes = ascii_set("0123456789/")

// The digits after a decimal point. With no zeros at the end, equal fractions are spelled alike,
// and alphabetical order is numerical order.
type Fraction = Text where it.bytes.all(byte => byte.is_digit()) and it.bytes.last() != '0'

// One word or number of a call number, which sorts by these fields in turn. A number has no
// letters, so numbers come before words. A word is all in `letters`, even if it has digits.
pub type Part {
  pub readonly letters: Text = "",
  pub readonly whole: Int = 0,
  pub readonly fraction: Fraction = "",
}

pub Part is Equal, Ordered

pub fn Part.is_number(self) -> Bool { @letters.is_empty() }

// `label` is how it was written, and `parts` decides where it stands.
pub type CallNumber { pub readonly label: Text, pub readonly parts: List<Part> }
  where parts.size > 0

// Returns none if there's no letter or digit in it, or a number is too large to be real.
pub fn CallNumber.read(label: Str) -> CallNumber? {
  var parts = List<Part>()
  for word in split_words(label) { parts.push(try read_part(word)) }
  if parts.is_empty() { return none }
  CallNumber { label: unicode.trim(label), parts }
}

pub fn CallNumber.is_before(self, other: CallNumber) -> Bool { @parts < other.parts }

// Whether this is `start`, perhaps with more written after it. 599.75 WOL begins with 599, and
// FIC DICKENS with FIC D.
pub fn CallNumber.begins_with(self, start: CallNumber) -> Bool {
  last = start.parts.size - 1
  @parts.size > last
    and @parts[..last] == start.parts[..last]
    and @parts[last].begins_with(start.parts[last])
}

fn Part.begins_with(self, start: Part) -> Bool {
  if not start.is_number() { return @letters.starts_with(start.letters) }
  @is_number() and @whole == start.whole and @fraction.starts_with(start.fraction)
}

// How each of the parts is spelled, in capitals.
pub fn CallNumber.words(self) -> List<Text> { split_words(@label) }

fn split_words(label: Str) -> List<Text> {
  // This drops apostrophes, so one parts nothing, in O'BRIEN or in 641'.5.
  plain = unicode.upper(folding.folded(label))
  var words = List<Text>(), scanner = scan.new(plain)
  loop {
    _ = scanner.eat_chars_while(char => not is_letter_or_digit(char))
    first = scanner.peek() else return words
    if first.is_digit() {
      whole = scanner.eat_while(digits)
      words.push("{whole}{eat_decimals(edit scanner)}")
    } else if words.is_empty() {
      words.push(scanner.eat_chars_while(unicode.is_letter))  // A prefix may touch its number.
    } else {
      // A later prefix that touches its number, as in REF q641.5, looks like an author's mark. It's
      // read as one, with its decimals.
      var word: Text = scanner.eat_chars_while(is_letter_or_digit)
      if word[word.size - 1].is_digit() { word += eat_decimals(edit scanner) }
      words.push(word)
    }
  }
}

fn is_letter_or_digit(char: Char) -> Bool { char.is_digit() or unicode.is_letter(char) }

// Returns a point with the digits after it, or nothing if those don't come next. Catalogers mark
// where a number may be shortened, as in 641/.5/945, so a slash here doesn't end it. The
// point may be written as a comma.
fn eat_decimals(edit scanner: scan.Scanner) -> Text {
  if not (scanner.eat(".") or scanner.eat(",") or scanner.eat("/.") or scanner.eat("/,")) {
    return ""
  }

  decimals = scanner.eat_while(digits_and_slashes).replace("/", "")
  if decimals.is_empty() { "" } else { ".{decimals}" }
}

fn read_part(word: Str) -> Part? {
  (start, decimals) = word.cut('.')
  fraction = without_last_zeros(decimals else "")
  if start[0].is_digit() { return Part { whole: try start.to_int(), fraction } }
  point = if fraction.is_empty() { "" } else { "." }
  Part { letters: "{spelled_for_sorting(start)}{point}{fraction}" }
}

// The digits of an author's mark sort as a fraction, as text does. A space is before any digit, so
// one that sets off the letters after them keeps S54M ahead of S541.
fn spelled_for_sorting(word: Str) -> Text {
  var spelling = "", follows_digit = false
  for char in word.chars {
    if follows_digit and unicode.is_letter(char) { spelling.push(' ') }
    spelling.push_char(char)
    follows_digit = char.is_digit()
  }

  spelling
}

fn without_last_zeros(fraction: Str) -> Str {
  var kept = fraction
  while kept.strip_suffix("0") is some(shorter) { kept = shorter }
  kept
}

spec fn power_of_ten(places: Int) -> Int {
  claim result >= 1

  if places <= 0 { 1 } else { 10 * power_of_ten(places - 1) }
}

// What the digits after a point are worth, to so many places. To 4 places, .6 is 6000.
spec fn worth(fraction: [u8], places: Int) -> Int {
  if places <= 0 or fraction.size == 0 { return 0 }
  (Int(fraction[0]) - 48) * power_of_ten(places - 1) + worth(fraction[1..], places - 1)
}

// If two call numbers agree up to a number's decimal point, the smaller fraction stands first,
// however long it is and whatever follows it.
pub proof fn smaller_fraction_stands_first(a: CallNumber, b: CallNumber, at: Size, places: Size) {
  require at < a.parts.size, at < b.parts.size, a.parts[..at] == b.parts[..at]
  require a.parts[at].is_number(), b.parts[at].is_number(), a.parts[at].whole == b.parts[at].whole
  require a.parts[at].fraction.size <= places, b.parts[at].fraction.size <= places
  require worth(a.parts[at].fraction.bytes, places) < worth(b.parts[at].fraction.bytes, places)
  claim a.is_before(b) and not b.is_before(a)

  spelling_follows_worth(a.parts[at].fraction.bytes, b.parts[at].fraction.bytes, places)
}

proof fn spelling_follows_worth(a: [u8], b: [u8], places: Int) {
  require a.all(byte => byte.is_digit()), b.all(byte => byte.is_digit())
  require worth(a, places) < worth(b, places)
  claim a.less(b)

  if places > 0 and a.size > 0 and b.size > 0 {
    is_below_one(b[1..], places - 1)
    if a[0] == b[0] { spelling_follows_worth(a[1..], b[1..], places - 1) }
  }
}

proof fn is_below_one(fraction: [u8], places: Int) {
  require fraction.all(byte => byte.is_digit())
  claim 0 <= worth(fraction, places) < power_of_ten(places)

  if places > 0 and fraction.size > 0 { is_below_one(fraction[1..], places - 1) }
}

// Shelf order never goes in a circle, so call numbers can be sorted and searched by it.
pub proof fn order_is_consistent(a: CallNumber, b: CallNumber, c: CallNumber) {
  claim not (a.is_before(b) and b.is_before(a))
  claim if a.is_before(c) { a.is_before(b) or b.is_before(c) }
}

// The call numbers that begin with `start` stand together, straight after it.
pub proof fn beginnings_stand_together(start: CallNumber, between: CallNumber, end: CallNumber) {
  require start.is_before(between), not end.is_before(between), end.begins_with(start)
  claim between.begins_with(start)
}
