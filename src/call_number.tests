import ./helpers { call, library_in }
import ./screens { rows_after }

fn is_in_order(labels: [Str]) -> Bool {
  for at, earlier in labels {
    for later in labels[at + 1..] {
      if not call(earlier).is_before(call(later)) { return false }
      if call(later).is_before(call(earlier)) { return false }
    }
  }

  true
}

test "digits after the point sort as a fraction, so a longer number can come first" {
  expect is_in_order(["641 ZED", "641.05 A", "641.5 ZED", "641.5945 A", "641.6 A", "642"])
  expect is_in_order(["641.59999999999999999999999999", "641.6"])
}

test "they sort as a fraction when a second prefix touches the number too" {
  expect is_in_order(["REF q641 ZED", "REF q641.5945 A", "REF q641.6 A", "REF q642"])
  expect call("REF q641.50 A").parts == call("REF q641.5 A").parts
}

test "each collection stands together" {
  expect is_in_order(["999 Z", "FIC ADAMS", "FIC ZOLA", "J 001", "J 999", "J FIC DAHL", "REF 031"])
}

test "an author's mark sorts as a fraction, and a volume or a year as a whole number" {
  expect is_in_order(["813 S5", "813 S54", "813 S6", "813 SMI", "813 SMITH"])
  expect is_in_order(["031 WOR", "031 WOR v.2", "031 WOR v.10", "031 WOR v. 100"])
  expect is_in_order(["914 LON 999", "914 LON 2019"])
}

test "the letters after an author's mark count only once its digits are the same" {
  expect is_in_order(["813 S5z", "813 S54", "813 S54 v.2", "813 S54a", "813 S54m", "813 S541a"])
}

test "a comma between two digits is a decimal point" {
  expect is_in_order(["641.1", "641,5945", "641,6", "641,86"])
  expect is_in_order(["FIC TOL v.1", "FIC TOL v.1,2", "FIC TOL v.3", "FIC TOL v.10,11"])
}

test "a comma beside a slash or an apostrophe is a decimal point too" {
  expect call(each("641/,5", "641',5", "641,/5", "641,'5")).words() == ["641.5"]
}

test "any other comma parts words" {
  expect is_in_order(["914, 2024", "914.1"])
  expect call(each("914, 2024", "914 ,2024", "914,,2024", "914, '2024")).words() == ["914", "2024"]
  expect call(",641,ROS,2,").words() == ["641", "ROS", "2"]
}

test "a space ends a number, and a volume needs a point or a space before its own" {
  expect is_in_order(["641.594 5", "641.5941", "641.5945"])
  expect is_in_order(["031 WOR v.2", "031 WOR v 3", "031 WOR v.10", "031 WOR v 11"])
  expect is_in_order(["031 WOR v10", "031 WOR v2"])
}

test "case, accents, spacing and spare zeros don't move a book" {
  label = each("j641.5 émi", " J  641.50  EMI ", "J 641'.5EMI", "J/641./5 .EMI", "J 0641.5 E'MI")
  expect call(label).parts == call("J 641.5 EMI").parts
  expect call("5.133").parts == call("005.133").parts
}

test "a slash between words parts them" {
  expect call("J/FIC/DAH").words() == ["J", "FIC", "DAH"]
  expect is_in_order(["031 WOR 2019/20", "031 WOR 2021", "031 X v.1/2", "031 X v.3"])
}

type Break = Char where it is ' ' | '/' | '-' | ',' | ':' | '#' | '(' | '_'

// A number with decimals isn't put before another, since 641.5/945 is one number.
table Word | text: Str {
  prefix   | "FIC"
  letter   | "J"
  mark     | "S54M"
  number   | "2019"
  decimals | "641.5 A"
}

test "any punctuation between words parts them as a space does" (words: List<(Break, Word)>) {
  var punctuated = "REF", spaced = "REF"
  for (separator, word) in words {
    // A comma between digits would be a decimal point, so that one has a space after it.
    is_between_digits = punctuated[punctuated.size - 1].is_digit() and word.text[0].is_digit()
    punctuated += if separator == ',' and is_between_digits { ", " } else { "{separator}" }
    punctuated += word.text.replace(" ", "{separator}")
    spaced += " {word.text}"
  }

  expect call(punctuated).words() == spaced.words().map(word => "{word}")
}

table Piece  | text: Str | is_digit: Bool {
  zero       | "0"       | true
  five       | "5"       | true
  wide_six   | "６"      | true
  letter     | "S"       | false
  comma      | ","       | false
  point      | "."       | false
  space      | " "       | false
  slash      | "/"       | false
  apostrophe | "'"       | false
}

// Passes over slashes and apostrophes.
fn leads_to_digit(pieces: [Piece]) -> Bool {
  pieces.first_where(piece => piece is not :slash | :apostrophe)?.is_digit == true
}

test "a comma is read as a point between digits, and as a space anywhere else" (
  pieces: List<Piece>,
) {
  start = each("641", "J", "REF q641", "FIC TOL v.1")
  var written: Text = start, meant: Text = start, follows_digit = start != "J"
  for at, piece in pieces {
    is_between_digits = follows_digit and leads_to_digit(pieces[at + 1..])
    written += piece.text
    meant += if piece is not :comma { piece.text } else if is_between_digits { "." } else { " " }
    if piece is not :slash | :apostrophe { follows_digit = piece.is_digit }
  }

  expect split_words(written) == split_words(meant)
}

test "no label changes if its points are written as commas" (pieces: List<Piece>) {
  label = each("641", "J", "REF q641", "FIC TOL v.1") + pieces.map(piece => piece.text).join("")
  expect split_words(label.replace(".", ",")) == split_words(label)
}

test "the marks where a number may be shortened don't change it" (pieces: List<Digit>) {
  mark = each("/", "'", "′")
  marked = pieces.map(digit => "{mark}{digit}").join("")
  plain = pieces.map(digit => "{digit}").join("")
  expect call("641{each("", mark)}.5{marked} ROS").words() == ["641.5{plain}", "ROS"]
}

expect call(" j641.50 Ros v.2 ").words() == ["J", "641.50", "ROS", "V", "2"]
expect call(" j641.50 Ros ").label == "j641.50 Ros"
expect CallNumber.read(each("", "  ", "...", "99999999999999999999")) is none

type Digit = Int where 0 <= it <= 9

fn billionths(fraction: [Digit]) -> Int {
  var total = 0
  for place, digit in fraction { total += digit * 10.pow(8 - place) }
  total
}

test "written fractions sort as their values do, whatever is around them" (
  first: List<Digit>,
  second: List<Digit>,
) {
  (a, b) = (first.first_items(9), second.first_items(9))
  start = each("", "J ", "J", "J REF ", "REF q", "J REF q", "J-", "J.")
  end = each(" ROS", "ROS", ".R67", " 2024", "")
  a_call = call("{start}641.{a.map(digit => "{digit}").join("")}{end}")
  b_call = call("{start}641.{b.map(digit => "{digit}").join("")}{end}")
  expect a_call.is_before(b_call) == (billionths(a) < billionths(b))
}

type Letter = Char where it is 'A' | 'M' | 'Z'
type Letters = List<Letter> where it.size <= 2

// An author's mark, such as S54m. Its digits are never 0, as in the tables that they come from.
type MarkDigit = Digit where 1 <= it <= 3
type MarkDigits = List<MarkDigit> where 1 <= it.size <= 4
data Mark { initial: Letter, digits: MarkDigits, work: Letters }

fn Mark.text(self) -> Text {
  digits = @digits.map(digit => "{digit}").join("")
  "{@initial}{digits}{@work.map(letter => "{letter}").join("")}"
}

fn Mark.rank(self) -> (Char, Int, Letters) {
  (@initial, billionths(@digits.map(digit => Digit(digit))), @work)
}

test "marks sort by their initial, then their fraction, and then the rest" (a: Mark, b: Mark) {
  start = each("813.54", "J 813", "FIC")
  expect call("{start} {a.text()}").is_before(call("{start} {b.text()}")) == (a.rank() < b.rank())
}

test "any text is refused, or has a word for each part" (label: Text) {
  if CallNumber.read(label) is some(found) {
    expect found.words().size == found.parts.size
    expect call(found.words().join(" ")).parts == found.parts
  }
}

test "a spreadsheet's decimal commas are read as points, and shown as they were written" {
  holdings = """
    call number;title;author;status
    641,5945 HAZ;Pasta;;in
    641.6 JON;Rice;;in
    641,86 LEE;Cakes;;in
    641,3 KAY;Food;;in
    614,4 SNO;Cholera;;in
    """
  shelves = "shelf;first;last\nH;600;629\nA;641;641,4\nB;641,5;641,7\nC;641,8;641,9"
  library = library_in(holdings, shelves)
  expect rows_after(library, "")[4..9] == [
    "H 614,4 SNO Cholera",
    "A 641,3 KAY Food",
    "B 641,5945 HAZ Pasta",
    "B 641.6 JON Rice",
    "C 641,86 LEE Cakes",
  ]

  rows = rows_after(library, "/pasta\r\r")
  expect rows[4..7] == [
    "C Missed decimal point as a whole number, it follows 641,86 LEE",
    "H Swapped digits read as 614.5945 HAZ",
    "A Ignored decimals read as 641 HAZ",
  ]
  expect rows[8] == "1 of 3. Shelf C: 641,8 to 641,9"
}

test "a decimal comma may follow a slash or an apostrophe" {
  holdings = """
    call number,title,author,status
    "641/,5 HAZ",Pasta,,in
    "641',5 JON",Rice,,in
    """
  library = library_in(holdings, "shelf,first,last\nA,641,641.4\nB,641.5,641.9")
  expect rows_after(library, "")[4..6] == ["B 641/,5 HAZ Pasta", "B 641',5 JON Rice"]
}

test "a raised point or an accent ends a number" {
  holdings = """
    call number,title,author,status
    641.52,Brunch,,in
    641.5´945,Pasta,,in
    641.1,Vitamins,,in
    641·57,Catering,,in
    """
  library = library_in(holdings, "shelf,first,last\nA,641,641.4\nB,641.5,641.9")
  expect rows_after(library, "")[4..8]
    == ["A 641·57 Catering", "A 641.1 Vitamins", "B 641.5´945 Pasta", "B 641.52 Brunch"]
}
