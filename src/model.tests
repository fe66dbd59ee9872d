// A slow, plain library to compare the real one with. It has its own order, ranges and slips, and
// uses the real code only to load the same books in `real_library`.
import ./helpers
import ./library { Book, Library, Status }
import ./slips { Kind }

// There are few of each part, so that ties and close neighbors are common.
table Class | prefixes: Str | whole: Text {
  cooking   | ""            | "641"
  medicine  | ""            | "614"
  junior    | "J"           | "641"
  reference | "REF"         | "641"
  fiction   | "FIC"         | ""
  j_fiction | "J FIC"       | ""
  easy      | "J E"         | ""
}

type Digit = Int where it is 0 | 1 | 5 | 6 | 8 | 9
type Decimals = List<Digit> where it.size <= 4
type Letter = Char where it is 'A' | 'M' | 'Z'
type Author = List<Letter> where it.size <= 4

// The author's full name, and where it's filed. A label's `author` is only a mark.
table Writer | name: Str  | order: Int {
  blank      | ""         | 0
  zoe_ames   | "Zoe Ames" | 1
  ann_lee    | "Ann Lee"  | 2
  lee_ann    | "LEE, Ann" | 2
  al_young   | "Al Young" | 3
}

type Work = Int where 0 <= it <= 2

pub data Holding {
  class: Class,
  decimals: Decimals,
  author: Author,
  writer: Writer,
  work: Work,
  status: Status,
}

pub type Holdings = List<Holding> where it.size <= 12

// `digits` has no point. It's empty for fiction, and otherwise starts with the three before it.
pub data Label { prefixes: List<Text>, digits: Text, author: Text }

pub fn Label.text(self) -> Text {
  number = if @digits.size > 3 { "{@digits[..3]}.{@digits[3..]}" } else { @digits }
  spaced(@prefixes + [number, @author])
}

// Shelf order is the alphabetical order of these, since every number is padded to seven digits.
fn Label.key(self) -> Text {
  number = if @digits.is_empty() { "" } else { @digits.pad_end(7, '0') }
  spaced(@prefixes + [number, @author])
}

fn spaced(words: [Text]) -> Text { words.filter(word => not word.is_empty()).join(" ") }

// Each shelf's name and range, then its first key and the first that's beyond it. There are gaps,
// and shelves inside others.
const shelves: [(Str, Str, Str); 21] = [
  ("400-599", "400", "600"),
  ("600-614.5", "600", "6146"),
  ("614.51-614.56", "61451", "61457"),
  ("614.6-619", "6146", "620"),
  ("640-641.1", "640", "6412"),
  ("641.5-641.58", "6415", "64159"),
  ("641.59-641.6", "64159", "6417"),
  ("641.61-641.65", "64161", "64166"),
  ("641.651-641.656", "641651", "641657"),
  ("641.8-699", "6418", "700"),
  ("FIC A-FIC AM", "FIC A", "FIC AN"),
  ("FIC AZ-FIC Z", "FIC AZ", "FID"),
  ("FIC ZA-FIC ZA", "FIC ZA", "FIC ZB"),
  ("J 600-J 641.5", "J 600", "J 6416"),
  ("J 641.6-J 999", "J 6416", "J A"),
  ("J E A-J E MA", "J E A", "J E MB"),
  ("J E MM-J E Z", "J E MM", "J F"),
  ("J FIC A-J FIC M", "J FIC A", "J FIC N"),
  ("J FIC MA-J FIC MM", "J FIC MA", "J FIC MN"),
  ("REF 600-REF 641.1", "REF 600", "REF 6412"),
  ("REF 641.5-REF 999", "REF 6415", "REF A"),
]

// Of the ranges that cover it, the one that starts last.
fn Label.shelf(self) -> Size? {
  key = @key()
  shelves.find_last_where(((_, first, beyond)) => first <= key[..] < beyond)
}

pub data Copy { title: Text, writer: Writer, label: Label, status: Status }

type Order = (Text, Int, Text)

// Where it would stand if it had this label.
fn Copy.order_as(self, label: Label) -> Order { (label.key(), @writer.order, @title) }

fn Copy.order(self) -> Order { @order_as(@label) }

// In the order given. Each title is unique, and is b and two digits.
fn copies_of(holdings: [Holding]) -> List<Copy> {
  var copies = List<Copy>()
  for at, holding in holdings {
    (whole, author) = (holding.class.whole, holding.author.map(letter => "{letter}").join(""))
    decimals = holding.decimals.map(digit => "{digit}").join("")
    label = Label {
      prefixes: holding.class.prefixes.words().map(word => "{word}"),
      digits: if whole.is_empty() { "" } else { whole + decimals },
      author: if whole.is_empty() and author.is_empty() { "M" } else { author },
    }

    title = "b{(holding.work * 20 + at).zero_pad(2)}"
    copies.push(Copy { title, writer: holding.writer, label, status: holding.status })
  }

  copies
}

pub fn real_library(holdings: [Holding]) -> Library {
  books = copies_of(holdings).map(
    one => Book(
      call: helpers.call(one.label.text()),
      title: one.title,
      author: one.writer.name,
      status: one.status,
    )
  )

  Library.new(books, helpers.shelves_of(shelves.map(shelf => shelf.0)))
}

pub fn in_shelf_order(holdings: [Holding]) -> List<Copy> {
  copies_of(holdings).sorted_by(one => one.order())
}

// The titles on each side of a place, in shelf order.
pub data Sides { left: List<Text>, right: List<Text> }

fn sides(copies: [Copy], sought: Copy, shelf: Size?, is_left: fn(Copy) -> Bool) -> Sides {
  var found = Sides { left: [], right: [] }
  for one in copies {
    if one == sought or one.status is not :checked_in { continue }
    if shelf is not none and one.label.shelf() != shelf { continue }
    if is_left(one) { found.left.push(one.title) } else { found.right.push(one.title) }
  }

  found
}

pub fn proper_sides(copies: [Copy], sought: Copy) -> Sides {
  sides(copies, sought, sought.label.shelf(), one => one.order() < sought.order())
}

pub data Place { shelf: Text, kind: Kind, filed_as: Text, sides: Sides }

// The other shelves to check, likeliest first.
pub fn places(copies: [Copy], sought: Copy) -> List<Place> {
  var found = List<Place>(), seen = [sought.label.shelf()].list()
  for kind in Kind.all {
    for label in after_slip(kind, sought.label, copies) {
      shelf = label.shelf() else continue
      if seen.has(shelf) { continue }
      seen.push(shelf)
      near = sides(copies, sought, shelf, one => {
        one.label.key() < label.key()
          or (one.label.key() == label.key() and kind is not :missed_point_early)
      })

      found.push(Place { shelf: shelves[shelf].0, kind, filed_as: label.text(), sides: near })
    }
  }

  found
}

fn after_slip(kind: Kind, own: Label, copies: [Copy]) -> List<Label> {
  var found = List<Label>()
  digits = own.digits
  match kind {
    :overlooked_prefix => for at in 0..own.prefixes.size {
      found.push(Label { ..own, prefixes: own.prefixes[..at] + own.prefixes[at + 1..] })
    }
    :missed_point_late => for other in reverse peers(own, copies) {
      if as_whole(other) < as_whole(own) {
        return if other.key() > own.key() { [other] } else { [] }
      }
    }
    :missed_point_early => for other in peers(own, copies) {
      if as_whole(other) > as_whole(own) {
        return if other.key() < own.key() { [other] } else { [] }
      }
    }
    :swapped_digits => for at in reverse 1..digits.size {
      found.push(Label { ..own, digits: swapped(digits, at) })
    }
    :ignored_decimals => found.push(Label { ..own, digits: digits.first_bytes(3) })
    :skipped_digit => for at in reverse 3..digits.size {
      found.push(Label { ..own, digits: "{digits[..at]}{digits[at + 1..]}" })
    }
    :swapped_letters => for at in reverse 1..min(own.author.size, 3) {
      found.push(Label { ..own, author: swapped(own.author, at) })
    }
    :look_alike_digit => for at in reverse 0..digits.size {
      for other in 0..=9 {
        if "08 80 17 71 38 83 56 65 68 86".contains("{digits[at..at + 1]}{other}") {
          found.push(Label { ..own, digits: "{digits[..at]}{other}{digits[at + 1..]}" })
        }
      }
    }
  }

  found
}

fn swapped(text: Str, at: Size) -> Text {
  "{text[..at - 1]}{text[at..at + 1]}{text[at - 1..at]}{text[at + 1..]}"
}

// The books that are in, and differ from `own` only after the point.
fn peers(own: Label, copies: [Copy]) -> List<Label> {
  copies.filter(one => one.status is :checked_in).map(one => one.label).filter(other => {
    not own.digits.is_empty()
      and other.prefixes == own.prefixes
      and other.digits.starts_with(own.digits[..3])
  })
}

fn as_whole(label: Label) -> Int { "0{label.digits[3..]}".to_int() else panic("they're digits") }
