// A slow, plain library to compare the real one with. It has its own order, ranges and slips, and
// uses the real code only to load the same books in `real_library`.
import ./helpers
import ./library { Book, Library, Status }
import ./slips { Kind }

// There are few of each part, so that ties and close neighbors are common.
// Several shelves start within each `crowded` label, or at one that it can be misread as.
table Class | prefixes: Str | whole: Text | crowded: (Str, Str) {
  cooking   | ""            | "641"       | ("6", "")
  medicine  | ""            | "614"       | ("6", "")
  junior    | "J"           | "641"       | ("6", "")
  reference | "REF"         | "641"       | ("6", "")
  fiction   | "FIC"         | ""          | ("", "ZA")
  j_fiction | "J FIC"       | ""          | ("", "ZA")
  easy      | "J E"         | ""          | ("", "MM")
}

type Digit = Int where it is 0 | 1 | 5 | 6 | 8 | 9
type Decimals = List<Digit> where it.size <= 4
type Letter = Char where it is 'A' | 'M' | 'Z'
type Author = List<Letter> where it.size <= 4

// The author's full name, and where it's filed. A label's `author` is only a mark.
table Writer | written: Str | order: Int {
  blank      | ""           | 0
  zoe_ames   | "Zoe Ames"   | 1
  ann_lee    | "Ann Lee"    | 2
  lee_ann    | "LEE, Ann"   | 2
  al_young   | "Al Young"   | 3
}

type Work = Int where 0 <= it <= 2

pub data Holding {
  class: Class,
  decimals: Decimals,
  author: Author,
  is_crowded: Bool,  // has its class's crowded label, in place of those two
  writer: Writer,
  work: Work,
  status: Status,
}

pub type Holdings = List<Holding> where it.size <= 12

// `digits` has no point. It's empty for fiction, and otherwise starts with the three before it.
pub data Label { prefixes: List<Text>, digits: Text, author: Text }

pub fn Label.text(self) -> Text {
  number = if @digits.size > 3 { "{@digits[..3]}.{@digits[3..]}" } else { @digits }
  spaced(@prefixes + [number, @author])
}

// Shelf order is the alphabetical order of these, since every number is padded to seven digits.
fn Label.key(self) -> Text {
  number = if @digits.is_empty() { "" } else { @digits.pad_end(7, '0') }
  spaced(@prefixes + [number, @author])
}

fn spaced(words: [Text]) -> Text { words.filter(word => not word.is_empty()).join(" ") }

// Each shelf's name and range, then its first key and the first that's beyond it. There are gaps,
// shelves inside others, and shelves that start at an author or a title.
const shelves: [(Str, Str, Str); 27] = [
  ("400-599", "400", "600"),
  ("600-614.5", "600", "6146"),
  ("614.51-614.56", "61451", "61457"),
  ("614.6-614.6;Ann Lee", "6146", "6147"),
  ("614.6-619;Al Young;b20", "6146", "620"),
  ("640-641.1", "640", "6412"),
  ("641.5-641.58", "6415", "64159"),
  ("641.59-641.6", "64159", "6417"),
  ("641.6-641.6;;b21", "6416", "6417"),
  ("641.6-641.6;Lee, Ann", "6416", "6417"),
  ("641.6-641.6;Ann Lee;b22", "6416", "6417"),
  ("641.61-641.65", "64161", "64166"),
  ("641.651-641.656", "641651", "641657"),
  ("641.8-699", "6418", "700"),
  ("FIC A-FIC AM", "FIC A", "FIC AN"),
  ("FIC AZ-FIC Z", "FIC AZ", "FID"),
  ("FIC ZA-FIC ZA;Zoe Ames;b02", "FIC ZA", "FIC ZB"),
  ("FIC ZA-FIC ZA;Al Young", "FIC ZA", "FIC ZB"),
  ("J 600-J 641.5", "J 600", "J 6416"),
  ("J 641.6-J 999", "J 6416", "J A"),
  ("J E A-J E MA", "J E A", "J E MB"),
  ("J E MM-J E MM", "J E MM", "J E MN"),
  ("J E MM-J E Z;Ann Lee", "J E MM", "J F"),
  ("J FIC A-J FIC M", "J FIC A", "J FIC N"),
  ("J FIC MA-J FIC MM", "J FIC MA", "J FIC MN"),
  ("REF 600-REF 641.1", "REF 600", "REF 6412"),
  ("REF 641.5-REF 999", "REF 6415", "REF A"),
]

pub data Copy { title: Text, writer: Writer, label: Label, status: Status }

type Order = (Text, Int, Text)

fn Copy.order(self) -> Order { (@label.key(), @writer.order, @title) }

fn start_of(shelf: Size) -> Order {
  (name, first, _) = shelves[shelf]
  pieces = name.split(';').list()
  writer = Writer.all.first_where(one => one.written.equals_no_case_ascii(pieces.get(1) else ""))
    else panic("it's one of the writers")
  digit_count = first.bytes.count(byte => byte.is_digit())
  key = if digit_count == 0 { "{first}" } else { first + "0".repeat(7 - digit_count) }
  (key, writer.order, "{pieces.get(2) else ""}")
}

// Of the shelves that cover its label, the last to start at or before it, or else the first.
fn Copy.shelf(self) -> Size? {
  key = @label.key()
  var found: Size? = none
  for at, (_, first, beyond) in shelves {
    if first <= key[..] < beyond and (found is none or start_of(at) <= @order()) { found = at }
  }

  found
}

// In the order given. Each title is unique, and is b and two digits.
fn copies_of(holdings: [Holding]) -> List<Copy> {
  var copies = List<Copy>()
  for at, holding in holdings {
    whole = holding.class.whole
    var decimals = holding.decimals.map(digit => "{digit}").join("")
    var author = holding.author.map(letter => "{letter}").join("")
    if holding.is_crowded {
      (decimals, author) = ("{holding.class.crowded.0}", "{holding.class.crowded.1}")
    }

    label = Label {
      prefixes: holding.class.prefixes.words().map(word => "{word}"),
      digits: if whole.is_empty() { "" } else { whole + decimals },
      author: if whole.is_empty() and author.is_empty() { "M" } else { author },
    }

    title = "b{(holding.work * 20 + at).zero_pad(2)}"
    copies.push(Copy { title, writer: holding.writer, label, status: holding.status })
  }

  copies
}

pub fn real_library(holdings: [Holding]) -> Library {
  books = copies_of(holdings).map(
    one => Book(
      call: helpers.call(one.label.text()),
      title: one.title,
      author: one.writer.written,
      status: one.status,
    )
  )

  Library.new(books, helpers.shelves_of(shelves.map(shelf => shelf.0)))
}

pub fn in_shelf_order(holdings: [Holding]) -> List<Copy> {
  copies_of(holdings).sorted_by(one => one.order())
}

// The titles on each side of a place, in shelf order.
pub data Sides { left: List<Text>, right: List<Text> }

fn sides(copies: [Copy], sought: Copy, shelf: Size?, is_left: fn(Copy) -> Bool) -> Sides {
  var found = Sides { left: [], right: [] }
  for one in copies {
    if one == sought or one.status is not :checked_in { continue }
    if shelf is not none and one.shelf() != shelf { continue }
    if is_left(one) { found.left.push(one.title) } else { found.right.push(one.title) }
  }

  found
}

pub fn proper_sides(copies: [Copy], sought: Copy) -> Sides {
  sides(copies, sought, sought.shelf(), one => one.order() < sought.order())
}

// `edge` is blank unless the slip falls in a gap, and is then "after" or "before" and a title.
pub data Place { shelf: Text, kind: Kind, named_label: Text, edge: Text = "", sides: Sides }

// The other shelves to check, likeliest first.
pub fn places(copies: [Copy], sought: Copy) -> List<Place> {
  var found = List<Place>(), seen = List<Text>()
  if sought.shelf() is some(home) { seen.push(shelves[home].0) }
  for kind in Kind.all {
    for stand_in in after_slip(kind, sought, copies) {
      for place in put_down(kind, stand_in, sought, copies) {
        if seen.has(place.shelf) { continue }
        seen.push(place.shelf)
        found.push(place)
      }
    }
  }

  found
}

fn put_down(kind: Kind, stand_in: Copy, sought: Copy, copies: [Copy]) -> List<Place> {
  shelf = stand_in.shelf() else {
    is_misread = kind is not :only_the_label | :missed_point_late | :missed_point_early
    return if is_misread { beside_gap(kind, stand_in.label, sought, copies) } else { [] }
  }

  near = sides(copies, sought, shelf, one => {
    if kind is :only_the_label { return one.label.key() <= sought.label.key() }
    one.order() < stand_in.order()
      or (one.order() == stand_in.order() and kind is not :missed_point_early)
  })

  [Place { shelf: shelves[shelf].0, kind, named_label: stand_in.label.text(), sides: near }]
}

// Beside the nearest book on each side that's standing on a shelf, if it's in the same collection.
fn beside_gap(kind: Kind, misread: Label, sought: Copy, copies: [Copy]) -> List<Place> {
  others =
    copies.filter(one => one != sought and one.status is :checked_in and one.shelf() is not none)
  earlier = others.filter(one => one.label.key() < misread.key()).max_by(one => one.order())
  later = others.filter(one => one.label.key() > misread.key()).min_by(one => one.order())
  var found = List<Place>()
  for (word, nearest) in [("after", earlier), ("before", later)] {
    book = nearest else continue
    if book.label.collection() != misread.collection() { continue }
    found.push(Place {
      shelf: shelves[book.shelf() else panic("it has one")].0,
      kind,
      named_label: misread.text(),
      edge: "{word} {book.title}",
      sides: sides(copies, sought, book.shelf(), one => one.label.key() < misread.key()),
    })
  }

  found
}

fn Label.collection(self) -> (List<Text>, Bool) { (@prefixes, @digits.is_empty()) }

// The books that it ends up beside, or the book itself with each misread label.
fn after_slip(kind: Kind, sought: Copy, copies: [Copy]) -> List<Copy> {
  var found = List<Label>()
  own = sought.label
  digits = own.digits
  match kind {
    :only_the_label => return copies
      .filter(one => one.label.key() == own.key())
      .sorted_by(one => one.shelf() else 0)
      .map(one => Copy { ..one, label: own })
    :overlooked_prefix => for at in 0..own.prefixes.size {
      found.push(Label { ..own, prefixes: own.prefixes[..at] + own.prefixes[at + 1..] })
    }
    :missed_point_late => for other in reverse peers(own, copies) {
      if as_whole(other.label) < as_whole(own) {
        return if other.label.key() > own.key() { [other] } else { [] }
      }
    }
    :missed_point_early => for other in peers(own, copies) {
      if as_whole(other.label) > as_whole(own) {
        return if other.label.key() < own.key() { [other] } else { [] }
      }
    }
    :swapped_digits => for at in reverse 1..digits.size {
      found.push(Label { ..own, digits: swapped(digits, at) })
    }
    :ignored_decimals => found.push(Label { ..own, digits: digits.first_bytes(3) })
    :skipped_digit => for at in reverse 3..digits.size {
      found.push(Label { ..own, digits: "{digits[..at]}{digits[at + 1..]}" })
    }
    :swapped_letters => for at in reverse 1..min(own.author.size, 3) {
      found.push(Label { ..own, author: swapped(own.author, at) })
    }
    :look_alike_digit => for at in reverse 0..digits.size {
      for other in 0..=9 {
        if "08 80 17 71 38 83 56 65 68 86".contains("{digits[at..at + 1]}{other}") {
          found.push(Label { ..own, digits: "{digits[..at]}{other}{digits[at + 1..]}" })
        }
      }
    }
  }

  found.filter(label => label != own).map(label => Copy { ..sought, label })
}

pub fn swapped(text: Str, at: Size) -> Text {
  "{text[..at - 1]}{text[at..at + 1]}{text[at - 1..at]}{text[at + 1..]}"
}

// The books that are in, and differ from `own` only after the point.
fn peers(own: Label, copies: [Copy]) -> List<Copy> {
  copies.filter(one => one.status is :checked_in).filter(other => {
    not own.digits.is_empty()
      and other.label.prefixes == own.prefixes
      and other.label.digits.starts_with(own.digits[..3])
  })
}

fn as_whole(label: Label) -> Int { "0{label.digits[3..]}".to_int() else panic("they're digits") }
