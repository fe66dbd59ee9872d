import ./helpers { library_in, library_of, library_with_names, sample_library }
import ./library { Book }
import ./model { Holdings, Sides }
import ./screens {
  Run, down, escape, frame_after, left, list_to_check, right, rows_after, screen_after,
  selected_after, selected_in, spines_after,
}

test "the shelves are listed in call number order, without the books on loan" {
  library = library_of(["700", "641.6", "641.58*", "641.5945"], ["600-699"])
  rows = rows_after(library, "")
  expect rows[1] == "Shelf 600-699: 600 to 699"
  expect rows[4..8] == ["600-699 641.5945 641.5945", "600-699 641.6 641.6", "(none) 700 700", ""]
}

test "an empty library says so" {
  expect rows_after(library_of([], []), "{down}{right}{left}")[1] == "No books are in."
}

test "an opened book stands among its neighbors, in order, without the one on loan" {
  screen = screen_after("/hazan\r")
  expect screen.contains("Shelf B3: 641.5 to 641.59") and screen.contains("▲ should be here")
  expect screen.contains(
    "│641.555││641.5636││641.5944│║ 641.5945 ║│641.5946││641.5951││ 641.5954 │█"
  )
  expect screen.contains(
    "│  CLA  ││  OTT   ││  CHI   │║   HAZ    ║│  ROD   ││  DUN   ││   JAF    │█"
  )
  expect screen.contains("…└─")
}

test "a book on loan is drawn as an outline" {
  screen = screen_after("/nosrat\r")
  expect screen.contains("it's on loan") and screen.contains("█│ LOP  │╎ NOS  ╎│  ROM  │")
}

test "going deeper lists the other shelves, each with its slip" {
  expect rows_after(sample_library(), "/hazan\r\r")[4..9] == [
    "B4 Missed decimal point as a whole number, it follows 641.86 SAF ┃",
    "B1 Swapped digits read as 614.5945 HAZ ┃",
    "A3 Swapped digits read as 461.5945 HAZ ┃",
    "B2 Ignored decimals read as 641 HAZ ┃",
    "A4 Look-alike digit read as 541.5945 HAZ",
  ]
  expect selected_after("/matilda\r\r") == "Fiction 1 Overlooked prefix read as FIC DAH"
}

// The keys that list the shelves to check for Four, in `library_with_names`.
const check_four = "{down}{down}{down}\r\r"

test "shelves with long names can be told apart in the list to check" {
  expect rows_after(library_with_names("Adult Nonfiction "), check_four)[4..7] == [
    "Adult Nonfiction 3 Swapped digits read as 614",
    "Adult Nonfiction 1 Swapped digits read as 461",
    "Adult Nonfiction 2 Look-alike digit read as 541",
  ]
}

test "shelves with long names can be told apart while browsing or searching" {
  (keys, status) = each(("", ""), ("/", " in"))
  expect rows_after(library_with_names("Adult Nonfiction "), keys)[4..7] == [
    "Adult Nonfiction 1 400 A One{status}",
    "Adult Nonfiction 2 500 B Two{status}",
    "Adult Nonfiction 3 600 C Three{status}",
  ]
}

test "a name that's too long for a list of books loses its middle" {
  (keys, status) = each(("", ""), ("/", " in"))
  expect rows_after(library_with_names("{"x".repeat(80)}Adult Nonfiction "), keys)[4..7] == [
    "xxxxxxxxx…nfiction 1 400 A One{status}",
    "xxxxxxxxx…nfiction 2 500 B Two{status}",
    "xxxxxxxxx…nfiction 3 600 C Three{status}",
  ]
}

test "a name that's too long for the list to check loses its middle" {
  rows = rows_after(library_with_names("{"x".repeat(80)}Adult Nonfiction "), check_four)
  for at, end in ["3 Swapped digits", "1 Swapped digits", "2 Look-alike digit"] {
    expect rows[4 + at].starts_with("{"x".repeat(26)}…{"x".repeat(9)}Adult Nonfiction {end}")
  }
}

type NameSize = Int where 0 <= it <= 60
type Spare = Int where 0 <= it <= 40

test "each shelf to check has its whole name and its slip, if the screen has room for both" (
  size: NameSize,
  spare: Spare,
) {
  (letter, width) = each(("x", 1), ("架", 2))
  start = letter.repeat(size)
  rows = rows_after(library_with_names(start), check_four, (30 + size * width + spare, 24))
  for at, end in ["3 Swapped digits", "1 Swapped digits", "2 Look-alike digit"] {
    expect rows[4 + at].starts_with("{start}{end}")
  }
}

type ScreenWidth = Int where 10 <= it <= 160

// The first word of each of the first three rows in a list, without the mark for a row that's cut.
fn names_listed(start: Str, keys: Str, columns: Size) -> List<Text> {
  rows = frame_after(library_with_names(start), keys, (columns, 40)).text().lines()
  rows[4..7].map(row => "{row.trim().cut(' ').0.trim_suffix("…")}")
}

// The keys that show each list, and the digits that end its first three names.
const lists: [(Str, Str); 3] = [("", "123"), ("/", "123"), (check_four, "312")]

// A letter as it's written and as it's drawn, and the columns that it takes.
const letters: [(Str, Str, Size); 4] = [
  ("x", "x", 1),
  ("架", "架", 2),
  ("e\u{301}", "e\u{301}", 1),
  ("\x01", "?", 1),
]

test "every list has a name in full if it takes a quarter of the screen" (columns: ScreenWidth) {
  (letter, drawn, width) = each(letters)
  (keys, digits) = each(lists)
  count = (columns / 4 - 1) / width
  expect names_listed(letter.repeat(count), keys, columns)
    == digits.chars.map(digit => "{drawn.repeat(count)}{digit}")
}

test "every list keeps both ends of a name, at any width" (size: NameSize, columns: ScreenWidth) {
  (letter, drawn, _) = each(letters)
  (keys, digits) = each(lists)
  for at, shown in names_listed("A{letter.repeat(size)}", keys, columns) {
    name = "A{drawn.repeat(size)}{digits[at..at + 1]}"
    if shown == name { continue }
    (start, some(end)) = shown.cut_text("…") else panic("{shown} has lost its end")
    expect not start.is_empty() and name.starts_with(start)
    expect not end.is_empty() and name.ends_with(end)
    expect not end.starts_with("\u{301}")
  }
}

test "the chosen shelf is drawn, with the place to look" {
  screen = screen_after("/hazan\r\r{down}")
  expect screen.contains("2 of 6. Shelf B1: 600 to 629") and screen.contains("▲ look here")
  expect screen.contains("│ 614.518 │╎ 641.5945 ╎│616.994 │")
}

test "it says so when no slip leads elsewhere" {
  rows = rows_after(library_of(["555"], ["000-999"]), "\r\r{down}\r")
  expect rows.has("No single slip leads to another shelf.")
}

// Seven kinds of call number over four shelves, so that neighbors and ties are common.
const crowded_labels: [Str; 7] = ["641.5", "641.5945", "641.6", "641.86", "614.5", "J 641.5", "700"]
type LabelIndex = Int where 0 <= it < 7

test "no book on loan is ever drawn beside the one that's sought" (
  others: List<(LabelIndex, Bool)>,
  sought: LabelIndex,
) {
  var books = others.first_items(8).map(
    ((at, is_out)) => Book(
      call: helpers.call(crowded_labels[at]),
      title: if is_out { "LENT" } else { "Here" },
      author: "",
      status: if is_out { :on_loan } else { :checked_in },
    )
  )

  call = helpers.call(crowded_labels[sought])
  books.push(Book(call, "Sought", author: "", status: :checked_in))
  shelves = helpers.shelves_of(["600-619", "620-641.59", "641.6-699", "J 000-J 999"])
  crowded = Library.new(books, shelves)
  for keys in ["", "/sought\r", "/sought\r\r", "/sought\r\r{down}", "/sought\r\r{down}{down}"] {
    expect not frame_after(crowded, keys).text().contains("LENT")
  }
}

// Reads a picture from left to right: each spine's title, with _ for the sought book's, and the
// mark at each end. A model's titles are b and two digits, and its pictures are nine rows high.
fn picture_in(frame: tui.Frame, sought: Str) -> List<Text> {
  rows = frame.text().lines()
  board = rows.find_where(row => row.contains("▀")) else panic("there's a shelf")
  var found = Map<Int, Text>()
  for row in rows[board - 9..board] {
    chars = row.char_list()
    for column, char in chars {
      if char is '…' | '█' { found[column] = "{char}" }
      if char == 'b' {
        title = "b{chars[column + 1]}{chars[column + 2]}"
        is_marked = chars[..column].last_where(edge => edge != ' ') is some('║' | '╎')
        expect is_marked == (title == sought)
        found[column] = if is_marked { "_" } else { title }
      }
    }
  }

  found.entry_list().sorted_by(entry => entry.key).map(entry => entry.value)
}

// A model's spines take 8 to 10 columns. So `room` columns hold at least this many on each side.
fn expect_picture(picture: [Text], sides: Sides, room: Size) {
  fewest = (room - 14) / 20
  at = picture.find_where(title => title == "_") else panic("the sought book is drawn")
  (before, after) = (picture[1..at], picture[at + 1..picture.size - 1])
  expect sides.left.ends_with(before) and before.size >= min(sides.left.size, fewest)
  expect sides.right.starts_with(after) and after.size >= min(sides.right.size, fewest)
  expect picture[0] == if before.size < sides.left.size { "…" } else { "█" }
  expect picture[picture.size - 1] == if after.size < sides.right.size { "…" } else { "█" }
}

test "browsing lists the model's books that are in" (holdings: Holdings) {
  below_heading = rows_after(model.real_library(holdings), "")[4..].join(" ")
  titles = below_heading.words().filter(word => word.starts_with("b")).map(word => "{word}")
  standing = model.in_shelf_order(holdings).filter(one => one.status is :checked_in)
  expect titles == standing.map(one => one.title)
}

type Columns = Int where 20 <= it <= 100

test "every picture has the model's nearest landmarks" (
  holdings: Holdings,
  choice: u8,
  columns: Columns,
) {
  copies = model.in_shelf_order(holdings)
  var run = Run(model.real_library(holdings), (columns, 40))
  if copies.is_empty() { return }

  sought = copies[choice % copies.size]
  picture = picture_in(run.press("/{sought.title}\r"), sought.title)
  expect_picture(picture, model.proper_sides(copies, sought), columns)
  for at, place in model.places(copies, sought) {
    frame = run.press(if at == 0 { "\r" } else { down })
    expect_picture(picture_in(frame, sought.title), place.sides, columns)
  }
}

test "any title can be drawn at any size" (title: Text, columns: u8, rows: u8) {
  book = Book(helpers.call("J 641.5 KAT"), title, author: title, status: :checked_in)
  library = Library.new([book, book], helpers.shelves_of(["000-999", "J 000-J 999"]))
  var run = Run(library, (Int(columns), Int(rows % 50)))
  for keys in ["\r", "\r"] { _ = run.press(keys) }
}
