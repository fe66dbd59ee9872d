// What the lists show, and how wide their columns are.
import ./helpers { library_of, library_with_names, sample_library }
import ./model { Holdings }
import ./screens { down, frame_after, left, right, rows_after, screen_after, selected_after }

test "the shelves are listed in call number order, without the books on loan" {
  library = library_of(["700", "641.6", "641.58*", "641.5945"], ["600-699"])
  rows = rows_after(library, "")
  expect rows[1] == "Shelf 600-699: 600 to 699"
  expect rows[4..8] == ["600-699 641.5945 641.5945", "600-699 641.6 641.6", "(none) 700 700", ""]
}

test "an empty library says so" {
  expect rows_after(library_of([], []), "{down}{right}{left}")[1] == "No books are in."
}

test "going deeper lists the other shelves, each with its slip" {
  expect rows_after(sample_library(), "/hazan\r\r")[4..9] == [
    "B4 Missed decimal point as a whole number, it follows 641.86 SAF ┃",
    "B1 Swapped digits read as 614.5945 HAZ ┃",
    "A3 Swapped digits read as 461.5945 HAZ ┃",
    "B2 Ignored decimals read as 641 HAZ ┃",
    "A4 Look-alike digit read as 541.5945 HAZ",
  ]
  expect selected_after("/matilda\r\r") == "Fiction 1 Overlooked prefix read as FIC DAH"
}

const readme: Str = embed "../README.md"

test "README.md has the screen that its example leads to" {
  rows = screen_after("/hazan\r\r").lines().map(row => row.trim_end())
  expect readme.contains("```text\n{rows.join("\n")}\n```")
}

test "it says so when no slip leads elsewhere" {
  rows = rows_after(library_of(["555"], ["000-999"]), "\r\r{down}\r")
  expect rows.has("No single slip leads to another shelf.")
}

test "browsing lists the model's books that are in" (holdings: Holdings) {
  below_heading = rows_after(model.real_library(holdings), "")[4..].join(" ")
  titles = below_heading.words().filter(word => word.starts_with("b")).map(word => "{word}")
  standing = model.in_shelf_order(holdings).filter(one => one.status is :checked_in)
  expect titles == standing.map(one => one.title)
}

// The keys that list the shelves to check for Four, in `library_with_names`.
const check_four = "{down}{down}{down}\r\r"

test "shelves with long names can be told apart in the list to check" {
  expect rows_after(library_with_names("Adult Nonfiction "), check_four)[4..7] == [
    "Adult Nonfiction 3 Swapped digits read as 614",
    "Adult Nonfiction 1 Swapped digits read as 461",
    "Adult Nonfiction 2 Look-alike digit read as 541",
  ]
}

test "shelves with long names can be told apart while browsing or searching" {
  (keys, status) = each(("", ""), ("/", " in"))
  expect rows_after(library_with_names("Adult Nonfiction "), keys)[4..7] == [
    "Adult Nonfiction 1 400 A One{status}",
    "Adult Nonfiction 2 500 B Two{status}",
    "Adult Nonfiction 3 600 C Three{status}",
  ]
}

test "a name that's too long for a list of books loses its middle" {
  (keys, status) = each(("", ""), ("/", " in"))
  expect rows_after(library_with_names("{"x".repeat(80)}Adult Nonfiction "), keys)[4..7] == [
    "xxxxxxxxx…nfiction 1 400 A One{status}",
    "xxxxxxxxx…nfiction 2 500 B Two{status}",
    "xxxxxxxxx…nfiction 3 600 C Three{status}",
  ]
}

test "a name that's too long for the list to check loses its middle" {
  rows = rows_after(library_with_names("{"x".repeat(80)}Adult Nonfiction "), check_four)
  for at, end in ["3 Swapped digits", "1 Swapped digits", "2 Look-alike digit"] {
    expect rows[4 + at].starts_with("{"x".repeat(26)}…{"x".repeat(9)}Adult Nonfiction {end}")
  }
}

type NameSize = Int where 0 <= it <= 60
type Spare = Int where 0 <= it <= 40

test "each shelf to check has its whole name and its slip, if the screen has room for both" (
  size: NameSize,
  spare: Spare,
) {
  (letter, width) = each(("x", 1), ("架", 2))
  start = letter.repeat(size)
  rows = rows_after(library_with_names(start), check_four, (30 + size * width + spare, 24))
  for at, end in ["3 Swapped digits", "1 Swapped digits", "2 Look-alike digit"] {
    expect rows[4 + at].starts_with("{start}{end}")
  }
}

type ScreenWidth = Int where 10 <= it <= 160

// The first word of each of the first three rows in a list, without the mark for a row that's cut.
fn names_listed(start: Str, keys: Str, columns: Size) -> List<Text> {
  rows = frame_after(library_with_names(start), keys, (columns, 40)).text().lines()
  rows[4..7].map(row => "{row.trim().cut(' ').0.trim_suffix("…")}")
}

// The keys that show each list, and the digits that end its first three names.
const lists: [(Str, Str); 3] = [("", "123"), ("/", "123"), (check_four, "312")]

// A letter as it's written and as it's drawn, and the columns that it takes.
const letters: [(Str, Str, Size); 4] = [
  ("x", "x", 1),
  ("架", "架", 2),
  ("e\u{301}", "e\u{301}", 1),
  ("\x01", "?", 1),
]

test "every list has a name in full if it takes a quarter of the screen" (columns: ScreenWidth) {
  (letter, drawn, width) = each(letters)
  (keys, digits) = each(lists)
  count = (columns / 4 - 1) / width
  expect names_listed(letter.repeat(count), keys, columns)
    == digits.chars.map(digit => "{drawn.repeat(count)}{digit}")
}

test "every list keeps both ends of a name, at any width" (size: NameSize, columns: ScreenWidth) {
  (letter, drawn, _) = each(letters)
  (keys, digits) = each(lists)
  for at, shown in names_listed("A{letter.repeat(size)}", keys, columns) {
    name = "A{drawn.repeat(size)}{digits[at..at + 1]}"
    if shown == name { continue }
    (start, some(end)) = shown.cut_text("…") else panic("{shown} has lost its end")
    expect not start.is_empty() and name.starts_with(start)
    expect not end.is_empty() and name.ends_with(end)
    expect not end.starts_with("\u{301}")
  }
}
