import ./helpers
import ./model { Holdings, Sides }
import ./screens { Program, down, frame_after, screen_after }

test "an opened book stands among its neighbors, in order, without the one on loan" {
  screen = screen_after("/hazan\r")
  expect screen.contains("Shelf B3: 641.5 to 641.59") and screen.contains("▲ should be here")
  expect screen.contains(
    "│641.555││641.5636││641.5944│║ 641.5945 ║│641.5946││641.5951││ 641.5954 │█"
  )
  expect screen.contains(
    "│  CLA  ││  OTT   ││  CHI   │║   HAZ    ║│  ROD   ││  DUN   ││   JAF    │█"
  )
  expect screen.contains("…└─")
}

test "a book on loan is drawn as an outline" {
  screen = screen_after("/nosrat\r")
  expect screen.contains("it's on loan") and screen.contains("█│ LOP  │╎ NOS  ╎│  ROM  │")
}

test "the chosen shelf is drawn, with the place to look" {
  screen = screen_after("/hazan\r\r{down}")
  expect screen.contains("2 of 6. Shelf B1: 600 to 629") and screen.contains("▲ look here")
  expect screen.contains("│ 614.518 │╎ 641.5945 ╎│616.994 │")
}

// Seven kinds of call number over four shelves, so that neighbors and ties are common.
const crowded_labels: [Str; 7] = ["641.5", "641.5945", "641.6", "641.86", "614.5", "J 641.5", "700"]
type LabelIndex = Int where 0 <= it < 7

test "no book on loan is ever drawn beside the one that's sought" (
  others: List<(LabelIndex, Bool)>,
  sought: LabelIndex,
) {
  var books = others.first_items(8).map(
    ((at, is_out)) => Book(
      call: helpers.call(crowded_labels[at]),
      title: if is_out { "LENT" } else { "Here" },
      author: "",
      status: if is_out { :on_loan } else { :checked_in },
    )
  )

  call = helpers.call(crowded_labels[sought])
  books.push(Book(call, "Sought", author: "", status: :checked_in))
  shelves = helpers.shelves_of(["600-619", "620-641.59", "641.6-699", "J 000-J 999"])
  crowded = Library.new(books, shelves)
  for keys in ["", "/sought\r", "/sought\r\r", "/sought\r\r{down}", "/sought\r\r{down}{down}"] {
    expect not frame_after(crowded, keys).text().contains("LENT")
  }
}

// Reads a picture from left to right: each spine's title, with _ for the sought book's, and the
// mark at each end. A model's titles are b and two digits, and its pictures are nine rows high.
fn picture_in(frame: tui.Frame, sought: Str) -> List<Text> {
  rows = frame.text().lines()
  board = rows.find_where(row => row.contains("▀")) else panic("there's a shelf")
  var found = Map<Int, Text>()
  for row in rows[board - 9..board] {
    chars = row.char_list()
    for column, char in chars {
      if char is '…' | '█' { found[column] = "{char}" }
      if char == 'b' {
        title = "b{chars[column + 1]}{chars[column + 2]}"
        is_marked = chars[..column].last_where(edge => edge != ' ') is some('║' | '╎')
        expect is_marked == (title == sought)
        found[column] = if is_marked { "_" } else { title }
      }
    }
  }

  found.entry_list().sorted_by(entry => entry.key).map(entry => entry.value)
}

// A model's spines take 8 to 10 columns. So `room` columns hold at least this many on each side.
fn expect_picture(picture: [Text], sides: Sides, room: Size) {
  fewest = (room - 14) / 20
  at = picture.find_where(title => title == "_") else panic("the sought book is drawn")
  (before, after) = (picture[1..at], picture[at + 1..picture.size - 1])
  expect sides.left.ends_with(before) and before.size >= min(sides.left.size, fewest)
  expect sides.right.starts_with(after) and after.size >= min(sides.right.size, fewest)
  expect picture[0] == if before.size < sides.left.size { "…" } else { "█" }
  expect picture[picture.size - 1] == if after.size < sides.right.size { "…" } else { "█" }
}

type Columns = Int where 20 <= it <= 100

test "every picture has the model's nearest landmarks" (
  holdings: Holdings,
  choice: u8,
  columns: Columns,
) {
  copies = model.in_shelf_order(holdings)
  var program = Program(model.real_library(holdings), (columns, 40))
  if copies.is_empty() { return }

  sought = copies[choice % copies.size]
  picture = picture_in(program.press("/{sought.title}\r"), sought.title)
  expect_picture(picture, model.proper_sides(copies, sought), columns)
  for at, place in model.places(copies, sought) {
    frame = program.press(if at == 0 { "\r" } else { down })
    expect_picture(picture_in(frame, sought.title), place.sides, columns)
  }
}

test "any title can be drawn at any size" (title: Text, columns: u8, rows: u8) {
  book = Book(helpers.call("J 641.5 KAT"), title, author: title, status: :checked_in)
  library = Library.new([book, book], helpers.shelves_of(["000-999", "J 000-J 999"]))
  var program = Program(library, (Int(columns), Int(rows % 50)))
  for keys in ["\r", "\r"] { _ = program.press(keys) }
}
