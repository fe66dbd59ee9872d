// A Session runs the view with no terminal.
import ./helpers { library_of, sample_library }

const down = "\x1b[B"
const right = "\x1b[C"
const left = "\x1b[D"
const escape = "\x1b"

fn render(edit session: ui.Session, edit app: App) -> tui.Frame {
  session.render((edit provider) => with ui.View = edit provider { show(edit app) })
}

fn frame_after(library: Library, keys: Str) -> tui.Frame {
  var app = App.new(library), session = ui.Session.new((80, 24))
  session.send_keys(keys, uses_alt: false)
  render(edit session, edit app)
}

fn selected_after(keys: Str) -> Text {
  ui.highlighted_text(frame_after(sample_library(), keys)).words().list().join(" ")
}

// The screen's rows, with single spaces between their words.
fn rows_after(library: Library, keys: Str) -> List<Text> {
  frame_after(library, keys).text().lines().map(line => line.words().list().join(" "))
}

test "the shelves are listed in call number order, without the books on loan" {
  library = library_of(["700", "641.6", "641.58*", "641.5945"], ["600-699"])
  rows = rows_after(library, "")
  expect rows[1] == "Shelf 600-699: 600 to 699"
  expect rows[4..8] == ["600-699 641.5945 641.5945", "600-699 641.6 641.6", "(none) 700 700", ""]
}

test "Left and Right move a shelf at a time, and stop at the ends" {
  expect selected_after(right).starts_with("A2 292.13 HAM")
  expect selected_after("{right}{down}{down}{left}").starts_with("A2 292.13 HAM")
  expect selected_after("{right}{left}{left}").starts_with("A1 005.133 KER")
  expect selected_after(right.repeat(30)).starts_with("Desk REF 031 WOR v.1 ")
}

test "an empty library says so" {
  expect rows_after(library_of([], []), "{down}{right}{left}")[1] == "No books are in."
}

test "a search narrows as it's typed, and q is only a letter there" {
  expect rows_after(sample_library(), "/q")[1] == "4 books found"
  expect selected_after("/quiet") == "A1 155.232 CAI Quiet Susan Cain in"
  expect selected_after("/bryson{down}") == "B1 612 BRY The Body Bill Bryson in"
  expect rows_after(sample_library(), "/zzz")[1] == "0 books found"
}

test "a search finds a book on loan, and says that it's out" {
  expect selected_after("/nosrat").ends_with("on loan")
}

test "Esc goes from a search to where the book stands" {
  expect selected_after("/hobbit{escape}").starts_with("Fiction 3 FIC TOL")
  expect selected_after("/nosrat{escape}").starts_with("B3 641.5 LOP")
  expect selected_after("/zzz{escape}").starts_with("A1 005.133 KER")
}

fn screen_after(keys: Str) -> Text { frame_after(sample_library(), keys).text() }

test "an opened book stands among its neighbors, in order, without the one on loan" {
  screen = screen_after("/hazan\r")
  expect screen.contains("Shelf B3: 641.5 to 641.59") and screen.contains("▲ should be here")
  expect screen.contains(
    "│641.555││641.5636││641.5944│║ 641.5945 ║│641.5946││641.5951││ 641.5954 │█"
  )
  expect screen.contains(
    "│  CLA  ││  OTT   ││  CHI   │║   HAZ    ║│  ROD   ││  DUN   ││   JAF    │█"
  )
  expect screen.contains("…└─")
}

test "a book on loan is drawn as an outline" {
  screen = screen_after("/nosrat\r")
  expect screen.contains("it's on loan") and screen.contains("█│ LOP  │╎ NOS  ╎│  ROM  │")
}

test "Esc goes back to the search as it was" {
  expect screen_after("/cook{down}\r{escape}") == screen_after("/cook{down}")
}

test "Enter does nothing when nothing was found" {
  expect screen_after("/zzz\r") == screen_after("/zzz")
}
