// What each key does.
import ./helpers { library_with_names, sample_library }
import ./screens {
  Program, down, escape, left, right, rows_after, screen_after, selected_after, selected_in,
}

test "Left and Right move a shelf at a time, and stop at the ends" {
  expect selected_after(right).starts_with("A2 292.13 HAM")
  expect selected_after("{right}{down}{down}{left}").starts_with("A2 292.13 HAM")
  expect selected_after("{right}{left}{left}").starts_with("A1 005.133 KER")
  expect selected_after(right.repeat(30)).starts_with("Desk REF 031 WOR v.1 ")
}

test "a search narrows as it's typed, and q is only a letter there" {
  expect rows_after(sample_library(), "/q")[1] == "4 books found"
  expect selected_after("/quiet") == "A1 155.232 CAI Quiet Susan Cain in"
  expect selected_after("/bryson{down}") == "B1 612 BRY The Body Bill Bryson in"
  expect rows_after(sample_library(), "/zzz")[1] == "0 books found"
}

test "a search finds a book on loan, and says that it's out" {
  expect selected_after("/nosrat").ends_with("on loan")
}

test "Esc goes from a search to where the book stands" {
  expect selected_after("/hobbit{escape}").starts_with("Fiction 3 FIC TOL")
  expect selected_after("/nosrat{escape}").starts_with("B3 641.5 LOP")
  expect selected_after("/zzz{escape}").starts_with("A1 005.133 KER")
}

test "giving up a search returns to the book where browsing was" {
  library = library_with_names("Adult Nonfiction ")
  expect selected_in(library, "{down}{down}/{escape}").ends_with("Three")
  expect selected_in(library, "{down}{down}/{escape}/zzz{escape}").ends_with("Three")
  expect selected_in(library, "{down}{down}/{escape}/zzz{escape}/two{escape}").ends_with("Two")
}

// What a terminal sends for a paste.
fn pasted(text: Str) -> Text { "\x1b[200~{text}\x1b[201~" }

test "a pasted tab or line separator counts as a space" {
  text = each("Matilda\tRoald Dahl", "Matilda\t", "Matilda\u{2028}")
  expect rows_after(sample_library(), "/{pasted(text)}")[1] == "1 book found"
}

test "a tab is dropped if the terminal doesn't mark it as pasted" {
  expect rows_after(sample_library(), "/Matilda\tRoald")[..2]
    == ["Search: MatildaRoald", "0 books found"]
}

test "a pasted tab alone is a blank search" {
  keys = "{right}{down}/{pasted("\t")}"
  expect rows_after(sample_library(), keys) == rows_after(sample_library(), "/ ")
  expect selected_after("{keys}{down}{escape}") == selected_after("{right}{down}")
}

table Blank      | text: Str {
  space          | " "
  tab            | "\t"
  line_break     | "\n"
  no_break_space | "\u{a0}"
  wide_space     | "\u{3000}"
  line_separator | "\u{2028}"
}

type SearchWord = the | james | patterson | cook | matilda | dahl | e
type Piece = word(SearchWord) | blank(Blank)

fn found_after(keys: Str) -> List<BookId> {
  var program = Program(sample_library())
  _ = program.press("/{keys}")
  program.app.listed[..]
}

test "a search finds the same books with any pasted blanks as with typed spaces" (
  pieces: List<Piece>,
) {
  var typed = "", copied = ""
  for piece in pieces.first_items(6) {
    match piece {
      :word(word) => (typed, copied) = (typed + word.name, copied + word.name)
      :blank(blank) => (typed, copied) = (typed + " ", copied + blank.text)
    }
  }

  expect found_after(pasted(copied)) == found_after(typed)
}

table Move       | keys: Str {
  next_book      | down
  next_shelf     | right
  previous_shelf | left
}

table SearchStep | keys: Str {
  space          | " "
  wide_space     | "\u{3000}"
  common_letter  | "e"
  unknown_word   | "zzz"
  erase          | "\x7f"
  erase_all      | "\x15"
  next_found     | down
}

// Some browsing, and then a search that ends with Esc.
data Visit { moves: List<Move>, steps: List<SearchStep>, opens_book: Bool }

test "Esc goes to the book that was found, or else back to where browsing was" (
  visits: List<Visit>,
) {
  var program = Program(sample_library())
  for visit in visits.first_items(3) {
    _ = program.press(visit.moves.first_items(6).map(move => move.keys).join(""))
    browsed = program.app.selected_book()
    _ = program.press("/" + visit.steps.first_items(6).map(step => step.keys).join(""))
    has_letters =
      (program.app.query else panic("it's searching")).bytes.any(byte => byte.is_letter())
    found = program.app.selected_book()
    if visit.opens_book and found is not none { _ = program.press("\r{escape}") }

    _ = program.press(escape)
    expect program.app.query is none
    if has_letters and found is some(id) {
      // Browsing has only the books that are in, so one that's out gives way to its neighbor.
      standing = program.app.library.standing()
      expect program.app.selected_book()
        == (standing.filter(other => other <= id).last() else standing[0])
    } else {
      expect program.app.selected_book() == browsed
    }
  }
}

test "Esc goes back to the search as it was" {
  expect screen_after("/cook{down}\r{escape}") == screen_after("/cook{down}")
}

test "Enter does nothing when nothing was found" {
  expect screen_after("/zzz\r") == screen_after("/zzz")
}

test "Esc goes back a level at a time" {
  expect screen_after("/hazan\r\r{down}{escape}") == screen_after("/hazan\r")
}

test "any keys work on a screen of any size" (choices: List<u8>, columns: u8, rows: u8) {
  var program = Program(sample_library(), (Int(columns), Int(rows % 50)))
  _ = program.render()
  for choice in choices.first_items(30) {
    events = program.session.active_events()
    program.session.send_event(events[choice % events.size])
    _ = program.render()
    expect program.app.listed.is_empty() or program.app.selected < program.app.listed.size
  }
}
