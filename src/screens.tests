// Runs the program with no terminal, and reads back what it shows.
import extra/term_ui as ui
import extra/tui
import ./app { App }
import ./helpers { sample_library }
import ./library { Library }
import ./view

pub const down = "\x1b[B"
pub const right = "\x1b[C"
pub const left = "\x1b[D"
pub const escape = "\x1b"

// The program, on a screen of so many columns and rows.
pub data Program { app: App, session: ui.Session }

pub fn Program.new(take library: Library, size: (Int, Int) = (80, 24)) -> Program {
  Program { app: App.new(library), session: ui.Session.new(size) }
}

pub fn Program.render(edit self) -> tui.Frame {
  @session.render((edit provider) => with ui.View = edit provider { view.show(edit @app) })
}

// Returns the screen that the keys lead to.
pub fn Program.press(edit self, keys: Str) -> tui.Frame {
  @session.send_keys(keys, uses_alt: false)
  @render()
}

pub fn frame_after(library: Library, keys: Str, size: (Int, Int) = (80, 24)) -> tui.Frame {
  var program = Program(library, size)
  program.press(keys)
}

// The screen's rows, with single spaces between their words.
pub fn rows_after(library: Library, keys: Str, size: (Int, Int) = (80, 24)) -> List<Text> {
  frame_after(library, keys, size).text().lines().map(single_spaced)
}

pub fn selected_in(library: Library, keys: Str) -> Text {
  single_spaced(ui.highlighted_text(frame_after(library, keys)))
}

fn single_spaced(text: Str) -> Text { text.words().list().join(" ") }

// These two are for the sample library.
pub fn screen_after(keys: Str) -> Text { frame_after(sample_library(), keys).text() }

pub fn selected_after(keys: Str) -> Text { selected_in(sample_library(), keys) }

// Every row of the list to check, for the first book that a search finds.
pub fn list_to_check(library: Library, query: Str) -> List<Text> {
  rows = rows_after(library, "/{query}\r\r")
  if rows.has("No single slip leads to another shelf.") { return [] }
  listed = rows[4..]
  listed[..listed.find_where(row => row.contains("─")) else panic("a line ends the list")]
}

// The title on each spine from left to right, with _ for the sought book's.
pub fn spines_after(library: Library, keys: Str) -> List<Text> {
  rows = frame_after(library, keys).text().lines().map(row => row.char_list())
  board = rows.find_where(row => row.has('▀')) else panic("there's a shelf")
  var titles = List<Text>(), start = 0
  for column, char in rows[board - 1] {
    if char is '└' | '╚' { start = column + 1 }
    if char is not '┘' | '╝' { continue }
    face = rows[..board]
      .filter(row => row.get(start - 1) == '│')
      .map(row => row[start..column].map(letter => "{letter}").join(""))
    title = face.map(line => line.trim()).join("\n").cut_text("\n\n").0.replace("\n", " ")
    titles.push(if face.is_empty() { "_" } else { title })
  }

  titles
}
