// What the screen shows, and what each key does.
import extra/term_ui as ui
import extra/tui { Style }
import ./app { App }
import ./landmarks { Spot }
import ./library { BookId, Library }
import ./spines

const heading = Style { bold: true, color: :cyan }

table Column  | title: Str {
  shelf       | "Shelf"
  call_number | "Call number"
  book_title  | "Title"
  author      | "Author"
  status      | "Status"
}

const browse_columns: List<Column> = [:shelf, :call_number, :book_title, :author]

// This runs again after every key, so the state changes only inside a handler.
pub fn show(edit app: App) {
  ui.column(height: :fill, padding: (1, 0), () => match app.screen {
    :list if app.query is some(query) => search_screen(edit app, query)
    :list => browse_screen(edit app)
    :book(id) => book_screen(edit app, id)
  })
}

fn browse_screen(edit app: App) {
  ui.label("Where Is That Book", style: heading)
  if app.selected_book() is some(id) {
    ui.label(shelf_sign(app.library, app.library.homes[id]))
  } else {
    ui.label("No books are in.")
  }

  ui.separator()
  book_table(edit app, browse_columns)
  if ui.is_pressed(:enter, help: "open") { app.go_deeper() }
  if ui.is_pressed(:char('/'), help: "search") { app.search("") }
  if ui.is_pressed(:left, help: "previous shelf") { app.select_previous_shelf() }
  if ui.is_pressed(:right, help: "next shelf") { app.select_next_shelf() }
  if ui.is_pressed(:char('q'), help: "quit") { ui.quit() }
  ui.key_help()
}

fn search_screen(edit app: App, query: Str) {
  // The input would take Enter for itself, and the help wouldn't list it.
  ui.overlay(:top_left, () => if ui.is_pressed(:enter, help: "open") { app.go_deeper() })

  var typed: Text = query
  ui.row(gap: 1, () => {
    ui.label("Search:", style: heading)
    _ = ui.text_input("query", edit typed, placeholder: "words from the title or the author")
  })

  if typed != query { app.search(typed) }

  ui.label("{app.listed.size.with_noun("book", "books")} found")
  ui.separator()
  book_table(edit app, Column.all)
  if ui.is_pressed(:escape, help: "back to the shelves") { app.go_back() }
  ui.key_help()
}

fn book_screen(edit app: App, id: BookId) {
  book_heading(app.library, id)
  ui.label(shelf_sign(app.library, app.library.homes[id]))
  ui.separator()
  spot = landmarks.proper_spot(app.library, id)
  if app.library.books[id].status is :checked_in {
    shelf_picture(app.library, id, spot, :sought, "▲ should be here")
  } else {
    shelf_picture(app.library, id, spot, :ghost, "▲ goes here when it's back")
  }

  if ui.is_pressed(:escape, help: "back") { app.go_back() }
  if ui.is_pressed(:char('q'), help: "quit") { ui.quit() }
  ui.key_help()
}

fn book_heading(library: Library, id: BookId) {
  book = library.books[id]
  ui.label(
    if book.author.is_empty() { book.title } else { "{book.title}, by {book.author}" },
    style: heading,
  )
  ui.label("Call number {book.call.label}. The catalog says that it's {book.status.label}.")
}

fn shelf_picture(library: Library, id: BookId, spot: Spot, look: spines.Look, caption: Str) {
  near = landmarks.around(library, spot, id)
  ui.canvas((edit frame) => spines.draw(edit frame, library, id, near, look, caption))
}

fn book_table(edit app: App, columns: [Column]) {
  app.selected = ui.table_list(
    "books",
    columns.map(column => ui.TableColumn { title: column.title, width: column_width(app, column) }),
    app.listed.size,
    app.selected,
    takes_focus: app.query is none,
    (row, column) => ui.label(cell_text(app.library, app.listed[row], columns[column])),
  )
}

// These go by the whole library, so that the columns don't shift as the list scrolls.
fn column_width(app: App, column: Column) -> ui.Length {
  match column {
    :shelf => :fixed(app.longest_shelf_name.clamp(6, 16))
    :call_number => :fixed(app.longest_label.clamp(11, 24))
    :book_title => :weighted(2)
    :author => :fill
    :status => :fixed(7)
  }
}

fn cell_text(library: Library, id: BookId, column: Column) -> Str {
  book = library.books[id]
  match column {
    :shelf => if library.homes[id] is some(at) { library.shelves.all[at].name } else { "(none)" }
    :call_number => book.call.label
    :book_title => book.title
    :author => book.author
    :status => book.status.label
  }
}

fn shelf_sign(library: Library, position: Size?) -> Text {
  shelf = library.shelves.all[position else return "No shelf's range covers this call number."]
  "Shelf {shelf.name}: {shelf.first.label} to {shelf.last.label}"
}
