// What the screen shows, and what each key does.
import extra/term_ui as ui
import extra/tui { Style }
import ./app { App, Places }
import ./landmarks { Spot }
import ./library { BookId, Library }
import ./spines
import ./suggestions { Suggestion }

const heading = Style { bold: true, color: :cyan }

// The rows that the list of suggestions leaves for its header and for the picture below it.
const rows_beside_suggestions = 15

const slip_width = 21

table Column  | title: Str {
  shelf       | "Shelf"
  call_number | "Call number"
  book_title  | "Title"
  author      | "Author"
  status      | "Status"
}

const browse_columns: List<Column> = [:shelf, :call_number, :book_title, :author]

// This runs again after every key, so the state changes only inside a handler.
pub fn show(edit app: App) {
  ui.column(height: :fill, padding: (1, 0), () => match app.screen {
    :list if app.query is some(query) => search_screen(edit app, query)
    :list => browse_screen(edit app)
    :book(id) => book_screen(edit app, id)
    :places(places) => places_screen(edit app, places)
  })
}

fn browse_screen(edit app: App) {
  ui.label("Where Is That Book", style: heading)
  if app.selected_book() is some(id) {
    ui.label(shelf_sign(app.library, app.library.homes[id]))
  } else {
    ui.label("No books are in.")
  }

  ui.separator()
  book_table(edit app, browse_columns)
  if ui.is_pressed(:enter, help: "open") { app.go_deeper() }
  if ui.is_pressed(:char('/'), help: "search") { app.search("") }
  if ui.is_pressed(:left, help: "previous shelf") { app.select_previous_shelf() }
  if ui.is_pressed(:right, help: "next shelf") { app.select_next_shelf() }
  if ui.is_pressed(:char('q'), help: "quit") { ui.quit() }
  ui.key_help()
}

fn search_screen(edit app: App, query: Str) {
  // The input would take Enter for itself, and the help wouldn't list it.
  ui.overlay(:top_left, () => if ui.is_pressed(:enter, help: "open") { app.go_deeper() })

  var typed: Text = query
  ui.row(gap: 1, () => {
    ui.label("Search:", style: heading)
    _ = ui.text_input("query", edit typed, placeholder: "words from the title or the author")
  })

  if typed != query { app.search(typed) }

  ui.label("{app.listed.size.with_noun("book", "books")} found")
  ui.separator()
  book_table(edit app, Column.all)
  if ui.is_pressed(:escape, help: "back to the shelves") { app.go_back() }
  ui.key_help()
}

fn book_screen(edit app: App, id: BookId) {
  book_heading(app.library, id)
  ui.label(shelf_sign(app.library, app.library.homes[id]))
  ui.separator()
  spot = landmarks.proper_spot(app.library, id)
  if app.library.books[id].status is :checked_in {
    shelf_picture(app.library, id, spot, :sought, "▲ should be here")
  } else {
    shelf_picture(app.library, id, spot, :ghost, "▲ goes here when it's back")
  }

  if ui.is_pressed(:enter, help: "other shelves to check") { app.go_deeper() }
  leaving_keys(edit app)
}

fn places_screen(edit app: App, places: Places) {
  book_heading(app.library, places.book)
  ui.separator()
  if places.suggestions.is_empty() {
    ui.text("No single slip leads to another shelf.")
    ui.spacer()
  } else {
    ui.with_size((columns, rows) => {
      max_rows = max(rows - rows_beside_suggestions, 2)
      app.select_place(suggestion_table(app, places, columns, max_rows))
      ui.separator()
      chosen_place(app.library, places)
    })
  }

  leaving_keys(edit app)
}

fn chosen_place(library: Library, places: Places) {
  chosen = places.suggestions[places.selected]
  sign = shelf_sign(library, chosen.shelf)
  ui.label("{places.selected + 1} of {places.suggestions.size}. {sign}")
  shelf_picture(library, places.book, chosen.spot(library), :ghost, "▲ look here")
}

// Returns the selected row.
fn suggestion_table(app: App, places: Places, screen_width: Size, max_rows: Size) -> Size {
  // Shelves' names often differ only at the end, so they're cut only to make room for the slip.
  shelves = app.library.shelves.all
  longest = places.suggestions.map(found => tui.display_width(shelves[found.shelf].name)).max()
    else panic("the table is shown only if there are suggestions")
  name_width = min(longest, screen_width - slip_width - 3)  // 3 for the gaps and the scroll bar
  columns = [
    ui.TableColumn { title: "Check", width: :fixed(max(name_width, 6)) },
    ui.TableColumn { title: "Slip", width: :fixed(slip_width) },
    ui.TableColumn { title: "What happened" },
  ]
  ui.table_list(
    "places",
    columns,
    places.suggestions.size,
    places.selected,
    height: :fixed(1 + min(places.suggestions.size, max_rows)),
    (row, column) => ui.label(suggestion_text(app.library, places.suggestions[row], column)),
  )
}

fn suggestion_text(library: Library, suggestion: Suggestion, column: Size) -> Text {
  slip = suggestion.slip
  match column {
    0 => library.shelves.all[suggestion.shelf].name
    1 => slip.kind.title
    else => "{slip.kind.outcome} {slip.filed_as.label}"
  }
}

fn leaving_keys(edit app: App) {
  if ui.is_pressed(:escape, help: "back") { app.go_back() }
  if ui.is_pressed(:char('q'), help: "quit") { ui.quit() }
  ui.key_help()
}

fn book_heading(library: Library, id: BookId) {
  book = library.books[id]
  ui.label(
    if book.author.is_empty() { book.title } else { "{book.title}, by {book.author}" },
    style: heading,
  )
  ui.label("Call number {book.call.label}. The catalog says that it's {book.status.label}.")
}

fn shelf_picture(library: Library, id: BookId, spot: Spot, look: spines.Look, caption: Str) {
  near = landmarks.around(library, spot, id)
  ui.canvas((edit frame) => spines.draw(edit frame, library, id, near, look, caption))
}

fn book_table(edit app: App, columns: [Column]) {
  app.selected = ui.table_list(
    "books",
    columns.map(column => ui.TableColumn { title: column.title, width: column_width(app, column) }),
    app.listed.size,
    app.selected,
    takes_focus: app.query is none,
    (row, column) => ui.label(cell_text(app.library, app.listed[row], columns[column])),
  )
}

// These go by the whole library, so that the columns don't shift as the list scrolls.
fn column_width(app: App, column: Column) -> ui.Length {
  match column {
    :shelf => :fixed(app.longest_shelf_name.clamp(6, 16))
    :call_number => :fixed(app.longest_label.clamp(11, 24))
    :book_title => :weighted(2)
    :author => :fill
    :status => :fixed(7)
  }
}

fn cell_text(library: Library, id: BookId, column: Column) -> Str {
  book = library.books[id]
  match column {
    :shelf => if library.homes[id] is some(at) { library.shelves.all[at].name } else { "(none)" }
    :call_number => book.call.label
    :book_title => book.title
    :author => book.author
    :status => book.status.label
  }
}

fn shelf_sign(library: Library, position: Size?) -> Text {
  shelf = library.shelves.all[position else return "No shelf's range covers this call number."]
  "Shelf {shelf.name}: {shelf.first.label} to {shelf.last.label}"
}
