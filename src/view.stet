// What the screen shows, and what each key does.
import extra/term_ui as ui
import extra/tui { Style }
import ./app { App }
import ./library { BookId, Library }

const heading = Style { bold: true, color: :cyan }

table Column  | title: Str    | width: ui.Length {
  shelf       | "Shelf"       | :at_most(16)
  call_number | "Call number" | :at_most(24)
  book_title  | "Title"       | :weighted(2)
  author      | "Author"      | :fill
  status      | "Status"      | :fixed(7)
}

const browse_columns: List<Column> = [:shelf, :call_number, :book_title, :author]

// This runs again after every key, so the state changes only inside a handler.
pub fn show(edit app: App) {
  ui.column(height: :fill, padding: (1, 0), () => {
    if app.query is some(query) { search_screen(edit app, query) } else { browse_screen(edit app) }
  })
}

fn browse_screen(edit app: App) {
  ui.label("Where Is That Book", style: heading)
  if app.selected_book() is some(id) {
    ui.label(shelf_sign(app.library, app.library.homes[id]))
  } else {
    ui.label("No books are in.")
  }

  ui.separator()
  book_table(edit app, browse_columns)
  if ui.is_pressed(:char('/'), help: "search") { app.search("") }
  if ui.is_pressed(:left, help: "previous shelf") { app.select_previous_shelf() }
  if ui.is_pressed(:right, help: "next shelf") { app.select_next_shelf() }
  if ui.is_pressed(:char('q'), help: "quit") { ui.quit() }
  ui.key_help()
}

fn search_screen(edit app: App, query: Str) {
  var typed: Text = query
  ui.row(gap: 1, () => {
    ui.label("Search:", style: heading)
    _ = ui.text_input("query", edit typed, placeholder: "words from the title or the author")
  })

  if typed != query { app.search(typed) }

  ui.label("{app.listed.size.with_noun("book", "books")} found")
  ui.separator()
  book_table(edit app, Column.all)
  if ui.is_pressed(:escape, help: "back to the shelves") { app.end_search() }
  ui.key_help()
}

fn book_table(edit app: App, columns: [Column]) {
  app.selected = ui.table_list(
    "books",
    columns.map(column => ui.TableColumn { title: column.title, width: column.width }),
    app.listed.size,
    app.selected,
    takes_focus: app.query is none,
    (row, column) => ui.label(cell_text(app.library, app.listed[row], columns[column])),
  )
}

fn cell_text(library: Library, id: BookId, column: Column) -> Str {
  book = library.books[id]
  match column {
    :shelf => if library.homes[id] is some(at) { library.shelves.all[at].name } else { "(none)" }
    :call_number => book.call.label
    :book_title => book.title
    :author => book.author
    :status => book.status.label
  }
}

fn shelf_sign(library: Library, position: Size?) -> Text {
  shelf = library.shelves.all[position else return "No shelf's range covers this call number."]
  "Shelf {shelf.name}: {shelf.first.label} to {shelf.last.label}"
}
