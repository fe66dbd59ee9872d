// What the screen shows, and what each key does.
import unicode
import extra/term_ui as ui
import extra/tui { Style }
import ./app { App, Places }
import ./landmarks { Spot }
import ./library { BookId, Library, Status }
import ./spines
import ./suggestions { Suggestion }

const heading = Style { bold: true, color: :cyan }

// The rows that the list of suggestions leaves for its header and for the picture below it.
const rows_beside_suggestions = 15

// The longest slip's title, with a column to spare.
const slip_width = 21

// What a list of books has in place of a shelf's name, if no range covers the book.
const no_shelf = "(none)"

// A column of shelves always has room for that, and so for its own shorter title.
const narrowest_name = no_shelf.size

// The column of labels has room for its own title. It stops growing at about twice that, so that
// one very long label doesn't take the titles' room in every row.
const narrowest_label = BookColumn.call_number.title.size
const widest_label = 24

// "on loan" is the longest status, and is longer than its column's title.
const status_width = Status.on_loan.label.size

// The columns that a list of books can spare for a shelf's name, even on a narrow screen.
const usual_name_width = 16

table BookColumn | title: Str {
  shelf          | "Shelf"
  call_number    | "Call number"
  book_title     | "Title"
  author         | "Author"
  status         | "Status"
}

const browse_columns: List<BookColumn> = [:shelf, :call_number, :book_title, :author]

table SuggestionColumn | title: Str {
  shelf                | "Check"
  slip                 | "Slip"
  what_happened        | "What happened"
}

// This runs again after every key, so the state changes only inside a handler.
pub fn show(edit app: App) {
  ui.with_size((width, _) => ui.column(height: :fill, padding: (1, 0), () => match app.screen {
    :list if app.query is some(query) => search_screen(edit app, query, width)
    :list => browse_screen(edit app, width)
    :book(id) => book_screen(edit app, id)
    :places(places) => places_screen(edit app, places, width)
  }))
}

fn browse_screen(edit app: App, screen_width: Size) {
  ui.label("Where Is That Book", style: heading)
  if app.selected_book() is some(id) {
    ui.label(shelf_sign(app.library, app.library.homes[id]))
  } else {
    ui.label("No books are in.")
  }

  ui.separator()
  book_table(edit app, browse_columns, screen_width)
  if ui.is_pressed(:enter, help: "open") { app.go_deeper() }
  if ui.is_pressed(:char('/'), help: "search") { app.search("") }
  if ui.is_pressed(:left, help: "previous shelf") { app.select_previous_shelf() }
  if ui.is_pressed(:right, help: "next shelf") { app.select_next_shelf() }
  if ui.is_pressed(:char('q'), help: "quit") { ui.quit() }
  ui.key_help()
}

fn search_screen(edit app: App, query: Str, screen_width: Size) {
  // The input would take Enter for itself, and the help wouldn't list it.
  ui.overlay(:top_left, () => if ui.is_pressed(:enter, help: "open") { app.go_deeper() })

  var typed: Text = query
  ui.row(gap: 1, () => {
    ui.label("Search:", style: heading)
    _ = ui.text_input("query", edit typed, placeholder: "words from the title or the author")
  })

  if typed != query { app.search(typed) }

  ui.label("{app.listed.size.with_noun("book", "books")} found")
  ui.separator()
  book_table(edit app, BookColumn.all, screen_width)
  if ui.is_pressed(:escape, help: "back to the shelves") { app.go_back() }
  ui.key_help()
}

fn book_screen(edit app: App, id: BookId) {
  book_heading(app.library, id)
  ui.label(shelf_sign(app.library, app.library.homes[id]))
  ui.separator()
  spot = landmarks.proper_spot(app.library, id)
  if app.library.books[id].status is :checked_in {
    shelf_picture(app.library, id, spot, :sought, "▲ should be here")
  } else {
    shelf_picture(app.library, id, spot, :ghost, "▲ goes here when it's back")
  }

  if ui.is_pressed(:enter, help: "other shelves to check") { app.go_deeper() }
  leaving_keys(edit app)
}

fn places_screen(edit app: App, places: Places, screen_width: Size) {
  book_heading(app.library, places.book)
  ui.separator()
  if places.suggestions.is_empty() {
    ui.text("No single slip leads to another shelf.")
    ui.spacer()
  } else {
    ui.with_size((_, rows) => {
      max_rows = max(rows - rows_beside_suggestions, 2)
      app.select_place(suggestion_table(app, places, screen_width, max_rows))
      ui.separator()
      chosen_place(app.library, places)
    })
  }

  leaving_keys(edit app)
}

fn chosen_place(library: Library, places: Places) {
  chosen = places.suggestions[places.selected]
  sign = shelf_sign(library, chosen.shelf)
  ui.label("{places.selected + 1} of {places.suggestions.size}. {sign}")
  shelf_picture(library, places.book, chosen.spot(library, places.book), :ghost, "▲ look here")
}

// Returns the selected row.
fn suggestion_table(app: App, places: Places, screen_width: Size, max_rows: Size) -> Size {
  shelves = app.library.shelves.all
  longest = places.suggestions.map(found => tui.display_width(shelves[found.shelf].name)).max()
    else panic("the table is shown only if there are suggestions")
  beside_slip = screen_width - slip_width - 5  // 5 for the margins, the spacing and the scroll bar
  name_width = width_for_names(longest, beside_slip, screen_width)
  columns = SuggestionColumn.all
  ui.table_list(
    "places",
    columns.map(column => ui.TableColumn {
      title: column.title,
      width: suggestion_width(column, name_width),
    }),
    places.suggestions.size,
    places.selected,
    height: :fixed(1 + min(places.suggestions.size, max_rows)),
    (row, column) => ui.label(
      suggestion_text(
        app.library,
        places.book,
        places.suggestions[row],
        columns[column],
        name_width,
      )
    ),
  )
}

fn suggestion_width(column: SuggestionColumn, name_width: Size) -> ui.Length {
  match column {
    :shelf => :fixed(name_width)
    :slip => :fixed(slip_width)
    :what_happened => :fill
  }
}

fn suggestion_text(
  library: Library,
  sought: BookId,
  suggestion: Suggestion,
  column: SuggestionColumn,
  name_width: Size,
) -> Text {
  slip = suggestion.slip
  match column {
    :shelf => shortened(library.shelves.all[suggestion.shelf].name, name_width)
    :slip => slip.kind.title
    :what_happened => {
      story = "{slip.kind.wording} {slip.named_call(library, sought).label}"
      edge = suggestion.edge else return story
      "{story}, {edge.side.word} {library.books[edge.book].call.label}"
    }
  }
}

fn leaving_keys(edit app: App) {
  if ui.is_pressed(:escape, help: "back") { app.go_back() }
  if ui.is_pressed(:char('q'), help: "quit") { ui.quit() }
  ui.key_help()
}

fn book_heading(library: Library, id: BookId) {
  book = library.books[id]
  ui.label(
    if book.author.is_empty() { book.title } else { "{book.title}, by {book.author}" },
    style: heading,
  )
  ui.label("Call number {book.call.label}. The catalog says that it's {book.status.label}.")
}

fn shelf_picture(library: Library, id: BookId, spot: Spot, look: spines.Look, caption: Str) {
  near = landmarks.around(library, spot, id)
  ui.canvas((edit frame) => spines.draw(edit frame, library, id, near, look, caption))
}

fn book_table(edit app: App, columns: [BookColumn], screen_width: Size) {
  name_width = width_for_names(app.longest_shelf_name, usual_name_width, screen_width)
  app.selected = ui.table_list(
    "books",
    columns.map(column => ui.TableColumn {
      title: column.title,
      width: column_width(app, column, name_width),
    }),
    app.listed.size,
    app.selected,
    takes_focus: app.query is none,
    (row, column) => ui.label(cell_text(app.library, app.listed[row], columns[column], name_width)),
  )
}

// These go by the whole library, so that the columns don't shift as the list scrolls.
fn column_width(app: App, column: BookColumn, name_width: Size) -> ui.Length {
  match column {
    :shelf => :fixed(name_width)
    :call_number => :fixed(app.longest_label.clamp(narrowest_label, widest_label))
    :book_title => :weighted(2)
    :author => :fill
    :status => :fixed(status_width)
  }
}

fn cell_text(library: Library, id: BookId, column: BookColumn, name_width: Size) -> Text {
  book = library.books[id]
  match column {
    :shelf => if library.homes[id] is some(at) {
      shortened(library.shelves.all[at].name, name_width)
    } else {
      no_shelf
    }
    :call_number => book.call.label
    :book_title => book.title
    :author => book.author
    :status => book.status.label
  }
}

// The width of a list's column of shelves. A name may take the `spare` columns, or a quarter of the
// screen if that's more.
fn width_for_names(longest: Size, spare: Int, screen_width: Size) -> Size {
  wanted = max(min(longest, max(spare, screen_width / 4)), narrowest_name)

  // The list would cut a wider one at its end. The margins, the scroll bar and a … take 4.
  min(wanted, max(screen_width - 4, 0))
}

// Shelves' names often differ only at the end, so one that doesn't fit loses its middle.
fn shortened(name: Str, columns: Size) -> Text {
  if tui.display_width(name) <= columns { return name }
  start = tui.truncate(name, columns.ceil_div(2))
  var room = columns - tui.display_width(start), end_at = name.size
  for letter in reverse unicode.graphemes(name).list() {
    room -= tui.display_width(letter)
    if room < 0 { break }
    end_at -= letter.size
  }

  start + name[end_at..]
}

fn shelf_sign(library: Library, index: Size?) -> Text {
  shelf = library.shelves.all[index else return "No shelf's range covers this call number."]
  given = shelf.start.given()
  start = if given.is_empty() { "" } else { " ({given.join("; ")})" }
  "Shelf {shelf.name}: {shelf.first.label}{start} to {shelf.last.label}"
}
