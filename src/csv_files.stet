// Reads the librarian's two CSV files: the holdings, and the range of each shelf.
import csv
import ./call_number { CallNumber }
import ./library { Book, Status }
import ./shelves { Conflict, Shelf, Shelves, Start }

pub data Mistake { line: Size, message: Text }

// Another encoding is refused, since the bytes alone don't say which one it is.
pub fn decode(bytes: [u8]) -> Str {
  if bytes.utf8() is some(text) { return text }
  index = bytes.split('\n').list().find_where(line => line.utf8() is none)
    else panic("lines of UTF-8 make a file of UTF-8")
  fail Mistake { line: index + 1, message: "this isn't UTF-8 text: save the file as CSV in UTF-8" }
}

pub fn read_holdings(text: Str) -> List<Book> {
  var books = List<Book>()
  columns: [Str; 4] = ["call number", "title", "author", "status"]
  each_row(
    text,
    columns,
    optional: [],
    could_be_rows: holds_status,
    row => books.push(book_in(row)),
  )

  books
}

fn book_in(row: Row) -> Book {
  Book(
    call: call_number_in(row, "call number"),
    title: filled_cell(row, "title"),
    author: cell(row, "author"),
    status: status_in(row),
  )
}

pub fn read_shelves(text: Str, books: [Book]) -> Shelves {
  var all = List<Shelf>()
  columns: [Str; 3] = ["shelf", "first", "last"]
  optional: [Str; 2] = ["first author", "first title"]

  // No word tells a row of shelves from prose, as a status does in the holdings.
  each_row(text, columns, optional, could_be_rows: (_, _) => true, row => {
    all.push(shelf_in(row))
  }) catch mistake {
    check_authors(all, books)  // A mistake in an earlier row comes first.
    fail mistake
  }

  // A misspelled author can put the shelves out of order, so this comes before any conflict.
  check_authors(all, books)
  Shelves.new(all) catch conflict { fail describe(conflict) }
}

fn shelf_in(row: Row) -> Shelf {
  Shelf {
    name: filled_cell(row, "shelf"),
    first: call_number_in(row, "first"),
    start: Start(optional_cell(row, "first author"), optional_cell(row, "first title")),
    last: call_number_in(row, "last"),
    line: row.line,
  }
}

// A first title under an author that no book has, such as a bare surname, would put the shelf's
// start ahead of all the titles that were meant, or after them.
fn check_authors(shelves: [Shelf], books: [Book]) {
  titled = shelves.filter(shelf => not shelf.start.title.is_empty())
  if titled.is_empty() { return }

  var unseen = Set.of(titled.map(shelf => (shelf.first.parts[..], shelf.start.rank.author())))
  for book in books {
    _ = unseen.swap_remove((book.call.parts[..], book.rank.author()))
  }

  for shelf in titled {
    if not unseen.has((shelf.first.parts[..], shelf.start.rank.author())) { continue }
    author = shelf.start.author
    wanted = if author.is_empty() { "a blank author" } else { "the author \"{author}\"" }
    fail Mistake { line: shelf.line, message: "no book at {shelf.first.label} has {wanted}" }
  }
}

// A row that has a cell for each of the header's `names`.
data Row { line: Size, names: [Text], cells: [Text] }

// Passes on each row that isn't blank, once the header is known to have these columns. The header
// isn't left to `csv.named_reader`, which refuses a blank row that has too few cells.
fn each_row(
  text: Str,
  columns: [Str],
  optional: [Str],
  could_be_rows: fn(Str, csv.Separator) -> Bool,
  handle: fn(Row) fails Mistake,
) {
  separator = separator_of(text, columns)
  var reader = csv.reader(text, separator)
  has_header = next_filled_row(edit reader)
  if has_header { check_quotes(reader, separator, could_be_rows) }
  names: List<Text> = if has_header { reader.row.map(plain_words) } else { [] }
  check_header(names, columns, optional, if has_header { reader.line } else { 1 })

  while next_filled_row(edit reader) {
    if reader.row.size != names.size {
      fail Mistake { line: reader.line, message: "{csv.ErrorKind.wrong_cell_count.message()}" }
    }

    check_quotes(reader, separator, could_be_rows)
    handle(Row { line: reader.line, names, cells: reader.row })
  }
}

const separators: [csv.Separator; 4] = [',', ';', '\t', '|']

// The one that finds the most of these columns in the header. `csv.guess_separator` goes by the
// rows too, so a bad row can mislead it.
fn separator_of(text: Str, columns: [Str]) -> csv.Separator {
  separators.max_by(separator => {
    var reader = csv.reader(text, separator)
    has_header = next_filled_row(edit reader) catch _ { false }
    if has_header { reader.row.count(name => columns.has(plain_words(name))) } else { 0 }
  }) else panic("there are separators")
}

// Two stray quotes in one column, such as ditto marks, are valid CSV for a cell that holds all the
// rows between them. Its first line has the separators to finish one row, and its last has those to
// start another. Any spare ones may be a title's own commas, but prose has those too. So such a
// cell is refused only if its text `could_be_rows`.
fn check_quotes(
  reader: csv.Reader,
  separator: csv.Separator,
  could_be_rows: fn(Str, csv.Separator) -> Bool,
) {
  for column, text in reader.row {
    (first_line, some(_)) = text.cut('\n') else continue
    last_line = text.cut_last('\n').1 else panic("it has a line break")
    cells_after = reader.row.size - 1 - column
    spare_first = first_line.bytes.count(byte => byte == separator) - cells_after
    spare_last = last_line.bytes.count(byte => byte == separator) - column
    if spare_first < 0 or spare_last < 0 { continue }
    if spare_first + spare_last == 0 or could_be_rows(text, separator) {
      fail Mistake { line: reader.line, message: "a quote here joins this row to a later one" }
    }
  }
}

// Every row of the holdings has a status, and prose seldom has one between its separators.
fn holds_status(text: Str, separator: csv.Separator) -> Bool {
  text.lines().any(line => {
    line.split(separator).any(piece => status_named(plain_words(piece)) is not none)
  })
}

// Returns false at the end of the file.
fn next_filled_row(edit reader: csv.Reader) -> Bool {
  loop {
    has_row = reader.next() catch problem {
      // A quote that's left open is noticed only at the next one, so the row's own line is named.
      lead = if problem.line > reader.line {
        "a quote here runs on to line {problem.line}, where "
      } else {
        ""
      }

      fail Mistake { line: reader.line, message: "{lead}{problem.kind.message()}" }
    }

    if not has_row { return false }
    if not reader.row.all(each_cell => each_cell.is_blank()) { return true }
  }
}

fn check_header(names: [Text], columns: [Str], optional: [Str], line: Size) {
  for column in columns + optional {
    match names.count(name => name == column) {
      0 if columns.has(column) => fail Mistake {
        line,
        message: "the header has no \"{column}\" column",
      }
      0 | 1 => {}
      else => fail Mistake { line, message: "the header has more than one \"{column}\" column" }
    }
  }
}

// Makes "Call_Number" and " call  number" the same.
fn plain_words(text: Str) -> Text { single_spaced(text.lower_ascii().replace("_", " ")) }

// This runs for every cell, so it makes no list of the words.
fn single_spaced(text: Str) -> Text {
  var spaced = ""
  spaced.reserve(text.size)
  for word in text.words() {
    if not spaced.is_empty() { spaced.push(' ') }
    spaced.add(word)
  }

  spaced
}

fn cell(row: Row, column: Str) -> Text {
  at = row.names.find_where(name => name == column) else panic("the header was checked")
  single_spaced(row.cells[at])
}

fn optional_cell(row: Row, column: Str) -> Text {
  if row.names.any(name => name == column) { cell(row, column) } else { "" }
}

fn filled_cell(row: Row, column: Str) -> Text {
  text = cell(row, column)
  if text.is_empty() {
    fail Mistake { line: row.line, message: "\"{column}\" is blank" }
  }

  text
}

fn call_number_in(row: Row, column: Str) -> CallNumber {
  label = filled_cell(row, column)
  CallNumber.read(label)
    else fail Mistake { line: row.line, message: "\"{label}\" isn't a call number" }
}

// An unknown status is refused, since a guess could make a landmark of a book that's on loan.
fn status_in(row: Row) -> Status {
  word = filled_cell(row, "status")
  status_named(plain_words(word)) else fail Mistake {
    line: row.line,
    message: "\"{word}\" isn't a status: write \"in\", \"on loan\" or \"away\"",
  }
}

table status_named(name: Str) -> Status? {
  "in" or "available" or "checked in" or "on shelf" => :checked_in
  "on loan" or "out" or "checked out" or "overdue" => :on_loan
  "away" or "missing" or "lost" or "in transit" or "on hold" or "repair" => :away
  else => none
}

fn describe(conflict: Conflict) -> Mistake {
  (line, message) = match conflict {
    :backward(shelf) => (shelf.line, "shelf {shelf.name} ends before it starts")
    :overlap(earlier, later) => (later.line, describe_overlap(earlier, later))
    :same_name(earlier, later) =>
      (later.line, "there's already a shelf {later.name}, on line {earlier.line}")
  }

  Mistake { line, message }
}

// Starts that are spelled differently may be the same, so that needs saying.
fn describe_overlap(earlier: Shelf, later: Shelf) -> Text {
  is_alike = not later.start.given().is_empty() and not later.starts_after(earlier.position())
  reason = if is_alike { ": they start alike" } else { "" }
  "shelf {later.name} overlaps shelf {earlier.name}, on line {earlier.line}{reason}"
}
