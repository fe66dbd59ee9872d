import ./helpers { call, library_in }
import ./screens { rows_after }

const header = "call number,title,author,status\n"

// The line and the message, or "none" if it's read.
fn mistake_in(read_file: fn() fails Mistake) -> Text {
  read_file() catch mistake { return "{mistake.line}: {mistake.message}" }
  "none"
}

fn holdings_mistake(text: Str) -> Text {
  mistake_in(() => { _ = read_holdings(text) })
}

fn shelves_mistake(rows: Str, columns: Str = "shelf,first,last", books: [Book] = []) -> Text {
  mistake_in(() => { _ = read_shelves("{columns}\n{rows}", books) })
}

test "columns are found by name in a spreadsheet's export" {
  text = "\u{feff}Title;Barcode;STATUS; Call_Number ;Author\r\n"
    + "\"Salt, Fat,\nAcid\";17;Checked Out;641.5 NOS;\r\n;;;;\r\n"
  expect read_holdings(text)
    == [Book(call("641.5 NOS"), "Salt, Fat, Acid", author: "", status: :on_loan)]
}

test "each status is read" {
  books = read_holdings("{header}1,A,,in\n2,B,,On Loan\n3,C,,in transit\n4,D,,available")
  expect books.map(book => book.status) == [:checked_in, :on_loan, :away, :checked_in]
}

test "every word for a status means what README.md says" {
  (words, status) = each(
    ("in|available|checked in|on shelf", Status.checked_in),
    ("on loan|out|checked out|overdue", Status.on_loan),
    ("away|missing|lost|in transit|on hold|repair", Status.away),
  )
  for word in words.split('|') {
    expect read_holdings("{header}1,A,,{word}")[0].status == status
  }
}

test "a mistake in the holdings is reported with its line" {
  expect holdings_mistake("") == `1: the header has no "call number" column`
  expect holdings_mistake("call number,title,author\n") == `1: the header has no "status" column`
  expect holdings_mistake("{header}641,A,,in\n\n??,B,,in") == `4: "??" isn't a call number`
  expect holdings_mistake("{header}641, ,,in") == `2: "title" is blank`
  expect holdings_mistake("{header}641,A,,") == `2: "status" is blank`
  expect holdings_mistake("{header}641,A,,maybe")
    == `2: "maybe" isn't a status: write "in", "on loan" or "away"`
  expect holdings_mistake("{header}641,A,,in\n641,Salt, Fat,Nosrat,in").starts_with("3: ")
}

test "a mistake in the header is reported with its line, below blank rows too" {
  expect holdings_mistake("\n\ncall number,title\n") == `3: the header has no "author" column`
  expect holdings_mistake("\ncall number,title,Title,author,status\n")
    == `2: the header has more than one "title" column`
  expect holdings_mistake("note,call number,title,author,status,note\n") == "none"
}

test "a blank row is no mistake, wherever it is and however many cells it has" {
  blank = each("", "  ", ",", ",,,", " , ,,,,")
  expect read_holdings("{blank}\n{header}1,A,,in\n{blank}\n2,B,,in\n{blank}").size == 2
  expect read_holdings("{blank.replace(",", ";")}\n{header.replace(",", ";")}1;A, B;;in").size == 1
}

test "a file with semicolons is read as one, however many commas its rows have" {
  start = "call number;title;author;status\n1;Salt, Fat, Acid;Nosrat, S;in\n"
  rest = "3;Soup;Doe, J;in\n4;Stew;Roe, K;in\n5;Pie;Poe, E;in\n"
  expect holdings_mistake("{start}2;Bread; Rolls; Buns;Doe, J;in\n \n{rest}").starts_with("3: ")
  expect holdings_mistake("{start}2;\"Bread;Doe, J;in\n{rest}").starts_with("3: ")
  expect holdings_mistake("{start} \n{rest}") == "none"
}

test "two stray quotes don't hide the rows between them" {
  rows = each(
    "2,B,\",in\n3,C,\",in",
    "2,\"B,,in\r\n3,C,,in\r\n\r\n4,Vinyl 12\",,in",
    "\"2,B,,in\n3\",C,,in",
  )
  expect holdings_mistake("{header}1,A,,in\n{rows}")
    == "3: a quote here joins this row to a later one"
  expect shelves_mistake("\"A,100,199\nB\",200,299")
    == "2: a quote here joins this row to a later one"
}

test "two stray quotes don't hide rows if the cell has a comma, or is in the header" {
  expect holdings_mistake("{header}1,\"Salt, Fat,Nosrat,in\n2,Bread,,in\n3,Pizza 12\",,in")
    == "2: a quote here joins this row to a later one"
  expect holdings_mistake("call number,title,author,status,\"size\n1,A,,in,12\"\n2,B,,in,")
    == "1: a quote here joins this row to a later one"
  expect shelves_mistake("\"Kids, east,100,199\nOver 12\",200,299")
    == "2: a quote here joins this row to a later one"
}

test "a quote that isn't closed is reported on its own line, and not at the next quoted cell" {
  rows = "1,\"Salt,Nosrat,in\n2,Bread,,in\n3,\"Eats, Shoots\",,in"
  expect holdings_mistake(header + rows)
    == "2: a quote here runs on to line 4, where there's text after a cell's closing quote"
}

test "a title may have both commas and line breaks" {
  books = read_holdings("{header}641.5,\"Salt, Fat, Acid,\nHeat\",,in")
  expect books.map(book => book.title) == ["Salt, Fat, Acid, Heat"]
}

test "a book's notes may have several lines, with more commas than a row has" {
  notes = "A gift, in 2020.\nHas soups, stews, pies, cakes, tarts, and breads."
  expect read_holdings("call number,title,author,status,note\n641,A,,in,\"{notes}\"").size == 1
}

test "a mistake in the shelves is reported with its line" {
  expect shelves_mistake("A,600,699\nB,700,799") == "none"
  expect shelves_mistake("A,600,699\nB,700,") == `3: "last" is blank`
  expect shelves_mistake("A,641.6,641.59") == "2: shelf A ends before it starts"
  expect shelves_mistake("B,650,799\nA,600,699") == "2: shelf B overlaps shelf A, on line 3"
  expect shelves_mistake("A,600,699\nA,700,799") == "3: there's already a shelf A, on line 2"
}

test "a range with no prefix can't span a collection, but can be given as two" {
  expect shelves_mistake("F,HILL,KING\nK,J 000,J 999") == "3: shelf K overlaps shelf F, on line 2"

  library = library_in(
    "{header}KING,Carrie,,in\nJ 500,Stars,,in\nHILL,Horns,,in",
    "shelf,first,last\nF1,HILL,I\nF2,JA,KING\nK,J 000,J 999",
  )
  expect rows_after(library, "")[4..7] == ["F1 HILL Horns", "K J 500 Stars", "F2 KING Carrie"]
}

test "a shelf's first author and first title are optional, together or apart" {
  (columns, cells, given) = each(
    ("", "", ""),
    (",first author,first title", ", ,", ""),
    (",First_Author", ", Ann  Lee", "Ann Lee"),
    (",first title", ",Pies", "Pies"),
    (",first title,first author", ",Pies,Ann Lee", "Ann Lee|Pies"),
  )
  books = read_holdings("{header}641,Jam,Ann Lee,in\n641,Tea,,in")
  shelves = read_shelves("shelf,first,last{columns}\nA,641,699{cells}", books)
  expect shelves.all[0].start.given().join("|") == given
}

test "an optional column can't be there twice" {
  column = each("first author", "first title")
  expect read_shelves("shelf,first,last,{column},{column}", []) fails Mistake {
    line: 1,
    message: "the header has more than one \"{column}\" column",
  }
}

fn start_mistake(rows: Str) -> Text {
  books = read_holdings("{header}641.5,Jam,Ann Lee,lost\n641.5 K,Tea,Al Kay,in\n700,Art,,out")
  shelves_mistake(rows, "shelf,first,last,first author,first title", books)
}

test "a first title needs a book by its author at that call number, of any status" {
  expect start_mistake(each(`A,641.50,699,"LÉE, ann",Pies`, "A,700,799,,Pies", "A,1,2,Nobody,"))
    == "none"
  expect start_mistake("A,641.5,699,Lee,Jam") == `2: no book at 641.5 has the author "Lee"`
  expect start_mistake("A,641.5,699,Al Kay,Tea") == `2: no book at 641.5 has the author "Al Kay"`
  expect start_mistake("A,641.5,699,,?") == "2: no book at 641.5 has a blank author"
}

test "an unknown author is reported ahead of later rows, and of an overlap that it causes" {
  later = each("B,1,2,Nobody,Jam", "B,1,,,", "B,641.5,641.5,Ann Lee,Jam")
  expect start_mistake("A,641.5,699,Lee,Pies\n{later}").starts_with("2: no book at 641.5 ")
}

fn line_not_utf8(bytes: [u8]) -> Size? {
  _ = decode(bytes) catch mistake { return mistake.line }
  none
}

test "text in UTF-8 is kept as it is" (text: Text) { expect decode(text) == text }

test "the first byte that isn't UTF-8 is reported with its line" (
  lines: List<Text>,
  rest: List<u8>,
) {
  before = lines.join("\n")
  expect line_not_utf8(concat([before, [0xff], rest])) == before.count("\n") + 1
}

// A character that's cut off by the end of a line, and the start of a file in UTF-16.
expect line_not_utf8(['a', '\n', 0xc3, '\n', 0xab]) == 2
expect line_not_utf8([0xff, 0xfe, 'c', 0]) == 1

test "any cells are read or refused, and never dropped" (rows: List<(Text, Text, Text)>) {
  var out = csv.Writer.for_programs(',')
  for (label, title, author) in rows { out.write_row([label, title, author, "in"]) }
  books = read_holdings(header + out.take_text()) catch _ { return }
  expect books.size == rows.size
}

// The rows of a holdings file. `title` and `status` are what a good one should be read as.
table GoodRow | text: Str                          | title: Str?   | status: Status {
  plain       | "641.5 A,Soup,Ann,in"              | "Soup"        | :checked_in
  lent        | "J 641.5,Bread,,Checked Out"       | "Bread"       | :on_loan
  quoted      | "FIC A,\"Yes, \"\"No\"\"\",É,lost" | "Yes, \"No\"" | :away
  two_lines   | "700,\"Art\nNow\",,in"             | "Art Now"     | :checked_in
  empty       | ""                                 | none          | :away
  blank_cells | " ,,"                              | none          | :away
}

table BadRow     | text: Str {
  no_call_number | ",Soup,,in"
  only_an_author | ",,Ann,"
  no_title       | "641,,,in"
  unknown_status | "641,Soup,,inn"
  too_few_cells  | "641,Soup,in"
  too_many_cells | "641,Soup,Ann,in,in"
  bare_quote     | "641,12\" Pizza,,in"
  unclosed_quote | "641,\"Soup,,in"
  after_a_quote  | "641,\"Soup\" Night,,in"
  ditto_marks    | "641,Soup,\",in\n642,Stew,\",in"
}

fn file_of(rows: [GoodRow], ending: Str) -> Text {
  (header + rows.map(row => "{row.text}\n").join("")).replace("\n", ending)
}

test "a good file is accepted, with each book in its turn" (rows: List<GoodRow>) {
  books = read_holdings(file_of(rows, each("\n", "\r\n")))
  expected = rows.filter(row => row.title is not none)
  expect books.size == expected.size
  for at, book in books {
    expect expected[at].title == book.title[..] and expected[at].status == book.status
  }
}

test "the first bad row is reported with its line" (before: List<GoodRow>, after: List<BadRow>) {
  start = file_of(before, each("\n", "\r\n"))
  rest = ([each(BadRow.all)] + after).map(row => row.text).join("\n")
  expect holdings_mistake(start + rest).starts_with("{start.count("\n") + 1}: ")
}

const every_separator: List<Text> = [",", ";", "\t", "|"]

// A cell that has every separator but this one.
fn name_with_others(separator: Str) -> Text {
  "Lee{every_separator.filter(other => other != separator).join(" ")}Ann"
}

test "a bad row among good ones is reported with its line" (
  before: List<GoodRow>,
  after: List<GoodRow>,
) {
  start = file_of(before, each("\n", "\r\n"))
  rest = ([each(BadRow.all).text] + after.map(row => row.text)).join("\n")
  separator = each(every_separator)
  text = (start + rest).replace(",", separator).replace("Ann", name_with_others(separator))
  expect holdings_mistake(text).starts_with("{start.count("\n") + 1}: ")
}

// A good file with a column of notes, as rows of cells. `turn` rotates the columns.
fn good_cells(is_holdings: Bool, count: Size, turn: u8) -> List<List<Text>> {
  var rows: List<List<Text>> = if is_holdings {
    [["call number", "title", "author", "status", "note"]]
  } else {
    [["shelf", "first", "last", "note"]]
  }

  for n in 0..count {
    rows.push(
      if is_holdings { ["{n}", "Soup", "", "On Loan", ""] } else { ["S{n}", "{n}", "{n}", ""] }
    )
  }

  at = turn % rows[0].size
  rows.map(row => row[at..] + row[..at])
}

// Returns none if the file is accepted.
fn line_refused(is_holdings: Bool, rows: [List<Text>]) -> Size? {
  text = rows.map(row => row.join(",")).join(each("\n", "\r\n"))
  {
    if is_holdings { _ = read_holdings(text) } else { _ = read_shelves(text, []) }
  } catch mistake {
    return mistake.line
  }

  none
}

type Few = Int where 0 <= it <= 3

// A cell that has some commas of its own, and only one of its two quotes.
data Stray { row: Few, column: u8, commas: Few }

test "a file with two stray quotes is refused at the first, wherever they are" (
  is_holdings: Bool,
  turn: u8,
  opening: Stray,
  closing: Stray,
) {
  last = opening.row + 1 + closing.row
  var rows = good_cells(is_holdings, last + 1, turn)
  expect line_refused(is_holdings, rows) is none

  (from, to) = (opening.column % rows[0].size, closing.column % rows[0].size)
  rows[opening.row][from] = "\"{rows[opening.row][from]}{", a".repeat(opening.commas)}"
  rows[last][to] = "{rows[last][to]}{", a".repeat(closing.commas)}\""
  line = line_refused(is_holdings, rows)
  expect line is not none

  // A header that gains cells this way looks like a good one with a wrapped name, over short rows.
  if opening.row > 0 or from == to { expect line == opening.row + 1 }
}
