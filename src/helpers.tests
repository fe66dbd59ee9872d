// Short ways to write the values that tests need.
import ./call_number { CallNumber }
import ./csv_files
import ./library { Book, BookId, Library }
import ./shelves { Shelf, Shelves, Start }

pub fn call(label: Str) -> CallNumber { CallNumber.read(label) else panic("that's a call number") }

// Each range is written like "600-619", or "FIC A-FIC B;author;title", and is also its shelf's
// name.
pub fn shelves_of(ranges: [Str]) -> Shelves {
  var all = List<Shelf>()
  for at, range in ranges {
    pieces = range.split(';').list()
    (first, some(last)) = pieces[0].cut('-') else panic("a range has a dash")
    start = Start(pieces.get(1) else "", pieces.get(2) else "")
    all.push(Shelf { name: range, first: call(first), start, last: call(last), line: at + 2 })
  }

  Shelves.new(all)
}

// Each book is titled with its call number, and one that ends in * is on loan.
pub fn library_of(labels: [Str], ranges: [Str]) -> Library {
  books = labels.map(
    label => Book(
      call: call(label.trim_suffix("*")),
      title: label,
      author: "",
      status: if label.ends_with("*") { :on_loan } else { :checked_in },
    )
  )

  Library.new(books, shelves_of(ranges))
}

pub fn library_in(holdings: Str, shelves: Str) -> Library {
  books = csv_files.read_holdings(holdings)
  Library.new(books, csv_files.read_shelves(shelves, books))
}

pub fn book_titled(library: Library, title: Str) -> BookId {
  library.books.find_where(book => book.title == title) else panic("no book is titled {title}")
}

const sample_holdings: Str = embed "../sample/holdings.csv"
const sample_shelves: Str = embed "../sample/shelves.csv"

pub fn sample_library() -> Library { library_in(sample_holdings, sample_shelves) }

// Each shelf's name is `start` and a digit. The last book's slips lead to the other three shelves.
pub fn library_with_names(start: Str) -> Library {
  holdings = """
    call number,title,author,status
    400 A,One,,in
    500 B,Two,,in
    600 C,Three,,in
    641,Four,,in
    """
  shelves = """
    shelf,first,last
    {start}1,400,499
    {start}2,500,599
    {start}3,600,629
    {start}4,630,699
    """
  library_in(holdings, shelves)
}

// Patterson fills three shelves.
pub const patterson_holdings = """
  call number,title,author,status
  FIC PAT,Zoo,"Patterson, James",in
  FIC PAT,The Jester,James Patterson,in
  FIC PAT,10th Anniversary,James Patterson,in
  FIC PAT,Sail,James Patterson,in
  FIC PAT,Cross,James Patterson,in
  FIC PAT,2nd Chance,James Patterson,in
  FIC PAT,Run,Ann Patchett,in
  FIC NES,Snowman,Jo Nesbo,in
  FIC PRA,Mort,Terry Pratchett,in
  J FIC PAT,Middle School,James Patterson,in
  """

pub const patterson_shelves = """
  shelf,first,last,first author,first title
  F3,FIC PAT,FIC Z,James Patterson,The Quickie
  F2,FIC PAT,FIC PAT,"Patterson, James",Cross
  F1,FIC N,FIC PAT,,
  K,J FIC A,J FIC Z,,
  """
