import ./helpers { book_titled, library_in, library_of }
import ./screens { down, list_to_check, rows_after, spines_after }

fn edges_after(library: Library, misread: Str, sought: BookId) -> List<Beside> {
  call = helpers.call(misread)
  position = library.books[sought].position_as(call)
  edges(library, call, collections.of(position, library.shelves), sought)
}

// The edges of the gap at `misread`, when the first of these books is the one that's sought.
fn edges_at(misread: Str, labels: [Str]) -> List<Text> {
  library = library_of(labels, ["400-419", "420-425", "430-439", "490-499", "FIC A-FIC M"])
  sought = book_titled(library, labels[0])
  edges_after(library, misread, sought)
    .map(edge => "{edge.side.word} {library.books[edge.book].title}")
}

test "a gap's edges are the nearest books on each side, the earlier first" {
  expect edges_at("429", ["492", "421", "425", "430", "431"]) == ["after 425", "before 430"]
}

test "a book with no shelf is passed over" {
  expect edges_at("428", ["482", "425", "427", "428", "429", "430"]) == ["after 425", "before 430"]
}

test "a book on loan is passed over, even if that leaves its shelf empty" {
  expect edges_at("429", ["492", "410", "425*", "430*", "431"]) == ["after 410", "before 431"]
}

test "the sought book is passed over" {
  expect edges_at("429", ["425", "421", "430"]) == ["after 421", "before 430"]
  expect edges_at("429", ["430", "421", "431"]) == ["after 421", "before 431"]
  expect edges_at("429", ["430"]).is_empty()
}

test "another copy of the sought book is an edge like any other" {
  expect edges_at("429", ["430", "430"]) == ["before 430"]
}

test "a side counts only if its book is in the same collection" {
  labels = ["400", "499", "FIC ADA", "FIC LEE"]
  expect edges_at("942", labels) == ["after 499"]
  expect edges_at("FIC ZOE", labels) == ["after FIC LEE"]
  expect edges_at(each("DAH", "J 429"), labels).is_empty()
}

test "another collection isn't passed over" {
  library = library_of(["HILL", "ADAMS", "FIC LEE", "SMITH"], ["A-D", "FIC A-FIC Z", "S-Z"])
  expect edges_after(library, "IHLL", 2) == [Beside { side: :before, book: 3 }]
}

// Each range ends at its last book, so there's a gap after it.
const gap_holdings = """
  call number,title,author,status
  421 ASH,Grammar,,in
  425 KAY,Usage,,in
  430 ORR,German,,in
  492 ELM,Hebrew,,in
  821 POE,Poems,,in
  FIC ADA,Mostly Harmless,Douglas Adams,in
  FIC ADA,Watership Down,Richard Adams,in
  FIC AGE,Morning Watch,,in
  FIC DAH,Matilda,,in
  J 429 FOX,Runes,,in
  """

const gap_shelves = """
  shelf,first,last,first author
  A,400,425 KAY,
  B,430 ORR,439,
  C,490,499,
  D,800,821 POE,
  F1,FIC A,FIC ADA,
  F2,FIC AGE,FIC B,
  F3,FIC C,FIC Z,
  K,J 000,J 999,
  """

fn with_gaps() -> Library { library_in(gap_holdings, gap_shelves) }

const runes_list: List<Text> = [
  "A Overlooked prefix read as 429 FOX, after 425 KAY",
  "B Overlooked prefix read as 429 FOX, before 430 ORR",
]

test "a slip into a gap leads to the end of one shelf, and then the start of the next" {
  expect list_to_check(with_gaps(), "runes") == runes_list
  expect spines_after(with_gaps(), "/runes\r\r") == ["Grammar", "Usage", "_"]
  expect spines_after(with_gaps(), "/runes\r\r{down}") == ["_", "German"]
}

test "the side of a gap that's in another collection isn't listed" {
  expect list_to_check(with_gaps(), "hebrew") == [
    "A Swapped digits read as 429 ELM, after 425 KAY",
    "B Swapped digits read as 429 ELM, before 430 ORR",
    "D Swapped digits read as 942 ELM, after 821 POE",
  ]
}

test "a slip into a gap follows the last of the books that share a call number" {
  expect list_to_check(with_gaps(), "matilda") == [
    "F1 Swapped letters read as FIC ADH, after FIC ADA",
    "F2 Swapped letters read as FIC ADH, before FIC AGE",
  ]
  expect spines_after(with_gaps(), "/matilda\r\r") == ["Mostly Harmless", "Watership Down", "_"]
}

test "a slip into a gap leads to the shelf of the very book at its edge" {
  library = library_in(gap_holdings, "{gap_shelves}\nR,FIC ADA,FIC ADA,Richard Adams")
  expect list_to_check(library, "matilda") == [
    "R Swapped letters read as FIC ADH, after FIC ADA",
    "F2 Swapped letters read as FIC ADH, before FIC AGE",
  ]
}

test "a book in a gap has no shelf, and a slip into that gap passes over it" {
  library = library_in("{gap_holdings}\n427 NEW,Slang,,in", gap_shelves)
  expect rows_after(library, "")[6] == "(none) 427 NEW Slang"
  expect list_to_check(library, "runes") == runes_list
  expect spines_after(library, "/runes\r\r") == ["Grammar", "Usage", "_"]
}

test "one side of a gap may count alone" {
  library = library_in(gap_holdings, gap_shelves.replace("A,400,425 KAY,\n", ""))
  expect list_to_check(library, "runes") == runes_list[1..]
}

test "a misread call number that a range covers names no book" {
  library = library_in(gap_holdings, gap_shelves.replace("425 KAY", "429"))
  expect list_to_check(library, "runes") == ["A Overlooked prefix read as 429 FOX"]
}

test "a misread call number with no Dewey number isn't put beside a book that has one" {
  library = library_in("{gap_holdings}\nJ FIC DAH,The BFG,,in", "{gap_shelves}\nL,J FIC A,J FIC Z,")
  expect list_to_check(library, "bfg") == ["F3 Overlooked prefix read as FIC DAH"]
}

test "a row for a gap never names a book that isn't in" {
  holdings = gap_holdings.replace("Usage,,in", "Usage,,{each("on loan", "away")}")
  library = library_in(holdings, gap_shelves)
  expect list_to_check(library, "runes")
    == ["A Overlooked prefix read as 429 FOX, after 421 ASH", runes_list[1]]
  expect spines_after(library, "/runes\r\r") == ["Grammar", "_"]
}

test "a row for a gap has its book's label as it was written" {
  library = library_in(gap_holdings.replace("430 ORR", `"430,5 Orr"`), gap_shelves)
  expect list_to_check(library, "runes")[1]
    == "B Overlooked prefix read as 429 FOX, before 430,5 Orr"
}

test "a short last call number hides the gaps that it takes in" {
  holdings = """
    call number,title,author,status
    FIC ELI,Middlemarch,George Eliot,in
    FIC LE,The Boat,Nam Le,in
    FIC LEE,Go Set a Watchman,Harper Lee,in
    FIC LEM,Solaris,Stanislaw Lem,in
    """
  shelves = """
    shelf,first,last
    F0,FIC A,FIC K
    F1,FIC L,FIC LE
    F2,FIC LEA,FIC LEE
    F3,FIC LEM,FIC Z
    """
  expect list_to_check(library_in(holdings, shelves), "middlemarch")
    == ["F1 Swapped letters read as FIC LEI"]

  with_longer_end = shelves.replace("F1,FIC L,FIC LE", "F1,FIC L,FIC LE Z")
  expect list_to_check(library_in(holdings, with_longer_end), "middlemarch") == [
    "F2 Swapped letters read as FIC LEI, after FIC LEE",
    "F3 Swapped letters read as FIC LEI, before FIC LEM",
  ]
}
