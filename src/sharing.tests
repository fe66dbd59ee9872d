// What the screens show where one shelf is inside another's range, or several share a call number.
import ./helpers { library_in, patterson_holdings, patterson_shelves, sample_library }
import ./library { Library }
import ./screens { down, left, right, rows_after, selected_in, spines_after }

// Patterson has a shelf of his own, inside the range of F1.
fn library_with_inner_shelf() -> Library {
  holdings = """
    call number,title,author,status
    FIC NES,Snowman,,in
    FIC PAT,Cross,,in
    FIC PIC,Small Great Things,,in
    FIC PRA,Mort,,in
    FIC RAN,Knots,,in
    """
  library_in(holdings, "shelf,first,last\nF1,FIC N,FIC P\nF2,FIC PAT,FIC PAT\nF3,FIC Q,FIC Z")
}

test "a shelf with another inside it comes up twice, and Left and Right stop at each change" {
  library = library_with_inner_shelf()
  expect rows_after(library, "")[4..9] == [
    "F1 FIC NES Snowman",
    "F2 FIC PAT Cross",
    "F1 FIC PIC Small Great Things",
    "F1 FIC PRA Mort",
    "F3 FIC RAN Knots",
  ]
  for presses, title in ["Snowman", "Cross", "Small Great Things", "Knots"] {
    expect selected_in(library, right.repeat(presses)).ends_with(title)
    expect selected_in(library, right.repeat(3) + left.repeat(3 - presses)).ends_with(title)
  }
}

test "the books on both sides of an inner shelf stand together" {
  rows = rows_after(library_with_inner_shelf(), "/small\r")
  expect rows[2] == "Shelf F1: FIC N to FIC P"
  expect rows.has("█│ NES │║ PIC ║│ PRA │█")
}

test "a slip can lead to the stretch of a shelf that follows an inner one" {
  rows = rows_after(library_with_inner_shelf(), "/cross\r\r")
  expect rows[4] == "F1 Swapped letters read as FIC PTA"
  expect rows[6] == "1 of 1. Shelf F1: FIC N to FIC P"
  expect rows.has("█│ NES ││ PIC ││ PRA │╎ PAT ╎█")
}

fn patterson() -> Library { library_in(patterson_holdings, patterson_shelves) }

test "one call number is browsed over several shelves" {
  expect rows_after(patterson(), "")[4..14] == [
    "F1 FIC NES Snowman Jo Nesbo",
    "F1 FIC PAT Run Ann Patchett",
    "F1 FIC PAT 2nd Chance James Patterson",
    "F1 FIC PAT 10th Anniversary James Patterson",
    "F2 FIC PAT Cross James Patterson",
    "F2 FIC PAT The Jester James Patterson",
    "F3 FIC PAT Sail James Patterson",
    "F3 FIC PAT Zoo Patterson, James",
    "F3 FIC PRA Mort Terry Pratchett",
    "K J FIC PAT Middle School James Patterson",
  ]
  for presses, title in ["Snowman", "Cross", "Sail", "Middle School"] {
    expect selected_in(patterson(), right.repeat(presses)).contains(title)
  }
}

test "a book is drawn among its own shelf's share of the call number" {
  expect rows_after(patterson(), "/jester\r")[2]
    == "Shelf F2: FIC PAT (Patterson, James; Cross) to FIC PAT"
  expect spines_after(patterson(), "/jester\r") == ["Cross", "_"]
}

test "reading only the label leads to the call number's other shelves, in order" {
  rows = rows_after(patterson(), "/jester\r\r")
  expect rows[4..6] == [
    "F1 Read only the label anywhere among FIC PAT",
    "F3 Read only the label anywhere among FIC PAT",
  ]
  expect rows[7] == "1 of 2. Shelf F1: FIC N to FIC PAT"
  expect spines_after(patterson(), "/jester\r\r").ends_with(["2nd Chance", "10th Anniversary", "_"])
  expect spines_after(patterson(), "/jester\r\r{down}") == ["Sail", "Zoo", "_", "Mort"]
}

test "the sample has a call number on three shelves" {
  expect rows_after(sample_library(), "/jester\r\r")[4..6] == [
    "Fiction 2 Read only the label anywhere among FIC PAT",
    "Fiction 3 Read only the label anywhere among FIC PAT",
  ]
  expect spines_after(sample_library(), "/jester\r") == ["Cross", "_", "Kiss the Girls"]
}

test "a shelf is still listed when its share of the call number is all on loan" {
  holdings = patterson_holdings
    .replace(`James",in`, `James",on loan`)
    .replace("Sail,James Patterson,in", "Sail,James Patterson,on loan")
  library = library_in(holdings, patterson_shelves)
  expect rows_after(library, "/jester\r\r")[..8] == rows_after(patterson(), "/jester\r\r")[..8]
  expect spines_after(library, "/jester\r\r{down}") == ["_", "Mort"]
}

test "a misread call number goes by the book's own author and title" {
  expect rows_after(patterson(), "/middle\r\r")[4..7].filter(row => not row.contains("─")) == [
    "F2 Overlooked prefix read as FIC PAT",
    "1 of 1. Shelf F2: FIC PAT (Patterson, James; Cross) to FIC PAT",
  ]
  expect spines_after(patterson(), "/middle\r\r") == ["Cross", "The Jester", "_"]
}

test "a misread book goes after its equals" {
  holdings = patterson_holdings.replace("Middle School", "A Cross")
  expect spines_after(library_in(holdings, patterson_shelves), "/cross{down}\r\r")
    == ["Cross", "_", "The Jester"]
}

// The shelf of each book that's listed.
fn shelves_listed(shelves: Str) -> Text {
  rows_after(library_in(patterson_holdings, shelves), "")[4..14]
    .map(row => row.cut(' ').0)
    .join(" ")
}

test "the first shelf of a call number has the books ahead of its start" {
  expect shelves_listed(patterson_shelves.replace("F1,FIC N,FIC PAT,,", ""))
    == "(none) F2 F2 F2 F2 F2 F3 F3 F3 K"
}

test "a shelf with no first title starts where its author does" {
  shelves = patterson_shelves.replace(`"Patterson, James",Cross`, "Patterson,")
  expect shelves_listed(shelves) == "F1 F1 F2 F2 F2 F2 F3 F3 F3 K"
  expect rows_after(library_in(patterson_holdings, shelves), right)[1]
    == "Shelf F2: FIC PAT (Patterson) to FIC PAT"
}

test "a shelf's line may have only a title" {
  library = library_in(
    "call number,title,author,status\n5,Zoo,,in",
    "shelf,first,last,first title\nA,5,6,Yak",
  )
  expect rows_after(library, "")[1] == "Shelf A: 5 (Yak) to 6"
}
