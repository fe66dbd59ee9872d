import ./filing { Rank }
import ./helpers { call, library_in, library_of, shelves_of }
import ./screens { list_to_check }

fn collection_of(label: Str, author: Str = "") -> Collection {
  shelves = shelves_of(["000-999", "FIC A-FIC Z", "J 000-J 999", "J E A-J E Z", "J FIC A-J FIC Z"])
  of(Position { call: call(label), rank: Rank.of(author, "Title") }, shelves)
}

fn share_one(a: Str, b: Str) -> Bool { collection_of(a) == collection_of(b) }

// Each row is a collection of its own.
const labels: [[Str; 3]; 8] = [
  ["429 FOX", "92 LINCOLN", "641,5"],
  ["DAH", "LE GUIN", "ODA v.100"],
  ["FIC DAH", "fic Le Guin", "FIC ODA 100"],
  ["J 429 FOX", "j641.5", "J 92 LINCOLN"],
  ["J DAH", "J SEUSS", "J ODA v.2"],
  ["J E SEUSS", "J E A", "J/E CARLE"],
  ["J FIC DAH", "J FIC LE GUIN", "J FIC ODA no.100"],
  ["YA 429 FOX", "YA 031", "YA 641.5 KAT 2019"],
]

test "a collection goes by the prefixes, and by whether there's a Dewey number" {
  for i, row in labels {
    for j, other_row in labels {
      for a in row {
        for b in other_row { expect share_one(a, b) == (i == j) }
      }
    }
  }
}

fn author_in(label: Str, author: Str) -> Size? {
  find_author(Position { call: call(label), rank: Rank.of(author, "Title") })
}

test "a word names the author if it's the whole surname, or its first three or more letters" {
  expect author_in(each("FIC DAH", "FIC DAHL R"), each("Roald Dahl", "Dahl, Roald", "Dahl")) == 1
  expect author_in(each("FIC DA", "FIC DAHLS", "FIC AHL", "FIC ROALD"), "Roald Dahl") is none
  expect author_in("X", "Malcolm X") == 0
  expect author_in(each("FIC DAH", "TITLE", "641"), "") is none
}

test "the surname is the first word that the author is filed under" {
  expect author_in("LE GUIN", "Le Guin, Ursula K.") == 0
  expect author_in("LE GUIN", "Ursula K. Le Guin") == 1
  expect author_in("SAINT-EXUPERY", "Antoine de Saint-Exupéry") == 0
}

test "naming the author ignores case, accents and apostrophes, and counts letters and not bytes" {
  expect author_in(each("o'br", "OBR", "Ó’Brien"), each("Edna O’Brien", "edna óbrien")) == 0
  expect author_in("O'B", "Edna O'Brien") is none
  expect author_in("STRAUSS", "Botho Strauß") == 0
  expect author_in("ΣΕΦΕΡΗΣ", "Γιώργος Σεφέρης") == 0
  expect author_in("ЧЕХ", "Антон Чехов") == 0
  expect author_in("ЧЕ", "Антон Чехов") is none
}

test "a label and its author may each have any kind of apostrophe, or none" {
  apostrophes = ["", "'", "’", "‘", "′"]
  expect author_in("FIC O{each(apostrophes)}BRIEN", "Edna O{each(apostrophes)}Brien") == 1
}

fn prefixes_of(label: Str, author: Str) -> Text {
  collection_of(label, author).prefixes.map(part => part.letters).join(" ")
}

test prefixes_of {
  "FIC FIC c.2", "Marsilio Ficino"   => "FIC"
  "J FIC c.2", "Marsilio Ficino"     => "J"
  "FIC J R", "Marsilio Ficino"       => ""
  "J FIC c.2", ""                    => "J FIC"
  "FIC LE GUIN", "Ursula K. Le Guin" => "FIC"
  "NEW FIC DAH", "Roald Dahl"        => ""
  "ODA no.100", "Eiichiro Oda"       => ""
}

test "one word is a prefix alone if a range starts with it, and it doesn't name the author" {
  expect collection_of("FIC", each("Roald Dahl", "")) == collection_of("FIC DAH", "Roald Dahl")
  expect collection_of("J") != collection_of("J 641.5")
  expect prefixes_of("FIC", "Marsilio Ficino") == ""
  expect prefixes_of(each("E", "DVD", "FI", "641"), "") == ""
}

test "the words before a Dewey number are prefixes, even if one names the author" {
  expect prefixes_of(each("REF 031", "REF 031.5", "REF 031 REF"), "Ann Refson") == "REF"
  expect prefixes_of(each("J REF 031.5", "J REF 031 WOR"), "Ann Refson") == "J REF"
}

// These novels have no prefix.
const surname_holdings = """
  call number,title,author,status
  ADAMS D,Mostly Harmless,Douglas Adams,in
  ADDISON K,The Goblin Emperor,Katherine Addison,in
  AGEE J,Morning Watch,James Agee,in
  CHRISTIE A,Curtain,Agatha Christie,in
  DAHL R,Matilda,Roald Dahl,in
  """

test "a surname at the end of a range keeps its swapped letters" {
  shelves = "shelf,first,last\nF1,ADAMS D,ADDISON K\nF2,AGEE J,CHRISTIE A\nF3,DAHL R,Z"
  library = library_in(surname_holdings, shelves)
  expect list_to_check(library, "matilda") == [
    "F1 Swapped letters read as ADHL R, after ADDISON K",
    "F2 Swapped letters read as ADHL R, before AGEE J",
  ]
  expect list_to_check(library, "curtain")
    == ["F3 Swapped letters read as CRHISTIE A, before DAHL R"]
}

test "a surname at the start of a range isn't an overlooked prefix" {
  library = library_in(surname_holdings, "shelf,first,last\nF1,A,B\nF2,CHRISTIE A,D\nF3,E,Z")
  expect list_to_check(library, "curtain") == ["F3 Swapped letters read as HCRISTIE A"]
}

test "a novel that loses its prefix is put beside a surname that starts a range" {
  holdings = """
    call number,title,author,status
    HOR ODA R,Monsters,Eiichiro Oda,in
    LE R,The Boat,Nam Le,in
    """
  library = library_in(holdings, "shelf,first,last\nH,HOR A,HOR Z\nF,LE R,LE R")
  expect list_to_check(library, "monsters") == ["F Overlooked prefix read as ODA R, after LE R"]
}

const series_holdings = """
  call number,title,author,status
  FIC DOY,The Commitments,Roddy Doyle,in
  FIC NOV,Uprooted,Naomi Novik,in
  FIC ODA v.1,One Piece 1,Eiichiro Oda,in
  FIC ODA v.60,One Piece 60,Eiichiro Oda,in
  FIC ORW,Animal Farm,George Orwell,in
  """

const series_shelves = """
  shelf,first,last
  F1,FIC DOY,FIC NOV
  F2,FIC ODA v.1,FIC ODA v.60
  F3,FIC ORW,FIC Z
  """

test "an author who fills a shelf is in the same collection as the other novels" {
  library = library_in(series_holdings, series_shelves)
  expect list_to_check(library, "piece 60")
    == ["F1 Swapped letters read as FIC OAD V 60, after FIC NOV"]
  expect list_to_check(library, "commitments") == [
    "F2 Swapped letters read as FIC ODY, after FIC ODA v.60",
    "F3 Swapped letters read as FIC ODY, before FIC ORW",
  ]
}

test "swapped letters don't turn an author into a prefix" {
  library = library_in(
    "{series_holdings}\nFIC DOA v.99,Saga,Ann Doane,in",
    series_shelves.replace("FIC DOY", "FIC D"),
  )
  expect list_to_check(library, "saga") == [
    "F2 Swapped letters read as FIC ODA V 99, after FIC ODA v.60",
    "F3 Swapped letters read as FIC ODA V 99, before FIC ORW",
  ]
}

test "an author who's spelled like a collection is still the author" {
  holdings = """
    call number,title,author,status
    FIC HOR c.2,About a Boy,Nick Hornby,in
    FIC HOR 2005,A Long Way Down,Nick Hornby,in
    HOR HOR,Scared,Anthony Horowitz,in
    """
  shelves = """
    shelf,first,last
    F1,FIC A,FIC G
    F2,FIC H,FIC N
    F3,FIC O,FIC Z
    H1,HOR A,HOR M
    H2,HOR N,HOR Z
    """
  library = library_in(holdings, shelves)
  expect list_to_check(library, "about")
    == ["H1 Overlooked prefix read as HOR C 2", "F3 Swapped letters read as FIC OHR C 2"]
  expect list_to_check(library, "long") == ["F3 Swapped letters read as FIC OHR 2005"]
  expect list_to_check(library, "scared") == ["H2 Swapped letters read as HOR OHR"]
}

const picture_holdings = """
  call number,title,author,status
  E,The Gruffalo,Julia Donaldson,in
  FIC ADA,Watership Down,Richard Adams,in
  FIC DAH,Matilda,Roald Dahl,in
  """

const picture_shelves = "shelf,first,last\nPictures,E,E\nF1,FIC A,FIC C\nF2,FIC D,FIC Z"

test "a novel that loses its prefix isn't put beside a label that's only a prefix" {
  holdings = picture_holdings.replace("Julia Donaldson", each("Julia Donaldson", "P. D. Eastman"))
  expect list_to_check(library_in(holdings, picture_shelves), "matilda")
    == ["F1 Swapped letters read as FIC ADH"]
}

test "a label that's only a prefix doesn't have its letters swapped" {
  library = library_in(
    "{picture_holdings}\nDVD,Jaws,Steven Spielberg,in",
    "{picture_shelves}\nFilms,DVD,DVD",
  )
  expect list_to_check(library, "jaws") == []
  expect list_to_check(library, "matilda") == ["F1 Swapped letters read as FIC ADH"]
}

test "two labels that are only prefixes don't lead to each other" {
  library = library_of(["FIC", "HOR"], ["FIC-FIC", "HOR-HOR"])
  expect list_to_check(library, each("fic", "hor")) == []
}

test "a label that's only a prefix still leads to its other shelves" {
  library = library_in(
    "{picture_holdings}\nE,Wild Things,Maurice Sendak,in",
    "shelf,first,last,first author\nP1,E,E,\nP2,E,E,Maurice Sendak",
  )
  expect list_to_check(library, "gruffalo") == ["P2 Read only the label anywhere among E"]
}

test "a prefix that no range has can't be overlooked, and has its letters swapped" {
  holdings = "call number,title,author,status\nNEW FIC DAH,Matilda,Roald Dahl,in"
  shelves = "shelf,first,last\nP,EA,EZ\nF,FIC A,FIC Z"
  expect list_to_check(library_in(holdings, shelves), "matilda")
    == ["P Swapped letters read as ENW FIC DAH"]
  expect list_to_check(library_in(holdings, "{shelves}\nN,NEW FIC A,NEW FIC Z"), "matilda")
    == ["F Overlooked prefix read as FIC DAH"]
}

test "the 100 in a bare ODA 100 is a Dewey number, unless it's written as a volume" {
  (label, row) = each(
    ("ODA 100", "N Overlooked prefix read as 100"),
    ("ODA v.100", "F1 Swapped letters read as DOA V 100"),
  )
  library = library_in(
    "call number,title,author,status\n{label},One Piece,Eiichiro Oda,in",
    "shelf,first,last\nN,000,199\nF1,A,M\nF2,N,Z",
  )
  expect list_to_check(library, "piece") == [row]
}

test "two letters of a surname are taken for a prefix if a range starts with them" {
  (label, row) =
    each(("DA R", "F3 Overlooked prefix read as R"), ("DAH R", "F1 Swapped letters read as ADH R"))
  library = library_in(
    "call number,title,author,status\n{label},Matilda,Roald Dahl,in",
    "shelf,first,last\nF1,A,C\nF2,DA R,M\nF3,N,Z",
  )
  expect list_to_check(library, "matilda") == [row]
}
