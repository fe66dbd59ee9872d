import ./filing { Rank }
import ./helpers { call, shelves_of }

fn collection_of(label: Str, author: Str = "") -> Collection {
  shelves = shelves_of(["000-999", "FIC A-FIC Z", "J 000-J 999", "J E A-J E Z", "J FIC A-J FIC Z"])
  of(Position { call: call(label), rank: Rank.of(author, "Title") }, shelves)
}

fn share_one(a: Str, b: Str) -> Bool { collection_of(a) == collection_of(b) }

// Each row is a collection of its own.
const labels: [[Str; 3]; 8] = [
  ["429 FOX", "92 LINCOLN", "641,5"],
  ["DAH", "LE GUIN", "ODA v.100"],
  ["FIC DAH", "fic Le Guin", "FIC ODA 100"],
  ["J 429 FOX", "j641.5", "J 92 LINCOLN"],
  ["J DAH", "J SEUSS", "J ODA v.2"],
  ["J E SEUSS", "J E A", "J/E CARLE"],
  ["J FIC DAH", "J FIC LE GUIN", "J FIC ODA no.100"],
  ["YA 429 FOX", "YA 031", "YA 641.5 KAT 2019"],
]

test "a collection goes by the prefixes, and by whether there's a Dewey number" {
  for i, row in labels {
    for j, other_row in labels {
      for a in row {
        for b in other_row { expect share_one(a, b) == (i == j) }
      }
    }
  }
}

fn author_in(label: Str, author: Str) -> Size? {
  find_author(Position { call: call(label), rank: Rank.of(author, "Title") })
}

test "a word names the author if it's the whole surname, or its first three or more letters" {
  expect author_in(each("FIC DAH", "FIC DAHL R"), each("Roald Dahl", "Dahl, Roald", "Dahl")) == 1
  expect author_in(each("FIC DA", "FIC DAHLS", "FIC AHL", "FIC ROALD"), "Roald Dahl") is none
  expect author_in("X", "Malcolm X") == 0
  expect author_in(each("FIC DAH", "TITLE", "641"), "") is none
}

test "the surname is the first word that the author is filed under" {
  expect author_in("LE GUIN", "Le Guin, Ursula K.") == 0
  expect author_in("LE GUIN", "Ursula K. Le Guin") == 1
  expect author_in("SAINT-EXUPERY", "Antoine de Saint-Exupéry") == 0
}

test "naming the author ignores case, accents and apostrophes, and counts letters and not bytes" {
  expect author_in(each("o'br", "OBR", "Ó’Brien"), each("Edna O’Brien", "edna óbrien")) == 0
  expect author_in("O'B", "Edna O'Brien") is none
  expect author_in("STRAUSS", "Botho Strauß") == 0
  expect author_in("ΣΕΦΕΡΗΣ", "Γιώργος Σεφέρης") == 0
  expect author_in("ЧЕХ", "Антон Чехов") == 0
  expect author_in("ЧЕ", "Антон Чехов") is none
}

fn prefixes_of(label: Str, author: Str) -> Text {
  collection_of(label, author).prefixes.map(part => part.letters).join(" ")
}

test prefixes_of {
  "FIC FIC c.2", "Marsilio Ficino"   => "FIC"
  "J FIC c.2", "Marsilio Ficino"     => "J"
  "FIC J R", "Marsilio Ficino"       => ""
  "J FIC c.2", ""                    => "J FIC"
  "FIC LE GUIN", "Ursula K. Le Guin" => "FIC"
  "NEW FIC DAH", "Roald Dahl"        => ""
  "ODA no.100", "Eiichiro Oda"       => ""
}

test "one word is a prefix alone if a range starts with it, and it doesn't name the author" {
  expect collection_of("FIC", each("Roald Dahl", "")) == collection_of("FIC DAH", "Roald Dahl")
  expect collection_of("J") != collection_of("J 641.5")
  expect prefixes_of("FIC", "Marsilio Ficino") == ""
  expect prefixes_of(each("E", "DVD", "FI", "641"), "") == ""
}

test "the words before a Dewey number are prefixes, even if one names the author" {
  expect prefixes_of(each("REF 031", "REF 031.5", "REF 031 REF"), "Ann Refson") == "REF"
  expect prefixes_of(each("J REF 031.5", "J REF 031 WOR"), "Ann Refson") == "J REF"
}
