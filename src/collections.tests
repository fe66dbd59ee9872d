import ./helpers { call, shelves_of }

fn share_one(a: Str, b: Str) -> Bool {
  shelves = shelves_of(["000-999", "FIC A-FIC Z", "J 000-J 999", "J E A-J E Z", "J FIC A-J FIC Z"])
  are_same(call(a), call(b), shelves)
}

// Each row is a collection of its own.
const labels: [[Str; 3]; 8] = [
  ["429 FOX", "92 LINCOLN", "641,5"],
  ["DAH", "LE GUIN", "ODA v.100"],
  ["FIC DAH", "fic Le Guin", "FIC ODA 100"],
  ["J 429 FOX", "j641.5", "J 92 LINCOLN"],
  ["J DAH", "J SEUSS", "J ODA v.2"],
  ["J E SEUSS", "J E A", "J/E CARLE"],
  ["J FIC DAH", "J FIC LE GUIN", "J FIC ODA no.100"],
  ["YA 429 FOX", "YA 031", "YA 641.5 KAT 2019"],
]

test "a collection goes by the prefixes, and by whether there's a Dewey number" {
  for i, row in labels {
    for j, other_row in labels {
      for a in row {
        for b in other_row { expect share_one(a, b) == (i == j) }
      }
    }
  }
}
