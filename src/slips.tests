import ./helpers { book_titled, library_of }

const ranges: [Str; 4] = ["000-999", "FIC A-FIC Z", "J 000-J FIC Z", "REF 000-REF 999"]

// The label that each slip of one kind names, for the first of these books.
fn named(kind: Kind, labels: [Str]) -> List<Text> {
  library = library_of(labels, ranges)
  id = book_titled(library, labels[0])
  for_book(library, id)
    .filter(slip => slip.kind == kind)
    .map(slip => slip.named_call(library, id).label)
}

test "a prefix is overlooked one word at a time" {
  expect named(:overlooked_prefix, ["J 641.5 KAT"]) == ["641.5 KAT"]
  expect named(:overlooked_prefix, ["J 92 LINCOLN"]) == ["92 LINCOLN"]
  expect named(:overlooked_prefix, ["NEW J 031"]) == ["J 031", "NEW 031"]
  expect named(:overlooked_prefix, ["J FIC DAHL"]) == ["FIC DAHL", "J DAHL"]
  expect named(:overlooked_prefix, ["FIC LE GUIN"]) == ["LE GUIN"]
  expect named(:overlooked_prefix, ["FIC ODA v.100"]) == ["ODA V 100"]
  expect named(:overlooked_prefix, [each("641.5 J", "J")]).is_empty()
}

test "digits that are side by side are swapped, even across the point" {
  expect named(:swapped_digits, ["641.55 ROS 2019"])
    == ["645.15 ROS 2019", "614.55 ROS 2019", "461.55 ROS 2019"]
  expect named(:swapped_digits, [each("555.5", "FIC ROW 2019", "FIC ODA v.123")]).is_empty()
}

test "a missed decimal point sends a long number late, and a short one early" {
  expect named(:missed_point_late, ["641.5945", "641.6", "641.86", "641.87125", "642.1"])
    == ["641.86"]
  expect named(:missed_point_early, ["641.6", "640.99", "641.3", "641.33", "641.59"]) == ["641.33"]
  expect named(:missed_point_late, ["641.05", "641.3", "641.6"]) == ["641.3"]
}

test "to someone who misses the decimal point, a zero at the end counts" {
  expect named(:missed_point_late, ["209.8665", "209.9", "209.9960"]) == ["209.9"]
}

test "a missed decimal point goes by the books that are in, in the same collection" {
  expect named(:missed_point_late, ["641.5945", "641.6", "641.86*", "J 641.9"]) == ["641.6"]
  expect named(:missed_point_late, ["J 641.5945", "J 641.6", "REF 641.9"]) == ["J 641.6"]
}

test "a missed decimal point is no slip where it gives the right order" {
  kind = each(Kind.missed_point_late, Kind.missed_point_early)
  expect named(kind, ["641.55", "641", "641.3", "641.55 A", "641.66"]).is_empty()
}

test "decimals are ignored together, or skipped one at a time" {
  expect named(:ignored_decimals, ["J 641.594 A"]) == ["J 641 A"]
  expect named(:skipped_digit, ["641.594 A"]) == ["641.59 A", "641.54 A", "641.94 A"]
  expect named(each(Kind.ignored_decimals, Kind.skipped_digit), ["641 A"]).is_empty()
}

test "a digit is taken for one that looks like it" {
  expect named(:look_alike_digit, ["641.3"]) == ["641.8", "647.3", "541.3", "841.3"]
}

test "letters are swapped in the author's name, and not in the prefix" {
  expect named(:swapped_letters, ["J FIC DAHL"]) == ["J FIC DHAL", "J FIC ADHL"]
  expect named(:swapped_letters, ["REF 031 LEE"]) == ["REF 031 ELE"]
  expect named(:swapped_letters, ["813 S54"]).is_empty()
}

test "a series keeps its author when it reaches number 100" {
  expect named(:swapped_letters, ["FIC ODA no.100"]) == ["FIC OAD NO 100", "FIC DOA NO 100"]
  expect named(:overlooked_prefix, ["FIC ODA 100"]) == ["ODA 100"]
}

test "number 100 with a copy after it is taken for Dewey, unless it's written as a volume" {
  expect named(:swapped_letters, ["FIC ODA no.100 c.2"]).is_empty()
  expect named(:swapped_digits, ["FIC ODA no.100 c.2"]) == ["FIC ODA NO 010 C 2"]
  expect named(:swapped_letters, ["FIC ODA v.100 c.2"])
    == ["FIC OAD V 100 C 2", "FIC DOA V 100 C 2"]
}

test "a number after a second prefix has slips only if there's a space before it" {
  expect named(:ignored_decimals, ["REF q641.5"]).is_empty()
  expect named(:ignored_decimals, ["REF q 641.5"]) == ["REF Q 641"]
}

type Installment = Int where 1 <= it <= 1200

test "a novel's number in its series doesn't change its slips" (number: Installment) {
  novel = each("FIC ODA", "J FIC DAHL", "FIC LE GUIN")
  word = each("", "V ", "NO ", "BK ", "PART ")
  for kind in Kind.all {
    expect named(kind, ["{novel} {word}{number}"])
      == named(kind, [novel]).map(label => "{label} {word}{number}")
  }
}

test "a Dewey number with no author keeps its prefixes" {
  expect named(:overlooked_prefix, ["J REF 031"]) == ["REF 031", "J 031"]
  expect named(:overlooked_prefix, ["J Q 031.5"]) == ["Q 031.5", "J 031.5"]
}

test "a collection within another is a prefix, though no shelf starts with its name" {
  library = library_of(["J E SEUSS"], ["J E A-J E K", "J E L-J E Z"])
  expect for_book(library, 0).map(slip => "{slip.kind} {slip.named_call(library, 0).label}") == [
    "overlooked_prefix E SEUSS",
    "overlooked_prefix J SEUSS",
    "swapped_letters J E SUESS",
    "swapped_letters J E ESUSS",
  ]
}

test "an author's name isn't a prefix just because a shelf starts within it" {
  library = library_of(["FIC LE GUIN"], ["FIC A-FIC LE CARRE", "FIC LE GUIN-FIC Z"])
  expect for_book(library, 0).map(slip => slip.named_call(library, 0).label)
    == ["LE GUIN", "FIC EL GUIN"]
}

test "any call number has its slips, likeliest first" (label: Text) {
  if CallNumber.read(label) is none { return }
  slips = for_book(library_of([label], ranges), 0)
  expect slips.map(slip => Int(slip.kind)).is_sorted()
}
