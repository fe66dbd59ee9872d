// Which collection a book is in, by its own label or a misread one.
import unicode
import ./call_number { CallNumber, Part }
import ./filing { Position }
import ./shelves { Shelves }

// The fewest letters that can stand for a longer surname.
const shortest_abbreviation = 3

// `has_number` is whether a number comes straight after the prefixes, as in J 641.5.
pub data Collection { prefixes: List<Part>, has_number: Bool }

pub fn of(position: Position, shelves: Shelves) -> Collection {
  spec call = position.call
  claim result.prefixes.is_prefix_of(call.parts)
  claim result.has_number
    == (call.parts.get(result.prefixes.size) is some(next) and next.is_number())

  // Whatever the ranges, the word that names the author isn't a prefix, and nor is any after it.
  claim if find_author(position) is some(at) and not has_dewey_number(call) {
    result.prefixes.size <= at
  }

  claim (result.prefixes.size == call.parts.size) == is_prefix_alone(position, shelves)

  (parts, size) = (position.call.parts, prefix_size(position, shelves))
  Collection { prefixes: parts[..size], has_number: size < parts.size and parts[size].is_number() }
}

// Its first number is written like a Dewey number, and can't be a volume that ends a novel's label.
pub spec fn has_dewey_number(call: CallNumber) -> Bool {
  at = call.parts.find_where(part => part.is_number()) else return false
  is_dewey(call.words(), at)
    and (at < 2 or at + 1 < call.parts.size or not call.parts[at].fraction.is_empty())
}

// The label is one word, which doesn't name the author, and an end of some range starts with it.
pub spec fn is_prefix_alone(position: Position, shelves: Shelves) -> Bool {
  [word] = position.call.parts else return false
  not word.is_number() and find_author(position) is none and any shelf in shelves.all {
    shelf.first.parts[0].letters == word.letters or shelf.last.parts[0].letters == word.letters
  }
}

// How many words name the collection. That's all those before a Dewey number. Without one, they
// stop short of the word that names the author. Ahead of that, only the shelves can tell the
// collection in "J FIC DAHL" from the start of the name in "FIC LE GUIN".
fn prefix_size(position: Position, shelves: Shelves) -> Size {
  claim result < position.call.parts.size or result == 1  // One word may be a prefix alone.
  claim every part in position.call.parts[..result] { not part.is_number() }

  call = position.call
  last = call.parts.size - 1
  author_at = find_author(position)
  if call.parts.find_where(part => part.is_number()) is some(at) and is_dewey(call.words(), at) {
    // The label alone can't tell the volume in "FIC ODA 100" from the class in "J REF 100".
    may_be_volume = at == last and at >= 2 and call.parts[at].fraction.is_empty()
    may_have_author = author_at is not none or shelves.has_prefix(call.parts[0].letters)
    if not (may_be_volume and may_have_author) { return at }
  }

  if last == 0 and author_at is none and shelves.has_prefix(call.parts[0].letters) { return 1 }

  for at, part in call.parts[..last] {
    is_prefix = shelves.has_prefix(part.letters) or shelves.has_collection(call.parts[..at + 1])
    if at == author_at or part.is_number() or not is_prefix { return at }
  }

  last
}

// The last word of the label that's the author's whole surname, or enough of its start.
pub fn find_author(position: Position) -> Size? {
  surname = unicode.upper(position.rank.surname())
  position.call.words().find_last_where(word => {
    word == surname or (word.char_count() >= shortest_abbreviation and surname.starts_with(word))
  })
}

// A number is a volume or a year unless it comes first, or has three digits and doesn't follow V.
fn is_dewey(words: [Text], at: Size) -> Bool {
  at == 0 or (words[at].cut('.').0.size == 3 and words[at - 1] is not "V" | "VOL")
}
