// Which words of a label are prefixes, and so which collection a book is in. The label may be its
// own or a misread one.
import unicode
import ./call_number { CallNumber, Part }
import ./filing { Position }
import ./shelves { Shelves }

// The fewest letters that can stand for a longer surname.
const shortest_abbreviation = 3

// What follows a label's prefixes. It's nothing, a number as in J 641.5, or a word as in FIC DAH.
// The index of that number or word is also how many prefixes there are.
pub type Shape = prefix_alone | number_at(Size) | word_at(Size)

// `has_number` is whether a number comes straight after the prefixes, as in J 641.5.
pub data Collection { prefixes: List<Part>, has_number: Bool }

pub fn of(position: Position, shelves: Shelves) -> Collection {
  spec call = position.call
  claim result.prefixes.is_prefix_of(call.parts)
  claim result.has_number
    == (call.parts.get(result.prefixes.size) is some(next) and next.is_number())

  // Whatever the ranges, the word that names the author isn't a prefix, and nor is any after it.
  claim if find_author(position) is some(at) and not has_dewey_number(call) {
    result.prefixes.size <= at
  }

  claim (result.prefixes.size == call.parts.size) == is_prefix_alone(position, shelves)

  parts = position.call.parts
  match shape_of(position, shelves) {
    :prefix_alone => Collection { prefixes: parts, has_number: false }
    :number_at(at) => Collection { prefixes: parts[..at], has_number: true }
    :word_at(at) => Collection { prefixes: parts[..at], has_number: false }
  }
}

// Its first number is written like a Dewey number, and can't be a volume that ends a novel's label.
pub spec fn has_dewey_number(call: CallNumber) -> Bool {
  at = call.parts.find_where(part => part.is_number()) else return false
  words = call.words()
  (at == 0 or (words[at].cut('.').0.size == 3 and words[at - 1] is not "V" | "VOL"))
    and (at < 2 or at + 1 < call.parts.size or not call.parts[at].fraction.is_empty())
}

// The label is one word, which doesn't name the author, and an end of some range starts with it.
pub spec fn is_prefix_alone(position: Position, shelves: Shelves) -> Bool {
  [word] = position.call.parts else return false
  not word.is_number() and find_author(position) is none and any shelf in shelves.all {
    shelf.first.parts[0].letters == word.letters or shelf.last.parts[0].letters == word.letters
  }
}

// Follows "Which words are prefixes" in README.md.
pub fn shape_of(position: Position, shelves: Shelves) -> Shape {
  claim match result {
    :prefix_alone => position.call.parts.size == 1 and not position.call.parts[0].is_number()
    :number_at(at) | :word_at(at) => at < position.call.parts.size
      and every part in position.call.parts[..at] { not part.is_number() }
  }

  parts = position.call.parts
  author_at = find_author(position)
  if find_dewey_number(position.call, author_at, shelves) is some(at) { return :number_at(at) }
  if parts.size == 1 and author_at is none and shelves.has_prefix(parts[0].letters) {
    return :prefix_alone
  }

  at = count_prefixes(parts, author_at, shelves)
  if parts[at].is_number() { :number_at(at) } else { :word_at(at) }
}

// Only a label's first number can be a Dewey number. Any other is a volume or a year.
fn find_dewey_number(call: CallNumber, author_at: Size?, shelves: Shelves) -> Size? {
  at = try call.parts.find_where(part => part.is_number())
  if at == 0 { return at }

  words = call.words()
  has_three_digits = words[at].cut('.').0.size == 3
  if not has_three_digits or words[at - 1] is "V" | "VOL" { return none }

  // The label alone can't tell the volume in "FIC ODA 100" from the class in "J REF 100".
  ends_several_words = at >= 2 and at == call.parts.size - 1 and call.parts[at].fraction.is_empty()
  is_volume =
    ends_several_words and (author_at is not none or shelves.has_prefix(call.parts[0].letters))
  if is_volume { none } else { at }
}

// With no Dewey number, the prefixes stop short of the word that names the author, or else of the
// last word. Ahead of that, only the shelves can tell the collection in "J FIC DAHL" from the start
// of the name in "FIC LE GUIN".
fn count_prefixes(parts: [Part], author_at: Size?, shelves: Shelves) -> Size {
  last = parts.size - 1
  for at, part in parts[..last] {
    if at == author_at or part.is_number() { return at }
    if not (shelves.has_prefix(part.letters) or shelves.has_collection(parts[..at + 1])) {
      return at
    }
  }

  last
}

// The last word of the label that's the author's whole surname, or enough of its start.
pub fn find_author(position: Position) -> Size? {
  surname = unicode.upper(position.rank.surname())
  position.call.words().find_last_where(word => {
    word == surname or (word.char_count() >= shortest_abbreviation and surname.starts_with(word))
  })
}
