// Which collection a call number is in.
import ./call_number { CallNumber }
import ./shelves { Shelves }

// They have the same prefixes, and either both have a Dewey number or neither has.
pub fn are_same(a: CallNumber, b: CallNumber, shelves: Shelves) -> Bool {
  (a_size, b_size) = (prefix_size(a, shelves), prefix_size(b, shelves))
  a.parts[..a_size] == b.parts[..b_size]
    and a.parts[a_size].is_number() == b.parts[b_size].is_number()
}

// How many words name the collection. That's all those before a Dewey number. Without one, only the
// shelves can tell the collection in "J FIC DAHL" from the author in "FIC LE GUIN".
pub fn prefix_size(call: call_number.CallNumber, shelves: shelves.Shelves) -> Size {
  claim result < call.parts.size
  claim every part in call.parts[..result] { not part.is_number() }

  last = call.parts.size - 1
  if call.parts.find_where(part => part.is_number()) is some(at) and is_dewey(call.words(), at) {
    // Only the shelves can tell the volume in "FIC ODA 100" from the class in "J REF 100".
    may_be_volume = at == last and at >= 2 and call.parts[at].fraction.is_empty()
    if not (may_be_volume and shelves.has_prefix(call.parts[0].letters)) { return at }
  }

  for at, part in call.parts[..last] {
    is_prefix = shelves.has_prefix(part.letters) or shelves.has_collection(call.parts[..at + 1])
    if part.is_number() or not is_prefix { return at }
  }

  last
}

// A number is a volume or a year unless it comes first, or has three digits and doesn't follow V.
fn is_dewey(words: [Text], at: Size) -> Bool {
  at == 0 or (words[at].cut('.').0.size == 3 and words[at - 1] is not "V" | "VOL")
}
