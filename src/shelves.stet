// The shelves, and which one a call number belongs on.
import ./call_number { CallNumber, Part }

// `line` is where the shelf is in its file.
pub data Shelf { name: Text, first: CallNumber, last: CallNumber, line: Size }

// A range takes in all that begins with its last call number, so 500 to 599 has 599.75.
pub fn Shelf.covers(self, call: CallNumber) -> Bool {
  not call.is_before(@first) and (not @last.is_before(call) or call.begins_with(@last))
}

pub type Conflict = backward(Shelf) | overlap(Shelf, Shelf) | same_name(Shelf, Shelf)

pub type Shelves { pub readonly all: List<Shelf> }
  // They're in call number order.
  claim every i in 0..@all.size {
    every j in i + 1..@all.size { not @all[j].first.is_before(@all[i].first) }
  }

  // A name tells the librarian which shelf is meant.
  claim every i in 0..@all.size {
    every j in i + 1..@all.size { @all[i].name != @all[j].name }
  }

  // None is backward, and none starts before the one ahead of it ends.
  claim every shelf in @all { shelf.covers(shelf.first) }
  claim every i in 1..@all.size {
    @all[i - 1].first.is_before(@all[i].first) and not @all[i].first.is_before(@all[i - 1].last)
  }

pub fn Shelves.new(take all: List<Shelf>) -> Shelves {
  // No shelf is lost or repeated.
  claim if succeeds { is_permutation(result.all, old all) }

  var named = Map<Text, Shelf>()
  for at, shelf in all {
    invariant every i in 0..at { named.has(all[i].name) }
    invariant every i in 0..at {
      every j in i + 1..at { all[i].name != all[j].name }
    }

    if not shelf.covers(shelf.first) { fail Conflict.backward(shelf) }
    if named.get(shelf.name) is some(earlier) { fail Conflict.same_name(earlier, shelf) }
    named[shelf.name] = shelf
  }

  prove is_strict_weak_order(all, (a, b) => a.first.is_before(b.first))
  all.sort_with((a, b) => a.first.is_before(b.first))
  prove every i in 0..all.size {
    every j in i + 1..all.size { all[i].name != all[j].name }
  }

  for at in 1..all.size {
    if overlaps(all[at - 1], all[at]) { fail Conflict.overlap(all[at - 1], all[at]) }
  }

  Shelves { all }
}

// A shelf may start at the call number where the one before it ends, as signs often say.
fn overlaps(shelf: Shelf, next: Shelf) -> Bool {
  next.first.is_before(shelf.last) or next.first.parts == shelf.first.parts
}

// Returns the position of the last shelf that starts at or before `call`, if that one covers it.
pub fn Shelves.find(self, call: CallNumber) -> Size? {
  // Nobody is told that a call number has no shelf while a range covers it.
  claim (result is none) == @all.all(shelf => not shelf.covers(call))

  claim if result is some(at) { at < @all.size and @all[at].covers(call) }
  claim if result is some(at) {
    every later in @all[at + 1..] { call.is_before(later.first) }
  }

  claim every at in 0..@all.size {
    if @all[at].covers(call) and (at + 1 == @all.size or call.is_before(@all[at + 1].first)) {
      result == at
    }
  }

  prove every i in 0..@all.size {
    every j in i + 1..@all.size {
      if call.is_before(@all[i].first) { call.is_before(@all[j].first) }
    }
  }

  started = @all.partition_point(shelf => not call.is_before(shelf.first))
  if started > 0 and @all[started - 1].covers(call) { started - 1 } else { none }
}

// A shelf has no holes: whatever stands between two of its books belongs on it too.
pub proof fn shelf_has_no_holes(
  shelves: Shelves,
  a: CallNumber,
  b: CallNumber,
  c: CallNumber,
  at: Size,
) {
  require not b.is_before(a), not c.is_before(b), shelves.find(a) == at, shelves.find(c) == at
  claim shelves.find(b) == at

  last = shelves.all[at].last
  if last.is_before(b) { call_number.beginnings_stand_together(last, b, c) }
}

// Whether some shelf's range starts or ends in a collection with this prefix, such as J or FIC.
pub fn Shelves.has_prefix(self, word: Str) -> Bool {
  @all.any(shelf => shelf.first.parts[0].letters == word or shelf.last.parts[0].letters == word)
}

// Whether both ends of some shelf's range go on from these words, as J E A and J E Z do from J E.
pub fn Shelves.has_collection(self, words: [Part]) -> Bool {
  @all.any(shelf => goes_on_from(shelf.first, words) and goes_on_from(shelf.last, words))
}

fn goes_on_from(call: CallNumber, words: [Part]) -> Bool {
  call.parts.size > words.size and call.parts.starts_with(words)
}
