// The shelves, and which one a book belongs on.
import ./call_number { CallNumber, Part }
import ./filing { Position, Rank }

// Where a shelf starts within its first call number. Two blanks are the start of that call number.
pub type Start { pub readonly author: Text, pub readonly title: Text, pub readonly rank: Rank }

pub fn Start.new(take author: Text, take title: Text) -> Start {
  Start { rank: Rank.of(author, title), author, title }
}

// Whichever of the author and the title aren't blank, as they were written.
pub fn Start.given(self) -> List<Text> { [@author, @title].filter(text => not text.is_empty()) }

// `line` is where the shelf is in its file.
pub data Shelf { name: Text, first: CallNumber, start: Start, last: CallNumber, line: Size }

pub fn Shelf.position(self) -> Position { Position { call: @first, rank: @start.rank } }

pub fn Shelf.starts_after(self, position: Position) -> Bool { position.is_before(@position()) }

fn Shelf.is_before(self, other: Shelf) -> Bool { other.starts_after(@position()) }

pub fn Shelf.covers(self, call: CallNumber) -> Bool {
  not call.is_before(@first) and @reaches(call)
}

// A range takes in all that begins with its last call number, so 500 to 599 has 599.75.
fn Shelf.reaches(self, call: CallNumber) -> Bool {
  not @last.is_before(call) or call.begins_with(@last)
}

// Whether its range goes on after the other's has ended.
fn Shelf.outlasts(self, other: Shelf) -> Bool {
  @reaches(other.last) and not @last.begins_with(other.last)
}

pub type Conflict = backward(Shelf) | overlap(Shelf, Shelf) | same_name(Shelf, Shelf)

// For a call number that's beyond shelf i, only the first `fallbacks[i]` shelves are left to try.
// Without that, each book in a gap would be tried on every earlier shelf.
pub type Shelves { pub readonly all: List<Shelf>, fallbacks: List<Size> }
  // They're in the order of their starts.
  claim every i in 0..@all.size {
    every j in i + 1..@all.size { not @all[j].is_before(@all[i]) }
  }

  // A name tells the librarian which shelf is meant.
  claim every i in 0..@all.size {
    every j in i + 1..@all.size { @all[i].name != @all[j].name }
  }

  // None is backward, and none starts before the last call number of the one ahead of it.
  claim every shelf in @all { shelf.covers(shelf.first) }
  claim every i in 1..@all.size {
    @all[i - 1].is_before(@all[i]) and not @all[i].first.is_before(@all[i - 1].last)
  }

  claim @fallbacks.size == @all.size and are_safe(@fallbacks, @all)

// Each shelf's fallback passes over only shelves that don't outlast it.
spec fn are_safe(fallbacks: [Size], all: [Shelf]) -> Bool {
  fallbacks.size <= all.size and every at in 0..fallbacks.size {
    fallbacks[at] <= at and every i in fallbacks[at]..at { not all[i].outlasts(all[at]) }
  }
}

pub fn Shelves.new(take all: List<Shelf>) -> Shelves {
  // No shelf is lost or repeated.
  claim if succeeds { is_permutation(result.all, old all) }

  var named = Map<Text, Shelf>()
  for at, shelf in all {
    invariant every i in 0..at { named.has(all[i].name) }
    invariant every i in 0..at {
      every j in i + 1..at { all[i].name != all[j].name }
    }

    if not shelf.covers(shelf.first) { fail Conflict.backward(shelf) }
    if named.get(shelf.name) is some(earlier) { fail Conflict.same_name(earlier, shelf) }
    named[shelf.name] = shelf
  }

  prove is_strict_weak_order(all, (a, b) => a.is_before(b))
  all.sort_with((a, b) => a.is_before(b))
  prove every i in 0..all.size {
    every j in i + 1..all.size { all[i].name != all[j].name }
  }

  for at in 1..all.size {
    if overlaps(all[at - 1], all[at]) { fail Conflict.overlap(all[at - 1], all[at]) }
  }

  Shelves { fallbacks: fallbacks_of(all), all }
}

fn fallbacks_of(all: [Shelf]) -> List<Size> {
  claim result.size == all.size and are_safe(result, all)

  var fallbacks = List<Size>()
  for at, shelf in all {
    invariant fallbacks.size == at and are_safe(fallbacks, all)

    var count = at
    while count > 0 and not all[count - 1].outlasts(shelf) {
      prove every i in fallbacks[count - 1]..count - 1 { not all[i].outlasts(shelf) } by {
        ends_are_in_order(all[i], all[count - 1], shelf)
      }

      count = fallbacks[count - 1]
    }

    fallbacks.push(count)
  }

  fallbacks
}

// A shelf may start at the call number where the one before it ends, as signs often say.
fn overlaps(shelf: Shelf, next: Shelf) -> Bool {
  next.first.is_before(shelf.last) or not shelf.is_before(next)
}

// Of the shelves whose ranges cover its call number, returns the index of the last to start at or
// before `position`, or of the first if they all start after it.
pub fn Shelves.find(self, position: Position) -> Size? {
  spec call = position.call

  // Nobody is told that a book has no shelf while a range covers its call number.
  claim (result is none) == @all.all(shelf => not shelf.covers(call))

  claim if result is some(at) { at < @all.size and @all[at].covers(call) }
  claim if result is some(at) {
    every later in at + 1..@all.size {
      if @all[later].covers(call) { @all[later].starts_after(position) }
    }
  }

  claim if result is some(at) and @all[at].starts_after(position) {
    every earlier in 0..at { not @all[earlier].covers(call) }
  }

  prove every i in 0..@all.size {
    every j in i + 1..@all.size {
      if @all[i].starts_after(position) { @all[j].starts_after(position) }
    }
  } by {
    filing.order_is_consistent(position, @all[j].position(), @all[i].position())
  }

  started = @all.partition_point(shelf => not shelf.starts_after(position))
  if @last_to_reach(position.call, started) is some(at) { return at }

  // Any that cover it start later within its call number, so the next to start is the first of
  // them.
  if started < @all.size and @all[started].covers(position.call) { started } else { none }
}

// The last of the first `started` shelves to reach `call`.
fn Shelves.last_to_reach(self, call: CallNumber, started: Size) -> Size? {
  require started <= @all.size
  claim if result is some(at) { at < started and @all[at].reaches(call) }
  claim every i in 0..started {
    if @all[i].reaches(call) { result is some(at) and i <= at }
  }

  var count = started
  while count > 0 and not @all[count - 1].reaches(call) {
    // None of the shelves that have been passed over reaches it.
    invariant 0 <= count <= started and every i in count..started { not @all[i].reaches(call) }

    prove every i in @fallbacks[count - 1]..count - 1 { not @all[i].reaches(call) } by {
      reaches_no_further(@all[i], @all[count - 1], call)
    }

    count = @fallbacks[count - 1]
  }

  if count > 0 { count - 1 } else { none }
}

proof fn reaches_no_further(shelf: Shelf, other: Shelf, call: CallNumber) {
  require not shelf.outlasts(other)
  claim if shelf.reaches(call) { other.reaches(call) }
}

proof fn ends_are_in_order(a: Shelf, b: Shelf, c: Shelf) {
  require not a.outlasts(b), not b.outlasts(c)
  claim not a.outlasts(c)

  reaches_no_further(a, b, c.last)
}

proof fn reaches_all_before(shelf: Shelf, earlier: CallNumber, call: CallNumber) {
  require not call.is_before(earlier)
  claim if shelf.reaches(call) { shelf.reaches(earlier) }

  if shelf.reaches(call) and shelf.last.is_before(earlier) {
    // Both are past its last call number, and all that begin with that stand together.
    call_number.beginnings_stand_together(shelf.last, earlier, call)
  }
}

// Whatever stands between two books of a shelf belongs on it too, or on one that starts later.
pub proof fn only_later_shelves_make_holes(
  shelves: Shelves,
  a: Position,
  b: Position,
  c: Position,
  at: Size,
) {
  require not b.is_before(a), not c.is_before(b), shelves.find(a) == at, shelves.find(c) == at
  claim shelves.find(b) is some(between) and between >= at

  reaches_all_before(shelves.all[at], b.call, c.call)
  filing.order_is_consistent(b, a, b)
  call_number.order_is_consistent(b.call, a.call, shelves.all[at].first)
  prove shelves.all[at].covers(b.call)
  if shelves.all[at].starts_after(b) {
    prove a.call.parts == b.call.parts
    shares_are_in_shelf_order(shelves, a, b)
  }
}

// One call number's books take its shelves in order, and identical copies are never parted.
pub proof fn shares_are_in_shelf_order(shelves: Shelves, a: Position, b: Position) {
  require a.call.parts == b.call.parts, not b.is_before(a)
  claim (shelves.find(a) is none) == (shelves.find(b) is none)
  claim if shelves.find(a) is some(earlier) and shelves.find(b) is some(later) { earlier <= later }
  claim if a.rank == b.rank { shelves.find(a) == shelves.find(b) }
}

// Whether some shelf's range starts or ends in a collection with this prefix, such as J or FIC.
pub fn Shelves.has_prefix(self, word: Str) -> Bool {
  @all.any(shelf => shelf.first.parts[0].letters == word or shelf.last.parts[0].letters == word)
}

// Whether both ends of some shelf's range go on from these words, as J E A and J E Z do from J E.
pub fn Shelves.has_collection(self, words: [Part]) -> Bool {
  @all.any(shelf => goes_on_from(shelf.first, words) and goes_on_from(shelf.last, words))
}

fn goes_on_from(call: CallNumber, words: [Part]) -> Bool {
  call.parts.size > words.size and call.parts.starts_with(words)
}
