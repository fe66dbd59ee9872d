// The order in which books stand: by call number, then by author, and then by title.
import unicode
import ./call_number { CallNumber }
import ./folding { folded }

// An author and a title, spelled so that alphabetical order is the order in which they're filed.
pub type Rank {
  // The key's first 8 bytes, which settle most comparisons without fetching it.
  head: u64,

  // Each word is followed by a space, and a zero byte comes between the author and the title. Those
  // are before any letter or digit, so what ends first stands first.
  key: Text,
}

pub Rank is Equal, Ordered

pub fn Rank.of(author: Str, title: Str) -> Rank {
  var key = ""
  key.reserve(author.size + title.size + 3)
  add_author(edit key, folded(unicode.trim(author)))
  key.push('\x00')
  add_title(edit key, folded(title))

  var head = u64(0)
  for at in 0..8 { head = (head << 8) | (key.get(at) else 0) }
  Rank { head, key }
}

// The same for all of an author's books, however the name is written.
pub fn Rank.author(self) -> Str { @key.cut('\x00').0 }

// The first word that the author is filed under, which is empty for a blank author.
pub fn Rank.surname(self) -> Str { @author().cut(' ').0 }

// Where a book stands, or a shelf starts.
pub data Position { call: read CallNumber, rank: read Rank }

pub fn Position.is_before(self, other: Position) -> Bool {
  if @call.parts == other.call.parts { @rank < other.rank } else { @call.is_before(other.call) }
}

// This order never goes in a circle either, and it agrees with that of the call numbers.
pub proof fn order_is_consistent(a: Position, b: Position, c: Position) {
  claim not (a.is_before(b) and b.is_before(a))
  claim if a.is_before(c) { a.is_before(b) or b.is_before(c) }
  claim if a.call.is_before(b.call) { a.is_before(b) }
}

fn add_author(edit key: Text, name: Str) {
  if name.has(',') { return add_words(edit key, name) }
  (given_names, surname) = unicode.split_suffix_where(name, char => not char.is_space())
  add_words(edit key, surname)
  add_words(edit key, given_names)
}

fn add_title(edit key: Text, title: Str) {
  (first, rest) = first_word(title)
  is_skipped = first is "a" | "an" | "the" and not first_word(rest).0.is_empty()
  add_words(edit key, if is_skipped { rest } else { title })
}

fn add_words(edit key: Text, text: Str) {
  var rest = text
  loop {
    (word, after) = first_word(rest)
    if word.is_empty() { return }
    add_word(edit key, word)
    rest = after
  }
}

// Returns the word, which is empty if there's none, and what follows it.
fn first_word(text: Str) -> (Str, Str) {
  (_, start) = unicode.split_prefix_where(text, separates_words)
  unicode.split_prefix_where(start, char => not separates_words(char))
}

// Looking a character up is slow, so ASCII is settled first.
fn separates_words(char: Char) -> Bool {
  if Int(char) < 128 { return char is not 'a'..='z' | '0'..='9' }
  char.is_space() or unicode.is_punctuation_or_symbol(char)
}

const digits = ascii_set("0123456789")

// A number may be too long for an Int, so it's given a colon for each digit that counts. A colon is
// after the digits and before the letters, which puts ":2nd" before "::10th", and both before "a".
fn add_word(edit key: Text, word: Str) {
  number_end = word.skip(0, digits)
  start = if number_end == 0 { 0 } else { min(word.skip(0, "0"), number_end - 1) }
  for _ in start..number_end { key.push(':') }
  key.add(word[start..])
  key.push(' ')
}
