// Libraries with no Dewey numbers, whose ranges are written from whichever books start and end each
// shelf. Each label is put together from its parts, so its prefixes are known without splitting it.
import ./call_number { CallNumber }
import ./filing { Position }
import ./helpers { call }
import ./landmarks { Beside }
import ./library { Book, BookId, Library }
import ./model
import ./slips { Kind, Slip }
import ./suggestions { Suggestion }

// Some are spelled like a collection, and swapped letters turn others into one, or into each other.
table Writer | written: Str      | surname: Str {
  doane      | "Ann Doane"       | "DOANE"
  ficino     | "Marsilio Ficino" | "FICINO"
  hornby     | "Nick Hornby"     | "HORNBY"
  le_guin    | "Le Guin, Ursula" | "LE"
  oda        | "Eiichiro Ōda"    | "ODA"
  ohrig      | "Pat O’Hrig"      | "OHRIG"
}

table Section | prefixes: Str {
  plain       | ""
  easy        | "E"
  fiction     | "FIC"
  horror      | "HOR"
  j_fiction   | "J FIC"
}

table Ending | words: Str {
  nothing    | ""
  initial    | "R"
  first      | "V 1"
  later      | "V 60"
  hundredth  | "NO 100"
  year       | "2005"
}

// A label that's only a prefix, and an author whom it doesn't name.
table Bare | prefix: Str | author: Str {
  pictures | "E"         | "P. D. Eastman"
  films    | "DVD"       | ""
  fiction  | "FIC"       | "Helen Fielding"
  horror   | "HOR"       | "Horace Walpole"
}

data Marked { section: Section, writer: Writer, is_short: Bool, ending: Ending }
type Spine = marked(Marked) | bare(Bare)
data Novel { spine: Spine, starts_shelf: Bool }
type Novels = List<Novel> where it.size <= 10

data Label { prefixes: List<Text>, author: Text, ending: Text }

fn Label.text(self) -> Text {
  (@prefixes + [@author, @ending]).filter(word => not word.is_empty()).join(" ")
}

fn Marked.label(self) -> Label {
  Label {
    prefixes: @section.prefixes.words().map(word => "{word}"),
    author: if @is_short { @writer.surname.first_bytes(3) } else { @writer.surname },
    ending: @ending.words,
  }
}

fn Novel.label(self) -> Label {
  match @spine {
    :marked(marked) => marked.label()
    :bare(bare) => Label { prefixes: [bare.prefix], author: "", ending: "" }
  }
}

fn Novel.author(self) -> Text {
  match @spine {
    :marked(marked) => marked.writer.written
    :bare(bare) => bare.author
  }
}

// Likeliest first.
fn Label.misreadings(self) -> List<(Kind, Label)> {
  if @author.is_empty() { return [] }

  var found = List<(Kind, Label)>()
  for at in 0..@prefixes.size {
    prefixes = @prefixes[..at] + @prefixes[at + 1..]
    found.push((:overlooked_prefix, Label { ..self, prefixes }))
  }

  for at in reverse 1..min(@author.size, 3) {
    found.push((:swapped_letters, Label { ..self, author: model.swapped(@author, at) }))
  }

  found
}

// A shelf starts at each of these too, so that the shelves know every prefix.
const last_shelves: [Str; 5] = ["DVD ZZ", "E ZZ", "FIC ZZ", "HOR ZZ", "J ZZ"]

// Each book's title is its index in `novels`.
fn library_of(novels: [Novel]) -> Library {
  labels = novels.map(novel => (novel.label().text(), novel.starts_shelf))
    + last_shelves.map(label => ("{label}", true))
  var ends = List<(Text, Text)>()
  for (label, starts_shelf) in labels.sorted_by(((label, _)) => call(label).parts) {
    if ends.is_empty() or (starts_shelf and ends[ends.size - 1].1 != label) {
      ends.push((label, label))
    } else {
      ends[ends.size - 1].1 = label
    }
  }

  ranges = ends.map(((first, last)) => "{first}-{last}")
  var books = List<Book>()
  for at, novel in novels {
    books.push(Book(call(novel.label().text()), "{at}", novel.author(), :checked_in))
  }

  Library.new(books, helpers.shelves_of(ranges.map(range => range[..])))
}

// `labels` has each book's label, in the library's order.
fn expected_list(library: Library, labels: [Label], id: BookId) -> List<Suggestion> {
  var list = List<Suggestion>()
  for (kind, misread) in labels[id].misreadings() {
    for place in places_after(kind, call(misread.text()), library, id) {
      if place.edge is some(edge) and labels[edge.book].prefixes != misread.prefixes { continue }
      if place.shelf != library.homes[id] and list.all(listed => listed.shelf != place.shelf) {
        list.push(place)
      }
    }
  }

  list
}

// The slip's shelf, or else both sides of its gap, whatever their collections.
fn places_after(kind: Kind, misread: CallNumber, library: Library, id: BookId) -> List<Suggestion> {
  slip = Slip { kind, outcome: :read_as(misread) }
  position = Position { call: misread, rank: library.books[id].rank }
  if library.shelves.find(position) is some(shelf) { return [Suggestion { shelf, slip }] }

  var earlier: Beside? = none, later: Beside? = none
  for book, other in library.books {
    if book == id { continue }
    if other.call.is_before(misread) {
      earlier = Beside { side: :after, book }
    } else if later is none {
      later = Beside { side: :before, book }
    }
  }

  [earlier, later].filter_map(edge => edge).map(edge => Suggestion {
    shelf: library.homes[edge.book] else panic("every book is in a range"),
    slip,
    edge,
  })
}

test "a novel's list to check goes by its real prefixes, however the ranges are written" (
  novels: Novels,
) {
  library = library_of(novels)
  labels =
    library.books.map(book => novels[book.title.to_int() else panic("it's an index")].label())
  for id in 0..labels.size {
    expect suggestions.for_book(library, id) == expected_list(library, labels, id)
  }
}
