// Short ways to write the values that tests need.
import ./call_number { CallNumber }
import ./shelves { Shelf, Shelves }

pub fn call(label: Str) -> CallNumber { CallNumber.read(label) else panic("that's a call number") }

// Each range is written like "600-619", and is also its shelf's name.
pub fn shelves_of(ranges: [Str]) -> Shelves {
  var all = List<Shelf>()
  for at, range in ranges {
    (first, some(last)) = range.cut('-') else panic("a range has a dash")
    all.push(Shelf { name: range, first: call(first), last: call(last), line: at + 2 })
  }

  Shelves.new(all)
}
