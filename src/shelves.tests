import ./helpers { call, shelves_of }

fn shelf_for(label: Str, ranges: [Str], author: Str = "", title: Str = "") -> Text {
  (shelves, number, rank) = (shelves_of(ranges), call(label), Rank.of(author, title))
  if shelves.find(Position { call: number, rank }) is some(at) {
    shelves.all[at].name
  } else {
    "none"
  }
}

test "a shelf is found by fractions, whatever order the shelves were given in" {
  ranges = ["641.6-699", "J 000-J 999", "600-641.59"]
  expect shelf_for("641.5945 ROS", ranges) == "600-641.59"
  expect shelf_for("641.6", ranges) == "641.6-699"
  expect shelf_for("J 641.6", ranges) == "J 000-J 999"
}

test "a range takes in all that begins with its end" {
  expect shelf_for(each("599", "599 A", "599.99 ZED"), ["500-599"]) == "500-599"
  expect shelf_for("FIC DICKENS", ["FIC A-FIC D"]) == "FIC A-FIC D"
  expect shelf_for("FIC SZABO", ["FIC SMI-FIC S"]) == "FIC SMI-FIC S"
  expect shelf_for("031 WOR v.10", ["031-031 WOR v.1"]) == "none"
  expect shelf_for("641.55 A", ["600-641.5 ROS"]) == "none"
}

test "a call number outside every range has no shelf" {
  expect shelf_for(each("099.9", "200", "400", "J 150"), ["100-199", "300-399"]) == "none"
  expect shelf_for("100", []) == "none"
}

test "where two ranges meet, the later shelf takes over" {
  expect shelf_for("641.4", ["600-641.5", "641.5-699"]) == "600-641.5"
  expect shelf_for("641.5", ["600-641.5", "641.5-699"]) == "641.5-699"
  expect shelf_for("641.5 ABE", ["600-641.5", "641.5 M-699"]) == "600-641.5"
}

test "a shelf resumes after one that's inside its range" {
  ranges = ["500-599", "599.5-599.6", "599.63-599.63"]
  expect shelf_for("599.4", ranges) == "500-599"
  expect shelf_for("599.55", ranges) == "599.5-599.6"
  expect shelf_for("599.635", ranges) == "599.63-599.63"
  expect shelf_for("599.65", ranges) == "599.5-599.6"
  expect shelf_for("599.7", ranges) == "500-599"
  expect shelf_for("600", ranges) == "none"
}

test "a book belongs on the last shelf to start at or before it, or else on the first" {
  ranges = ["5-6;Lee;Pies", "5-5;Lee", "5-5;Kay;Jam"]
  expect shelf_for("5", ranges, each("", "Kay")) == "5-5;Kay;Jam"
  expect shelf_for("5", ranges, "Lee", each("", "Pie")) == "5-5;Lee"
  expect shelf_for("5", ranges, "LEE", each("The Pies", "Tarts")) == "5-6;Lee;Pies"
  expect shelf_for("5 A", ranges) == "5-6;Lee;Pies"
}

test "the books ahead of an inner shelf's start stay on the outer one" {
  ranges = ["500-599", "599.1-599.1", "599.5-599.5;Lee"]
  expect shelf_for("599.5", ranges, "Kay") == "500-599"
  expect shelf_for("599.5", ranges, "Lee") == "599.5-599.5;Lee"
}

test "a call number beyond a shelf isn't tried on those that end no later" {
  expect shelves_of(["100-200", "200-300", "300-400"]).fallbacks == [0, 0, 0]
  expect shelves_of(["FIC A-FIC", "FIC B-FIC", "FIC C-FIC"]).fallbacks == [0, 0, 0]
  expect shelves_of(["500-599", "599.1-599.1", "599.2-599.2"]).fallbacks == [0, 1, 1]
}

test "ranges that can't be right are refused" {
  expect shelves_of(["641.6-641.59"]) fails :backward(_)
  expect shelves_of(["600-650", "640-699"]) fails :overlap(_, _)
  expect shelves_of(["610-620", "600-699"]) fails :overlap(_, _)
  expect shelves_of(["600-600", "600-699"]) fails :overlap(_, _)
  expect shelves_of(["600-600;Lee;Pies", "600-699;LEE;The Pies"]) fails :overlap(_, _)
  expect shelves_of(["600-650;Kay", "600-699;Lee"]) fails :overlap(_, _)
  expect shelves_of(["600-699", "600-699"]) fails :same_name(_, _)
}

// The digits after the point in a number from 5 to 5.333. There are few, so that ranges often nest.
type Digit = Int where 1 <= it <= 3
type Decimals = List<Digit> where it.size <= 3

fn label_of(decimals: Decimals) -> Text { "5.{decimals.map(digit => "{digit}").join("")}" }

// The thousandths from this number up to the first that doesn't begin with it.
fn span(decimals: Decimals) -> (Int, Int) {
  var start = 0, step = 1000
  for digit in decimals {
    step /= 10
    start += digit * step
  }

  (start, start + step)
}

data Range { first: Decimals, last: Decimals }

fn Range.name(self) -> Text { "{label_of(@first)}-{label_of(@last)}" }

fn are_accepted(names: [Text]) -> Bool {
  _ = shelves_of(names.map(name => name[..])) catch _ { return false }
  true
}

test "of the ranges that cover a number, the one that starts last gets it" (drawn: List<Range>) {
  var ranges = List<Range>()
  for range in drawn {
    if are_accepted((ranges + [range]).map(one => one.name())) { ranges.push(range) }
  }

  names = ranges.map(range => range.name())
  for number in 0..400 {
    covering = ranges.filter(range => span(range.first).0 <= number < span(range.last).1)
    latest = covering.max_by(range => span(range.first).0)
    expect shelf_for("5.{number.zero_pad(3)}", names.map(name => name[..]))
      == (latest?.name() else "none")
  }
}

// Authors are digits here, so that they sort as numbers. The one at 0 is blank.
type Author = Int where 0 <= it <= 3
type ShortDecimals = Decimals where it.size <= 1
data Split { first: ShortDecimals, last: ShortDecimals, author: Author }

fn Split.name(self) -> Text { "{label_of(@first)}-{label_of(@last)};{name_of(@author)}" }

fn Split.start(self) -> (Int, Int) { (span(@first).0, @author) }

fn name_of(author: Int) -> Text {
  if author == 0 { "" } else { "{author}" }
}

// Their starts differ, and the later starts no sooner than the other's last.
fn can_both_stand(a: Split, b: Split) -> Bool {
  (earlier, later) = if a.start() < b.start() { (a, b) } else { (b, a) }
  a.start() != b.start() and span(later.first).0 >= span(earlier.last).0
}

test "shelves that start within a call number share it out by their starts" (drawn: List<Split>) {
  var splits = List<Split>()
  for split in drawn.filter(one => span(one.first).0 < span(one.last).1) {
    is_accepted = are_accepted((splits + [split]).map(one => one.name()))
    expect is_accepted == splits.all(other => can_both_stand(other, split))
    if is_accepted { splits.push(split) }
  }

  names = splits.map(split => split.name())
  for number in 0..=400 by 50 {
    covering = splits
      .filter(split => span(split.first).0 <= number < span(split.last).1)
      .sorted_by(split => split.start())
    for author in 0..=4 {
      home = covering.last_where(split => split.start() <= (number, author)) else covering.first()
      expect shelf_for("5.{number.zero_pad(3)}", names.map(name => name[..]), name_of(author))
        == (home?.name() else "none")
    }
  }
}
