fn are_rising(ranks: [Rank]) -> Bool {
  every at in 1..ranks.size { ranks[at - 1] < ranks[at] }
}

fn titles_rise(titles: [Str]) -> Bool { are_rising(titles.map(title => Rank.of("", title))) }

fn authors_rise(authors: [Str]) -> Bool { are_rising(authors.map(author => Rank.of(author, ""))) }

test "the author comes before the title, and what ends first stands first" {
  expect are_rising([Rank.of("", "Zebra"), Rank.of("Lee", "Zebra"), Rank.of("Lee, Ann", "Ant")])
  expect titles_rise(["", "New", "New York", "Newark"])
}

test "case, accents and apostrophes are ignored, and other punctuation parts words" {
  title =
    each("EMILE'S WAR TIME", "Émile’s war-time", "“Emiles: War—Time!”", "emiles\u{a0}war/time")
  expect Rank.of("", title) == Rank.of("", "emiles war time")
  expect authors_rise(["Oates", "O'Brien", "Ochs"])
}

test "digits that start a word are a whole number, ahead of letters" {
  expect titles_rise(["0", "1,000", "2", "2 Zoos", "2nd", "10", "10th", "9".repeat(30), "Aa"])
  expect titles_rise(["Part 2", "Part 10", "Part B12", "Part B2"])
  expect Rank.of("", "007") == Rank.of("", "7")
}

test "an opening article is skipped, unless it's the only word" {
  expect Rank.of("", each("A Cross", "an Cross", "THE cross", "\"The\" Cross"))
    == Rank.of("", "Cross")
  expect titles_rise(["A", "The A Team", "An", "Ant", "The", "Theft"])
  expect Rank.of("", each("The The", "The!")) == Rank.of("", "The")
  expect authors_rise(["An, Zed", "Bell, Al"])
}

test "what follows an author's last space goes first, unless there's a comma" {
  author = each("James Patterson", "Patterson,James", "James\u{a0}Patterson\u{a0}")
  expect Rank.of(author, "") == Rank.of("Patterson, James", "")
  expect Rank.of("J. Kenji López-Alt", "") == Rank.of("Lopez Alt, J Kenji", "")
  expect authors_rise(["Ursula Le Guin", "Homer", "Le Guin, Ursula", "Lee", "Ann Lee"])
}

// A word as it's written, and as it's compared. One that has no number is given a large one.
table Word   | text: Str | number: Int | letters: Str {
  zero       | "00"      | 0           | ""
  two        | "2"       | 2           | ""
  second     | "02nd"    | 2           | "nd"
  ten        | "10"      | 10          | ""
  a          | "A"       | 99          | "a"
  an         | "an"      | 99          | "an"
  the        | "The"     | 99          | "the"
  theft      | "thÉft"   | 99          | "theft"
  possessive | "A’n"     | 99          | "an"
  code       | "a10"     | 99          | "a10"
}

type Words = List<Word> where it.size <= 3
data Work { author: Words, has_comma: Bool, title: Words }

fn Work.rank(self, separator: Str) -> Rank {
  author = @author.map(word => word.text).join(" ") + if @has_comma { "," } else { "" }
  Rank.of(author, @title.map(word => word.text).join(separator))
}

fn compared(words: [Word]) -> List<(Int, Text)> {
  words.map(word => (word.number, "{word.letters}"))
}

fn Work.by_words(self) -> (List<(Int, Text)>, List<(Int, Text)>) {
  var author = compared(@author), title = compared(@title)
  if not @has_comma and author.pop() is some(surname) { author.insert(0, surname) }
  if title.size > 1 and title[0].1 is "a" | "an" | "the" { title.remove(0) }
  (author, title)
}

test "ranks compare as lists of words do" (a: Work, b: Work, has_same_author: Bool) {
  other = if has_same_author { Work { ..a, title: b.title } } else { b }
  (first, second) = (a.rank(" "), other.rank(each(" ", "-", ": ")))
  expect (first < second) == (a.by_words() < other.by_words())
  expect (first == second) == (a.by_words() == other.by_words())
}

test "any text has a rank, and none is ahead of two blanks" (author: Text, title: Text) {
  expect Rank.of("", "") <= Rank.of(author, title)
}
