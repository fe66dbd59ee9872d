// The ways to misread one word of a call number. Each list has just the spellings that its rule
// allows. A slip later in the word comes first, since it's harder to notice.
import unicode

pub type Spelling = List<Char>

// Two different digits change places. They're side by side, or on either side of the point.
pub spec fn is_digit_swap(right: [Char], wrong: [Char]) -> Bool {
  any i in 0..right.size { swaps_digit_at(right, wrong, i) }
}

spec fn swaps_digit_at(right: [Char], wrong: [Char], i: Int) -> Bool {
  (is_swap(right, wrong, i - 1, i) and right[i - 1].is_digit() and right[i].is_digit())
    or (is_swap(right, wrong, i - 2, i)
      and right[i - 2].is_digit()
      and right[i - 1] == '.'
      and right[i].is_digit())
}

pub fn swapped_digits(number: [Char]) -> List<Spelling> {
  claim every wrong: Spelling { result.has(wrong) == is_digit_swap(number, wrong) }

  var found = List<Spelling>()
  for place in reverse 1..number.size {
    invariant every wrong: Spelling {
      found.has(wrong) == any i in place..number.size { swaps_digit_at(number, wrong, i) }
    }

    earlier = if place > 1 and number[place - 1] == '.' { place - 2 } else { place - 1 }
    (first, second) = (number[earlier], number[place])
    if first != second and first.is_digit() and second.is_digit() {
      found.push(swapped(number, earlier, place))
    }
  }

  found
}

// The point is lost, with all that follows it.
pub spec fn is_without_decimals(right: [Char], wrong: [Char]) -> Bool {
  not wrong.has('.') and (wrong + ['.']).is_prefix_of(right)
}

pub fn ignored_decimals(number: [Char]) -> List<Spelling> {
  claim every wrong: Spelling { result.has(wrong) == is_without_decimals(number, wrong) }

  point = number.find('.') else return []
  [copy number[..point]]
}

// One of several digits after the point is lost. To lose the only one is to ignore the decimals.
pub spec fn is_digit_skip(right: [Char], wrong: [Char]) -> Bool {
  any i in 0..right.size {
    right[..i].has('.') and wrong == right.without(i) and wrong.last() != '.'
  }
}

pub fn skipped_digits(number: [Char]) -> List<Spelling> {
  claim every wrong: Spelling { result.has(wrong) == is_digit_skip(number, wrong) }

  point = number.find('.') else return []
  var found = List<Spelling>()
  for place in reverse point + 1..number.size {
    var shorter = copy number
    shorter.remove(place)
    if shorter.last() != '.' { found.push(shorter) }
  }

  found
}

// One digit is taken for another that looks like it.
pub spec fn is_look_alike(right: [Char], wrong: [Char]) -> Bool {
  any i in 0..right.size { has_look_alike_at(right, wrong, i) }
}

spec fn has_look_alike_at(right: [Char], wrong: [Char], i: Int) -> Bool {
  0 <= i < right.size
    and wrong.size == right.size
    and wrong == right.with_item_at(i, wrong[i])
    and (are_alike(right[i], wrong[i]) or are_alike(wrong[i], right[i]))
}

spec fn are_alike(low: Char, high: Char) -> Bool {
  (low, high) is ('0', '8') | ('1', '7') | ('3', '8') | ('5', '6') | ('6', '8')
}

pub fn look_alike_digits(number: [Char]) -> List<Spelling> {
  claim every wrong: Spelling { result.has(wrong) == is_look_alike(number, wrong) }

  var found = List<Spelling>()
  for place in reverse 0..number.size { found += look_alikes_at(number, place) }

  found
}

fn look_alikes_at(number: [Char], place: Size) -> List<Spelling> {
  require place < number.size
  claim every wrong: Spelling { result.has(wrong) == has_look_alike_at(number, wrong, place) }

  var found = List<Spelling>()
  for other in look_alikes(number[place]) {
    var changed = copy number
    changed[place] = other
    found.push(changed)
  }

  found
}

table look_alikes(digit: Char) -> List<Char> {
  '0'  => ['8']
  '1'  => ['7']
  '3'  => ['8']
  '5'  => ['6']
  '6'  => ['5', '8']
  '7'  => ['1']
  '8'  => ['0', '3', '6']
  else => []
}

// Two different letters that are side by side, among the first three, change places. A swap beyond
// those seldom moves a book to another shelf.
pub spec fn is_letter_swap(right: [Char], wrong: [Char]) -> Bool {
  any j in 1..right.size {
    j <= 2
      and unicode.is_letter(right[j - 1])
      and unicode.is_letter(right[j])
      and is_swap(right, wrong, j - 1, j)
  }
}

pub fn swapped_letters(word: [Char]) -> List<Spelling> {
  claim every wrong: Spelling { result.has(wrong) == is_letter_swap(word, wrong) }

  var found = List<Spelling>()
  for place in reverse 1..min(word.size, 3) {
    (first, second) = (word[place - 1], word[place])
    if first != second and unicode.is_letter(first) and unicode.is_letter(second) {
      found.push(swapped(word, place - 1, place))
    }
  }

  found
}

spec fn is_swap(right: [Char], wrong: [Char], i: Int, j: Int) -> Bool {
  0 <= i < j < right.size
    and right[i] != right[j]
    and wrong == right.with_item_at(i, right[j]).with_item_at(j, right[i])
}

fn swapped(chars: [Char], first: Size, second: Size) -> Spelling {
  var changed = copy chars
  changed.swap(first, second)
  changed
}
