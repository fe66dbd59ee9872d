fn spelled(spellings: [Spelling]) -> List<Text> {
  spellings.map(chars => chars.map(char => "{char}").join(""))
}

test "a slip later in the word comes first" {
  number = "614.35".char_list()
  expect spelled(swapped_digits(number)) == ["614.53", "613.45", "641.35", "164.35"]
  expect spelled(skipped_digits(number)) == ["614.3", "614.5"]
  expect spelled(look_alike_digits(number)) == ["614.36", "614.85", "674.35", "514.35", "814.35"]
  expect spelled(swapped_letters("ЧЕХОВ".char_list())) == ["ЧХЕОВ", "ЕЧХОВ"]
}

test "to skip the only decimal is to ignore the decimals" {
  expect skipped_digits("641.5".char_list()).is_empty()
  expect spelled(ignored_decimals("641.5".char_list())) == ["641"]
}
