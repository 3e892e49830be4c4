fn range(first: LessonNumber, last: LessonNumber) -> LessonRange { LessonRange { first, last } }

test "lessons are listed as numbers and ranges" {
  expect parse_ranges("5") == [range(5, 5)]
  expect parse_ranges("7, 1 - 3,2") == [range(7, 7), range(1, 3), range(2, 2)]
}

test "a list of lessons is never guessed at" {
  text =
    each("", "0", "3-1", "1-", "-3", "1,,2", "1 2", "1-2-3", "+1", "x", "1-99999999999999999999")
  expect parse_ranges(text) is none
}

test "the highest lesson is left out wherever it's named" {
  expect without_last([range(1, 8)]) == [range(1, 7)]
  expect without_last([range(5, 5)]) == []
  expect without_last([range(9, 9), range(7, 9), range(1, 3)]) == [range(7, 8), range(1, 3)]
}
