fn numbered(count: Size) -> Text { List.filled_by(count, i => "thing {i}").join("\n") }

test "a list has 8 to 40 meanings, and blank lines don't count" {
  expect parse_meanings(numbered(8) + "\n\n  \n").size == 8
  expect parse_meanings(numbered(40)).size == 40

  count = each(0, 7, 41)
  expect parse_meanings(numbered(count)) fails e
    and e.message == "List 8 to 40 meanings, one to a line. You have {count}."
}

test "a meaning can't be listed twice, however it's capitalized or spaced" {
  expect parse_meanings(numbered(8) + "\n THING   3") fails e
    and e.message == "“THING 3” is on the list twice."
}

test "a meaning has at most 60 characters" {
  expect parse_meanings(numbered(8) + "\n" + "é".repeat(60)).size == 9
  expect parse_meanings(numbered(8) + "\n" + "é".repeat(61)) fails e
    and e.message.contains("is too long")
}
