test "a number turns the dial" {
  expect parse("42", 20_000) == :listen(42_000) and parse(" 40.5 kHz ", 20_000) == :listen(40_500)
  expect parse("15", 20_000) == :listen(15_000) and parse("120", 20_000) == :listen(120_000)
  expect parse(each("14.999", "120.001", "-40", "42000"), 20_000) == :off_the_dial
}

test "a nudge stops at the end of the dial" {
  expect parse("", 20_000) == :listen(20_000)
  expect parse("+", 20_000) == :listen(30_000) and parse("+", 115_000) == :listen(120_000)
  expect parse("-", 30_000) == :listen(20_000) and parse("-", 20_000) == :listen(15_000)
}

test "a name is a guess, and a slip of the finger isn't" {
  expect parse("Clover Pip", 20_000) == :guess(:pip) and parse("piper", 20_000) == :guess(:piper)
  expect parse(each("pipe", "4 2", "khz", "é"), 20_000) == :unknown
}

test "everything fits a terminal of 80 columns" {
  text = welcome(999_999) + unknown + too_dark + reply(:right, :whistler)
  expect text.lines().all(line => line.size < 80)
}
