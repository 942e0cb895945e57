const navy_blue = NamedChoice { facet: :color, value: "navy blue" }

expect parse("ADD color navy blue") == :command(:add(navy_blue))
expect parse("  remove  color  navy blue ") == :command(:remove(navy_blue))

test "a command with the wrong arguments is refused" {
  line = each(
    "OPEN x",
    "STATUS x",
    "CLEAR x",
    "ADD",
    "ADD color",
    "ADD weight 5",
    "REMOVE size",
    "COUNTS weight",
  )
  expect parse(line) fails :bad_arguments
}

test "anything else isn't a command" {
  expect parse(each("", "HELLO", "ADDcolor red")) fails :unknown_command
  expect parse([0xff]) fails :unknown_command
}

test "no line makes the parser panic" (line: List<u8>) {
  _ = parse(line) catch _ {}
}
