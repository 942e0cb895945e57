import ./catalog_file { Label }

const navy_blue = NamedChoice { facet: "color", value: "navy blue" }

expect parse("ADD color navy blue") == :change(:add(navy_blue))
expect parse("  remove  color  navy blue ") == :change(:remove(navy_blue))

test "any value that the file allows can be selected, just as it's spelled" (pick: u8, text: Text) {
  facets = ["category", "color", "size", "price", "0_", "f".repeat(32)]
  facet = facets[Int(pick) % facets.size]
  odd = each("", "  ", "\t", "\r", "\u{a0}", "\u{2028}", "\u{feff}", "\"", "\\")
  value = Label.of(each(odd + text, text + odd, "a{odd}{text}b")) else return
  expect not value.contains("\n")
  expect parse("ADD {facet} {value}") == :change(:add(NamedChoice { facet, value }))
  expect parse("REMOVE {facet} {value}") == :change(:remove(NamedChoice { facet, value }))
}

test "a command with the wrong arguments is refused" {
  line = each(
    "OPEN x",
    "REFRESH x",
    "STATUS x",
    "FACETS x",
    "CLEAR x",
    "ADD",
    "ADD color",
    "REMOVE size",
    "COUNTS color size",
    "BACK 2",
    "SAVE",
    "RESTORE {"x".repeat(101)}",
  )
  expect parse(line) fails :bad_arguments
}

test "no argument makes a command unknown, which would close the connection" (rest: List<u8>) {
  commands = "OPEN REFRESH ADD REMOVE CLEAR BACK SAVE RESTORE FORGET STATUS FACETS COUNTS PAGE"
  command = each(commands.words().list())
  _ = parse(concat([command, each(" ", " color "), rest])) catch refusal {
    expect refusal == :bad_arguments
    return
  }

  // Bytes that aren't text mustn't be taken for some other name or value.
  expect rest.utf8() is not none
}

test "anything else isn't a command" {
  expect parse(each("HELLO", "ADDcolor red")) fails :unknown_command

  // Only spaces and tabs are blank.
  expect parse(each("\r", " \u{c}", "\u{a0}", "\u{0}")) fails :unknown_command
  expect parse([0xff]) fails :unknown_command
}

test "no line makes the parser panic" (line: List<u8>) {
  _ = parse(line) catch _ {}
}

expect parse("PAGE name 2") == :query(:page(PageRequest { order: :name, number: 2, size: 20 }))

test "a page needs an order and a number, and a size that's in range" {
  rest = each("", "name", "age 1", "name 0", "name 1 0", "name 1 1001", "name 1 5 5")
  expect parse("PAGE {rest}") fails :bad_arguments
  expect parse("PAGE name 9223372036854775808") fails :bad_arguments
}
