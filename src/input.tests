test "blank lines and comments are skipped, but still counted" {
  expect lines("\u{feff}# a comment\r\n\r\n  a # b \r\n\t# another\nc")
    == [Line { number: 3, text: "a # b" }, Line { number: 5, text: "c" }]
}

test "a name can't carry syntax into a stanza" {
  expect parse_name("Ams-ix_1.v6") == "Ams-ix_1.v6"
  expect parse_name(each("", "a b", "a\{", "a}", "a;", "a\"", "a#", "a\nb", "zürich")) is none
}

test "an AS number fits in 32 bits and isn't 0" {
  expect parse_as_number("1") == 1 and parse_as_number("4294967295") == 4_294_967_295
  expect parse_as_number(each("", "0", "4294967296", "+1", "AS1", "1.10")) is none
}
