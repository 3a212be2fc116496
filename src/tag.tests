test "both ends of the range are accepted" {
  expect parse("0:0") == Tag { high: 0, low: 0 }
  expect parse("65535:65535") == Tag { high: 65535, low: 65535 }
}

test "leading zeros don't make another tag" {
  expect parse("064500:000000000000000000000010") == Tag { high: 64500, low: 10 }
}

test "anything but two numbers in range is refused" {
  text = each(
    "",
    ":",
    "1",
    "1:",
    ":1",
    "1::2",
    "1:2:3",
    "65536:0",
    "0:65536",
    "-1:2",
    "+1:2",
    "1:-0",
    " 1:2",
    "1: 2",
    "1:2,",
    "1.0:2",
    "0x10:2",
    "1_0:2",
    "1:2#",
    "no-export",
    "١:٢",
    "1：2",
    "18446744073709551617:1",
  )
  expect parse(text) is none
}

test "a tag reads back as it was written" (tag: Tag) { expect parse("{tag}") == tag }
