// The wrong word that an error points to, and when it's shown.
import server/scenarios { read_file, run_command, write_file }
import ./example {
  append, bad_tag, example_password, example_peers, failed, inputs, unknown_class, unknown_tag,
  with_classes, with_example,
}

test "an error ends with a customer's first wrong word, as it was typed" with scenarios {
  (contents, line, message) = each(
    (
      "customer globex 64500:2\ncustomer acme 64500:2 64500:110 64500:99 64500:666 64500:98\n",
      2,
      "{unknown_tag} (word 5: 64500:99)",
    ),
    (
      "customer acme @standard\r\n\r\n  customer\tglobex   @full \t@standrad\r\n",
      3,
      "{unknown_class} (word 4: @standrad)",
    ),
    ("customer acme @full 64500:2, 64500:99 @nope\n", 1, "{bad_tag} (word 4: 64500:2,)"),
    ("customer acme 64500:2 64500:13\u{a0}64500:110 64500:99\n", 1, "{bad_tag} (word 4)"),
    ("\u{feff} customer acme @\n", 1, "{unknown_class} (word 3: @)"),
  )
  mode = each("", "--out policy.conf")
  with_example(() => {
    write_file("customers.txt", contents)
    expect run_command("{with_classes} {mode}")
      == failed(1, "line {line} of the customers file: {message}")
    expect read_file("policy.conf") is none
  })
}

test "a class's wrong word is counted with `all except`, and shown up to 40 bytes" with scenarios {
  tags = "64500:2,64500:13,64500:110,64500:666"
  (words, message) = each(
    ("all except 64500:666 064500:0667", "{unknown_tag} (word 6: 064500:0667)"),
    ("{tags},0:0", "{bad_tag} (word 3: {tags},0:0)"),
    ("{tags},0:00", "{bad_tag} (word 3)"),
  )
  with_example(() => {
    append("classes.txt", "class basic {words}")
    expect run_command(with_classes) == failed(1, "line 4 of the classes file: {message}")
  })
}

test "a wrong word of printable ASCII is never escaped, and no other is shown" with scenarios {
  mark = each("", "@")
  with_example(() => {
    for code in 0..256 {
      byte = u8(code)
      if byte.is_space() { continue }
      word = concat([mark, [byte], "\":", [byte]])
      write_file("customers.txt", concat(["customer acme ", word, "\n"]))
      problem = if word[0] == '@' { unknown_class } else { bad_tag }
      is_shown = 33 <= code <= 126 and (mark == "@" or not byte.is_letter())
      shown = if is_shown { ": {word.utf8_lossy()}" } else { "" }
      expect run_command(inputs)
        == failed(1, "line 1 of the customers file: {problem} (word 3{shown})")
    }
  })
}

// A word's shape alone doesn't hide this one.
const tag_like_password = "80417:7-33"

test "a wrong word that contains a password isn't shown, in any file" with scenarios {
  word = each(
    copy example_password,
    "1:{example_password},",
    "tulip%2DExample%252d41",
    copy tag_like_password,
    "1:{tag_like_password},",
    "%380417:7-%25333",
  )
  (path, line, message) = each(
    ("scheme.txt", "{word} discard", "line 8 of the scheme: {bad_tag} (word 1)"),
    ("classes.txt", "class a all except {word}", "line 4 of the classes file: {bad_tag} (word 5)"),
    ("customers.txt", "customer a {word}", "line 3 of the customers file: {bad_tag} (word 3)"),
    (
      "customers.txt",
      "customer a 64500:2 {word}",
      "line 3 of the customers file: {bad_tag} (word 4)",
    ),
    (
      "customers.txt",
      "customer a @{word}",
      "line 3 of the customers file: {unknown_class} (word 3)",
    ),
  )
  with_example(() => {
    append("peers.txt", "password {tag_like_password}")
    append(path, line)
    expect run_command(with_classes) == failed(1, message)
  })
}

test "a pasted password isn't shown, though the peers file doesn't give it exactly" with scenarios {
  commented = example_peers.replace(example_password, "{example_password} # rotated in May")
  (peers_file, path, line, place, number) = each(
    (copy commented, "customers.txt", "customer a tulip-Example-41", "3 of the customers file", 3),
    (copy example_peers, "customers.txt", "customer a tulip-Exam", "3 of the customers file", 3),
    ("", "scheme.txt", "tulip:Example-41 discard", "8 of the scheme", 1),
  )
  with_example(() => {
    write_file("peers.txt", peers_file)
    append(path, line)
    expect run_command(inputs) == failed(1, "line {place}: {bad_tag} (word {number})")
  })
}

table Piece | text: Str | is_letter: Bool {
  at        | "@"       | false
  colon     | ":"       | false
  number    | "70000"   | false
  dash      | "-"       | false
  small     | "z"       | true
  capital   | "A"       | true
}

test "a wrong word that's no known password is shown just if it's shaped like a tag or a class" (
  first: Piece,
  rest: [Piece?; 4],
) with scenarios {
  pieces = [first] + rest.filter_map(piece => piece)
  word = pieces.map(piece => piece.text).join("")
  is_shown = first is :at or (pieces.has(:colon) and not pieces.any(piece => piece.is_letter))
  (path, line, number) = each(
    ("scheme.txt", "{word} discard", 1),
    ("classes.txt", "class a {word}", 3),
    ("classes.txt", "class a all except {word}", 5),
    ("customers.txt", "customer a 64500:2 {word}", 4),
  )
  with_example(() => {
    append(path, line)
    ran = run_command(with_classes)
    ending = if is_shown { " (word {number}: {word})\n" } else { " (word {number})\n" }
    expect ran.exit_code == 1 and ran.stderr.ends_with(ending)
  })
}

// Each password is the second peer's, and the words follow `customer acme`.
table Clash        | password: Str    | words: Str           | ending: Str {
  tag              | "64500:99"       | "64500:99"           | "(word 3)"
  part_of_tag      | "00:9"           | "64500:99"           | "(word 3)"
  past_the_end     | "99)"            | "64500:99"           | "(word 3)"
  from_before      | "word 3: 645"    | "64500:99"           | "(word 3)"
  encoded_edge     | "Ab)"            | "@%41b"              | "(word 3)"
  with_spaces      | "two words"      | "two words"          | "(word 3)"
  tag_and_spaces   | "1:99 words"     | "1:99 words"         | "(word 3)"
  last_part        | "64500:2 @words" | "64500:2 @words!"    | "(word 4)"
  with_plus        | "two words"      | "@two+words"         | "(word 3)"
  both_pluses      | "a+2 words"      | "@a%2B2+words"       | "(word 3)"
  typed_fixed_word | "class"          | "@class"             | "(word 3)"
  fixed_word       | "tag"            | "64500:99"           | "(word 3: 64500:99)"
  word_number      | "3"              | "64500:99"           | "(word 3: 64500:99)"
  longer           | "64500:999"      | "64500:99"           | "(word 3: 64500:99)"
  part_by_chance   | "two words"      | "@two"               | "(word 3: @two)"
  later_on_line    | "two words"      | "64500:99 two words" | "(word 3: 64500:99)"
}

test "a wrong word is hidden just when showing it would give a password away" with scenarios {
  clash = each(Clash.all)
  with_example(() => {
    append("peers.txt", "password {clash.password}")
    write_file("customers.txt", "customer acme {clash.words}\n")
    ran = run_command(inputs)
    expect ran.exit_code == 1 and ran.stderr.ends_with(" {clash.ending}\n")
  })
}

test "the scheme's wrong word is searched for passwords, though the peers are wrong too"
    with scenarios {
  peers_file = each(
    example_peers.replace("europe", "mars").replace(example_password, tag_like_password),
    "peer\npassword\npassword other\n\tpassword\t {tag_like_password} \r\n",
    "\u{feff}password {tag_like_password}\n",
  )
  (word, ending) = each((tag_like_password, "(word 1)"), ("64500:70000", "(word 1: 64500:70000)"))
  with_example(() => {
    write_file("peers.txt", peers_file)
    append("scheme.txt", "{word} prepend 3")
    expect run_command(inputs) == failed(1, "line 8 of the scheme: {bad_tag} {ending}")
  })
}
