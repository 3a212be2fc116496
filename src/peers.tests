import ./input { Problem, Refusal }

const first_peer = "peer ams\n  address 192.0.2.1\n  as 64510\n  region europe\n"

fn parse_in_europe(file: Str) -> Roster { parse(file, Set.of(["europe"])) }

test "each peer has its own settings, given in any order" {
  roster = parse_in_europe(
    first_peer + """
      peer fra
        max-prefixes 4294967295
        password two words # and more
        region europe
        hold-time 0
        as 64510
        address 2001:DB8:0::1
      """
  )
  [ams, fra] = roster.peers else panic("expected two peers")

  expect ams.name == "ams" and "{ams.address}" == "192.0.2.1"
  expect ams.as_number == 64510 and ams.region == "europe"
  expect ams.hold_time is none and ams.max_prefixes is none and ams.password is none
  expect fra.name == "fra" and "{fra.address}" == "2001:db8::1"
  expect fra.hold_time == 0 and fra.max_prefixes == 4_294_967_295 and fra.password?.line == 7
}

// Each of these follows the first peer, and is refused at its first line.
table Mistake     | lines: Str                                   | problem: Problem {
  same_name       | "peer ams\naddress 192.0.2.2\nas 1\nregion europe" | :repeated_peer
  same_address    | "peer fra\naddress 192.0.2.1\nas 1\nregion europe" | :repeated_address
  mapped_address  | "peer fra\naddress ::ffff:192.0.2.1\nas 1\nregion europe" | :repeated_address
  no_address      | "peer fra\nas 1\nregion europe"              | :no_address
  no_as_number    | "peer fra\naddress 192.0.2.2\nregion europe" | :no_as_number
  no_region       | "peer fra\naddress 192.0.2.2\nas 1"          | :no_region
  no_name         | "peer"                                       | :expected_peer
  odd_name        | "peer fra;"                                  | :bad_name
  no_peer_line    | "address 192.0.2.2"                          | :repeated_setting
  misspelled      | "pasword hunter2"                            | :unknown_setting
  empty_password  | "password  "                                 | :empty_password
  short_hold_time | "hold-time 2"                                | :bad_hold_time
  long_hold_time  | "hold-time 65536"                            | :bad_hold_time
  no_prefixes     | "max-prefixes 0"                             | :bad_prefix_limit
}

test "a mistake is refused with its line" {
  mistake = each(Mistake.all)
  expect parse_in_europe(first_peer + mistake.lines) fails Refusal {
    line: 5,
    problem,
    word_number: none,
  } and problem == mistake.problem
}

test "a wrong value is refused at its own line" {
  (setting, expected) = each(
    ("address 192.0.2.256", Problem.bad_address),
    ("as 1 2", Problem.bad_as_number),
    ("region eurpoe", Problem.unknown_region),
  )
  expect parse_in_europe("peer ams\n{setting}") fails Refusal {
    line: 2,
    problem,
    word_number: none,
  } and problem == expected
}

test "a setting has to belong to a peer" {
  expect parse_in_europe("password hunter2\n" + first_peer) fails Refusal {
    line: 1,
    problem: :expected_peer,
    word_number: none,
  }
}
