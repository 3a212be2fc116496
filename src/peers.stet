// The list of peers, each with its session settings.
import addr { Addr }
import ./input { AsNumber, Line, Name }
import ./password { Password }

part proofs/peers

// These ranges are BGP's.
pub type HoldTime = Int where it == 0 or 3 <= it <= 65_535
pub type PrefixLimit = Int where 1 <= it <= 4_294_967_295

pub data Peer {
  name: Name,
  address: Addr,
  as_number: AsNumber,
  region: Name,
  hold_time: HoldTime? = none,
  max_prefixes: PrefixLimit? = none,
  password: Password? = none,
}

pub type Roster {
  pub readonly peers: List<Peer> = [],
  names: Set<Text> = Set(),
  addresses: Set<Addr> = Set(),
}
  // No peer is listed twice, under its own name or another.
  claim every i in 0..@peers.size {
    every j in 0..i {
      @peers[i].name != @peers[j].name and @peers[i].address != @peers[j].address
    }
  }
  claim every peer in @peers { @names.has(peer.name) and @addresses.has(peer.address) }

fn Roster.add(edit self, take peer: Peer, peer_line: Line) {
  claim if succeeds { identical(@peers, old @peers + [old peer]) }

  if @names.has(peer.name) { fail peer_line.refusal(:repeated_peer) }
  if @addresses.has(peer.address) { fail peer_line.refusal(:repeated_address) }
  @names.add(peer.name)
  @addresses.add(peer.address)
  @peers.push(peer)
}

pub fn Roster.has_passwords(self) -> Bool { @peers.any(peer => peer.password is not none) }

pub fn Roster.passwords(self) -> List<read Password> {
  claim every peer in @peers {
    if peer.password is some(password) {
      any listed in result { identical(listed, password) }
    }
  }

  var passwords = List<read Password>()
  for peer in @peers {
    if peer.password is some(password) { passwords.push(password) }
  }

  passwords
}

pub fn parse(file: [u8], regions: Set<Text>) -> Roster {
  claim if succeeds { is_read_from(result.peers, input.lines(file)) }

  // A peer with a misspelled region would get the routes that customers keep out of its real one.
  claim if succeeds {
    every peer in result.peers { regions.has(peer.region) }
  }

  claim if fails refusal {
    any line in input.lines(file) { refusal.line == line.number }
  }

  lines = input.lines(file)
  var roster = Roster {}, start = 0
  while start < lines.size {
    // The roster has just the peers of the lines that are done.
    invariant start <= lines.size and is_read_from(roster.peers, lines[..start])

    peer_line = lines[start]
    rest = lines[start + 1..]
    settings = rest[..rest.find_where(line => line.words()[0] == "peer") else rest.size]
    peer = parse_peer(peer_line, settings, regions)
    proof one_more_peer(roster.peers, lines[..start], peer, peer_line, settings)
    roster.add(peer, peer_line)
    start += 1 + settings.size
  }

  roster
}

// Returns the password on each `password` line, even if `parse` would refuse the file.
pub fn passwords_in(file: [u8]) -> List<Password> {
  claim every line in input.lines(file) {
    if gives_password(line) {
      any password in result { password.equals(value_of(line)) }
    }
  }

  var passwords = List<Password>()
  for line in input.lines(file) {
    (keyword, value) = cut_setting(line)
    if keyword == "password" and not value.is_empty() {
      passwords.push(Password(line.number, value))
    }
  }

  passwords
}

// Returns the line's first word, and all the rest as its value, since a password may have spaces.
fn cut_setting(line: Line) -> ([u8], [u8]) {
  claim result.0 == line.keyword() and result.1 == value_of(line)

  keyword = line.text.words().first() else panic("a line isn't blank")
  (keyword, line.text[keyword.size..].trim())
}

fn parse_peer(peer_line: Line, settings: [Line], regions: Set<Text>) -> Peer {
  claim if succeeds {
    peer_line.keyword() == "peer" and describes(peer_line, result)
  }

  claim if succeeds { regions.has(result.region) }
  claim if succeeds {
    every line in settings { line.keyword() != "peer" and describes(line, result) }
  }

  claim if fails refusal {
    refusal.line == peer_line.number or any line in settings { refusal.line == line.number }
  }

  ["peer", word] = peer_line.words() else fail peer_line.refusal(:expected_peer)
  name = input.parse_name(word) else fail peer_line.refusal(:bad_name)

  var draft = Draft {}, seen = Set<List<u8>>()
  for at, line in settings {
    invariant every earlier in settings[..at] { seen.has(earlier.keyword()) and draft.has(earlier) }

    (keyword, _) = cut_setting(line)
    if seen.has(keyword) { fail line.refusal(:repeated_setting) }
    seen.add(keyword)
    draft.set(line, regions)
  }

  Peer {
    name,
    address: draft.address else fail peer_line.refusal(:no_address),
    as_number: draft.as_number else fail peer_line.refusal(:no_as_number),
    region: draft.region else fail peer_line.refusal(:no_region),
    hold_time: draft.hold_time,
    max_prefixes: draft.max_prefixes,
    password: draft.password.take(),
  }
}

// The settings of a peer that have been read so far.
type Draft {
  address: Addr? = none,
  as_number: AsNumber? = none,
  region: Name? = none,
  hold_time: HoldTime? = none,
  max_prefixes: PrefixLimit? = none,
  password: Password? = none,
}

fn Draft.set(edit self, line: Line, regions: Set<Text>) {
  claim if succeeds { @has(line) }
  claim if @region is some(region) { regions.has(region) or @region == old @region }
  claim if fails refusal { refusal.line == line.number }
  claim every other: Line {
    if other.keyword() != line.keyword() and (old self).has(other) { @has(other) }
  }

  (keyword, value) = cut_setting(line)
  match keyword {
    "address" => @address = parse_address(value) else fail line.refusal(:bad_address)
    "as" => @as_number = input.parse_as_number(value) else fail line.refusal(:bad_as_number)
    "region" => {
      region = input.parse_name(value) else fail line.refusal(:bad_name)
      if not regions.has(region) { fail line.refusal(:unknown_region) }
      @region = region
    }
    "hold-time" => @hold_time = parse_hold_time(value) else fail line.refusal(:bad_hold_time)
    "max-prefixes" =>
      @max_prefixes = parse_prefix_limit(value) else fail line.refusal(:bad_prefix_limit)
    "password" => {
      if value.is_empty() { fail line.refusal(:empty_password) }
      @password = Password(line.number, value)
    }
    else => fail line.refusal(:unknown_setting)
  }
}

// ::ffff:192.0.2.1 is another way to write 192.0.2.1, and mustn't pass for a second peer.
fn parse_address(word: [u8]) -> Addr? { (try addr.parse(word)).unmapped() }

fn parse_hold_time(word: [u8]) -> HoldTime? { HoldTime.of(try word.parse_digits(10)) }

fn parse_prefix_limit(word: [u8]) -> PrefixLimit? { PrefixLimit.of(try word.parse_digits(10)) }

// There's one peer for each `peer` line, in order, and each line describes the peer that it's
// under.
pub spec fn is_read_from(peers: [Peer], lines: [Line]) -> Bool {
  opaque
  peers.size == count_peer_lines(lines) and every i in 0..lines.size {
    peers.get(count_peer_lines(lines[..i + 1]) - 1) is some(peer) and describes(lines[i], peer)
  }
}

spec fn count_peer_lines(lines: [Line]) -> Int { lines.count(line => line.keyword() == "peer") }

pub spec fn gives_password(line: Line) -> Bool {
  line.keyword() == "password" and value_of(line).size > 0
}

// What follows the line's first word.
pub spec fn value_of(line: Line) -> [u8] {
  line.text[min(line.keyword().size, line.text.size)..].trim()
}

// The peer has the name, the setting or the password that the line gives.
spec fn describes(line: Line, peer: Peer) -> Bool {
  opaque
  value = value_of(line)
  match line.keyword() {
    "peer" => line.text.word_list() is [_, name] and name == peer.name
    "address" => addr.parse(value) is some(address) and address.unmapped() == peer.address
    "as" => value.parse_digits(10) == peer.as_number
    "region" => value == peer.region
    "hold-time" => peer.hold_time is some(seconds) and value.parse_digits(10) == seconds
    "max-prefixes" => peer.max_prefixes is some(limit) and value.parse_digits(10) == limit
    "password" =>
      peer.password is some(password) and password.equals(value) and password.line == line.number
    else => false
  }
}
