// Steps in the proof that the list of peers is read in full.
part of peers

// The draft has the setting that the line gives.
spec fn Draft.has(self, line: Line) -> Bool {
  value = value_of(line)
  match line.keyword() {
    "address" => addr.parse(value) is some(address) and @address == address.unmapped()
    "as" => @as_number is some(number) and value.parse_digits(10) == number
    "region" => @region is some(region) and value == region
    "hold-time" => @hold_time is some(seconds) and value.parse_digits(10) == seconds
    "max-prefixes" => @max_prefixes is some(limit) and value.parse_digits(10) == limit
    "password" =>
      @password is some(password) and password.equals(value) and password.line == line.number
    else => false
  }
}

// Reading one more block of lines adds one peer, and leaves the earlier lines with their peers.
proof fn one_more_peer(
  peers: [Peer],
  lines: [Line],
  peer: Peer,
  peer_line: Line,
  settings: [Line],
) {
  require is_read_from(peers, lines)
  require peer_line.keyword() == "peer" and describes(peer_line, peer)
  require every line in settings { line.keyword() != "peer" and describes(line, peer) }
  claim is_read_from(peers + [peer], lines + [peer_line] + settings)

  prove count_peer_lines(settings) == 0
}
