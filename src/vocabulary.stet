// The words that a diff may repeat from the previous output. A name or a number that's no longer in
// the inputs can't be told from a retired password, so it isn't one of them.
import addr
import ./customers { Customers }
import ./peers { Roster }
import ./scheme { Scheme }
import ./syntax
import ./tag

// This is too short for a password, and long enough for a usual hold time.
const max_harmless_digits = 3

pub type Vocabulary { known: Set<List<u8>> }

pub fn Vocabulary.new(
  published: Scheme,
  roster: Roster,
  customers: Customers,
  store: syntax.Store,
) -> Vocabulary {
  var known = Set<List<u8>>()
  for keyword in syntax.keywords { known.add(keyword.bytes) }
  for region in published.regions { known.add(region.bytes) }
  for _, meaning in published.meanings {
    if meaning.action is :prepend(times) { known.add("{times}".bytes) }
  }

  for customer, _ in customers.allowed { known.add(customer.bytes) }
  for peer in roster.peers {
    known.add(peer.name.bytes)
    known.add(store.reference(peer.name).bytes)
    known.add("{peer.as_number}".bytes)
    if peer.hold_time is some(seconds) { known.add("{seconds}".bytes) }
    if peer.max_prefixes is some(limit) { known.add("{limit}".bytes) }
  }

  Vocabulary { known }
}

// Any address or tag counts, since those tell a reviewer which peer or rule has gone.
pub fn Vocabulary.has(self, word: [u8]) -> Bool {
  claim result == @allows(word)

  @known.has(word)
    or addr.parse(word) is not none
    or tag.parse(word) is not none
    or (word.size <= max_harmless_digits and word.parse_digits(10) is not none)
}

pub spec fn Vocabulary.allows(self, word: [u8]) -> Bool {
  opaque
  @known.has(word)
    or addr.parse_spec(word) is not none
    or (any colon in 0..word.size { tag.is_tag_joined_at(word, colon) })
    or (1 <= word.size <= 3 and word.all(byte => '0' <= byte <= '9'))
}
