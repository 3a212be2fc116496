import ./customers
import ./peers
import ./scheme

table Sample | text: Str {
  peer       | "peer a \{"
  setting    | "  as 1"
  rule       | "    from b tag 1:2 prepend 3"
  end        | "}"
  blank      | ""
}

fn file_of(samples: [Sample]) -> Text { samples.map(sample => "{sample.text}\n").join("") }

test "apart from its headers, it's the library's unified diff" (
  before: List<Sample>,
  after: List<Sample>,
) {
  (previous, current) = (file_of(before), file_of(after))
  store = syntax.Store("vault")
  published = scheme.parse("regions r")
  roster = peers.parse("peer a\naddress ::1\nas 1\nregion r", published.regions)
  vocabulary = Vocabulary(published, roster, customers.parse("customer b", published), store)
  described = describe(previous, current, store, Scanner([]), vocabulary)
  header = if before == after { "" } else { "--- previous\n+++ new\n" }
  expect described.replace("@@ peer a \{", "@@")
    == concat([header, diff.unified(previous, current, 3)])
}
