import system

// The search for passwords relies on this, and so does whoever looks one up.
test "a reference decodes to the very bytes that were typed" (typed: List<u8>) {
  reference = Store(system.decode_file_name(typed)).reference("ams-1")
  (place, name) = reference.cut('#')
  expect place.bytes.percent_decode() == typed and name == "ams-1"
}
