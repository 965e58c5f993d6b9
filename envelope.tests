import codec

test "what's wrapped is unwrapped" (version: u32, body: List<u8>) {
  wrapped = wrap(version, body)
  expect unwrap(wrapped) is some(found) and found.version == version and found.body == body
}

test "the header is a checksum, a size and a version" {
  expect codec.hex(wrap(1, "ab")) == "31086142" + "1200000000000000" + "01000000" + "6162"
}

test "bytes that are cut short or lengthened are damaged" (body: List<u8>, more: u8) {
  wrapped = wrap(1, body)
  for size in 0..wrapped.size { expect unwrap(wrapped[..size]) is none }
  expect unwrap(wrapped + [more]) is none
}

test "a change to any byte is damage, even one in the header" {
  var wrapped = wrap(1, "abc")
  wrapped[each(0..19)] ^= u8(each(1..256))
  expect unwrap(wrapped) is none
}
