fn two_terms() -> List<u8> { List.filled_by(2 * term_size, i => u8.wrap(i * 7)) }

test "the container, with a checksum from zlib" {
  expect wrap([]) == ['L', 'U', 'S', 1, 0xc3, 0xea, 0x60, 0x7c]
}

test "unwrapping undoes wrapping" {
  terms = two_terms()
  size = each(0, 1, 2) * term_size
  expect unwrap(wrap(terms[..size])) == terms[..size]
}

test "bytes that are cut short anywhere are refused" {
  bytes = wrap(two_terms())
  for size in 0..bytes.size { expect unwrap(bytes[..size]) fails _ }
}

test "any flipped bit is refused" {
  var bytes = wrap(two_terms())
  for bit in 0..8 * bytes.size {
    bytes[bit / 8] ^= u8(1) << (bit % 8)
    expect unwrap(bytes) fails _
    bytes[bit / 8] ^= u8(1) << (bit % 8)
  }
}

test "a failure says what's wrong" {
  expect unwrap("P6 1 1 255") fails :not_luster
  expect unwrap(['L', 'U', 'S', 2]) fails :unknown_version(2)
  expect unwrap(wrap([]) + [0]) fails :wrong_size
  expect unwrap(['L', 'U', 'S', 1, 0, 0, 0, 0]) fails :bad_checksum
}
