test "the format, worked by hand" {
  size: List<u8> = [9, 0, 0, 0, 0, 0, 0, 0]
  checksum: List<u8> = [0x26, 0x39, 0xf4, 0xcb]
  expect wrap("123456789") == concat(["BLR1", size, size, checksum, "123456789"])
}

test "an envelope opens, whatever follows it" (contents: List<u8>, rest: List<u8>) {
  wrapped = wrap(contents)
  expect open(wrapped + rest) == Opened { contents, size: wrapped.size }
}

test "an envelope that's cut short doesn't open" (contents: List<u8>) {
  wrapped = wrap(contents)
  for size in 0..wrapped.size { expect open(wrapped[..size]) is none }
}

test "an envelope with a changed byte doesn't open" (contents: List<u8>, rest: List<u8>, by: u8) {
  wrapped = wrap(contents)
  for at in 0..wrapped.size {
    var changed = wrapped + rest
    changed[at] ^= by
    expect (open(changed) is none) == (by != 0)
  }
}

test "a forged size doesn't open, however large" {
  size = each(u64(1), 1 << 56, 1 << 63, u64.max_value() - 23, u64.max_value()).le_bytes()
  expect open(concat(["BLR1", size, size, [0; 4]])) is none
}

test "zeros, such as a power cut can leave, don't open" { expect open([0; 100]) is none }
