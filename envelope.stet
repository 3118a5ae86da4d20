// Wraps some bytes so that a reader can tell where they end, and whether they're cut short or
// damaged. An envelope is a mark, the size of the contents twice, their CRC-32, and the contents.

import crc

// The last character is the version of the format.
const mark = "BLR1"

const header_size = 24

// The contents of an envelope, and the size of the whole of it.
pub data Opened { contents: [u8], size: Size }

pub fn wrap(contents: [u8]) -> List<u8> {
  var out = copy mark.bytes

  // With only one size, a change to it would move the end of what's checksummed, and would be
  // noticed nearly always instead of always.
  out.put_le64(u64(contents.size))
  out.put_le64(u64(contents.size))
  out.put_le32(crc.crc32(0, contents))
  out.extend(contents)
  out
}

// Opens the envelope at the start of the input. Returns none if it's cut short or damaged.
pub fn open(input: [u8]) -> Opened? {
  if input.size < header_size or not input.starts_with(mark) { return none }
  size = input.load_le64(4)
  if size != input.load_le64(12) or size > u64(input.size - header_size) { return none }

  contents = input[header_size..header_size + Int(size)]
  if input.load_le32(20) != crc.crc32(0, contents) { return none }
  Opened { contents, size: header_size + contents.size }
}
