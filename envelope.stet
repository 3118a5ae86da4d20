// Wraps some bytes so that a reader can tell where they end, and whether they're cut short or
// damaged. An envelope is a mark, the size of the contents twice, their CRC-32, and the contents.

import crc

// The last character is the version of the format.
const mark = "BLR1"

const header_size = 24

// The contents of an envelope, and the size of the whole of it.
pub data Opened { contents: [u8], size: Size }

// Whether the input starts with an envelope that has these contents.
pub spec fn holds(input: [u8], contents: [u8]) -> Bool {
  input.size >= header_size + contents.size
    and input.starts_with(mark)
    and input.load_le64(4) == contents.size
    and input.load_le64(12) == contents.size
    and input.load_le32(20) == crc.crc32_of(0, contents)
    and input[header_size..header_size + contents.size] == contents
}

pub fn wrap(contents: [u8]) -> List<u8> {
  claim holds(result, contents) and result.size == header_size + contents.size

  var out = copy mark.bytes

  // With only one size, a change to it would move the end of what's checksummed, and would be
  // noticed nearly always instead of always.
  out.put_le64(u64(contents.size))
  out.put_le64(u64(contents.size))
  out.put_le32(crc.crc32(0, contents))
  out.extend(contents)
  out
}

// Opens the envelope at the start of the input. Returns none if it's cut short or damaged.
pub fn open(input: [u8]) -> Opened? {
  claim if result is some(opened) {
    holds(input, opened.contents) and opened.size == header_size + opened.contents.size
  }

  claim every contents: List<u8> {
    if holds(input, contents) { result is some(opened) and opened.contents == contents }
  }

  if input.size < header_size or not input.starts_with(mark) { return none }
  size = input.load_le64(4)
  if size != input.load_le64(12) or size > u64(input.size - header_size) { return none }

  contents = input[header_size..header_size + Int(size)]
  if input.load_le32(20) != crc.crc32(0, contents) { return none }
  Opened { contents, size: header_size + contents.size }
}

// An envelope opens whatever comes after it.
pub proof fn opens(contents: [u8], input: [u8]) {
  claim if input.starts_with(wrap(contents)) {
    open(input) is some(opened)
      and opened.contents == contents
      and opened.size == wrap(contents).size
  }
}

// No envelope opens if it's cut short.
pub proof fn cut_is_noticed(input: [u8], size: Size) {
  claim if open(input) is some(opened) and size < opened.size { open(input[..size]) is none }
}

// No envelope opens if one of its bytes is changed, whatever comes after it.
pub proof fn change_is_noticed(input: [u8], changed: [u8], at: Size) {
  require at < input.size == changed.size
  require every i in 0..input.size { (changed[i] == input[i]) == (i != at) }
  claim if open(input) is some(opened) and at < opened.size { open(changed) is none }

  if open(input) is some(opened) and header_size <= at < opened.size {
    crc.crc32_shows_change(0, opened.contents, at - header_size, changed[at])
    prove changed[header_size..opened.size]
      == opened.contents.with_item_at(at - header_size, changed[at])
  }
}
