// The start of page 0: a magic word, the header's checksum, the header and then a random stamp.
//
// Each new header gets a new stamp, so that no two stores or states of one start alike, even if
// they have the same trees. Earlier versions ignore it, and write zeros there.
import crc
import cursor

pub const size = 256

const magic = "famtree1"
const stamp_size = 16

pub fn stamped(header: [u8]) -> List<u8> {
  var page = concat([magic, crc.crc32c(0, header).le_bytes()])
  cursor.put_length_prefixed(edit page, header)
  page.extend(Random.bytes(stamp_size))
  if page.size > size { panic("the header fits in the smallest page") }
  page
}

// Returns none if the page is garbled.
pub fn header_in(page: [u8]) -> List<u8>? {
  var input = cursor.new(try page.strip_prefix(magic))
  checksum = input.le32() catch _ { return none }
  header = input.length_prefixed() catch _ { return none }
  if crc.crc32c(0, header) == checksum { header } else { none }
}

// Whether writing `after` over `before` could have left `page`. A write that's cut short leaves
// some of each, and a power cut may garble it.
pub fn may_be_between(page: [u8], before: [u8], after: [u8]) -> Bool {
  for at, byte in page {
    if byte != before.get(at) and byte != after.get(at) { return header_in(page) is none }
  }

  true
}
