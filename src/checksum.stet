// A ledger's file is a tag, the CRC-32 of its contents, and then the contents.
import crc

const tag: [u8; 6] = ['P', 'L', 'A', 'Y', 'S', '1']
const header_size = 10

// Older files are just their contents, and all begin with these bytes. Both differ from the tag's,
// so one changed byte can't make a file pass for an older one.
const older_start: [u8; 2] = [0x87, 0xea]

pub fn add(contents: [u8]) -> List<u8> {
  claim is_file_of(result, contents)

  concat([tag, crc.crc32(0, contents).be_bytes(), contents])
}

// Returns none if the file is damaged. An older one can't be checked.
pub fn verified(file: [u8]) -> [u8]? {
  if file.starts_with(older_start) { return file }
  if not file.starts_with(tag) { return none }
  sum = try file.be32(tag.size)
  contents = file[header_size..]
  if crc.crc32(0, contents) == sum { contents } else { none }
}

spec fn is_file_of(file: [u8], contents: [u8]) -> Bool {
  file.size >= header_size
    and file[..tag.size] == tag
    and file.be32(tag.size) == crc.crc32_of(0, contents)
    and file[header_size..] == contents
}

pub proof fn sound_file_is_read(contents: [u8]) { claim verified(add(contents)) == contents }

pub proof fn changed_byte_is_refused(contents: [u8], damaged: [u8], at: Int, byte: u8) {
  require 0 <= at < add(contents).size, byte != add(contents)[at]
  require damaged == add(contents).with_item_at(at, byte)
  claim verified(damaged) is none

  if at >= header_size {
    // A CRC-32 changes with any one byte, however long the contents are.
    crc.crc32_shows_change(0, contents, at - header_size, byte)
  }
}
