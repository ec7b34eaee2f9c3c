// What goes around the contents of a save, so that damage to it is noticed. In order, a save has:
// - the version of its form, in 4 bytes
// - the size of its contents, in 8 bytes
// - the contents
// - the CRC-32 of all that, in 4 bytes.
// The numbers are little-endian on every machine.

import crc

// Raise this when a saved type changes, and go on reading the earlier versions.
const version = 2

const head_size = 12
const checksum_size = 4

pub fn wrap(contents: [u8]) -> List<u8> {
  claim is_intact(result) and contents_of(result) == contents

  var save = List<u8>()
  save.put_le32(version)
  save.put_le64(u64(contents.size))
  save.extend(contents)
  save.put_le32(crc.crc32(0, save))
  save
}

// The contents, unless the save is damaged or of an unknown version.
pub fn unwrap(save: [u8]) -> [u8]? {
  claim (result is not none) == is_intact(save)
  claim if result is some(contents) { contents == contents_of(save) }

  end = save.size - checksum_size
  is_known = save.le32(0) is some(its_version) and 1 <= its_version <= version
  if end < head_size or not is_known or save.le64(4) != u64(end - head_size) { return none }

  if save.le32(end) == crc.crc32(0, save[..end]) { save[head_size..end] } else { none }
}

pub spec fn is_intact(save: [u8]) -> Bool {
  save.size >= 16
    and (save.le32(0) == 1 or save.le32(0) == 2)
    and save.le64(4) is some(size)
    and size == save.size - 16
    and save.le32(save.size - 4) == crc.crc32_of(0, save[..save.size - 4])
}

pub spec fn contents_of(save: [u8]) -> [u8] {
  if save.size < 16 { [] } else { save[12..save.size - 4] }
}

// A save that's cut short, or has anything added at its end, is never taken for a whole one.
pub proof fn a_change_of_size_shows(shorter: [u8], longer: [u8]) {
  require shorter.size < longer.size and shorter == longer[..shorter.size]
  claim not (is_intact(shorter) and is_intact(longer))
}

// Nor is one with any one byte changed.
pub proof fn a_changed_byte_shows(save: [u8], at: Int, byte: u8) {
  require is_intact(save) and 0 <= at < save.size and byte != save[at]
  claim not is_intact(save.with_item_at(at, byte))

  end = save.size - 4
  if at < end { crc.crc32_shows_change(0, save[..end], at, byte) }
}
