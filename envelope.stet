// Wraps a save's contents, so that other bytes, a later format and damage can be told apart.
//
// A save is the mark, its format (4 bytes), its whole size (8), the contents, and a CRC-32 (4) of
// all that's between the mark and itself. Numbers are big-endian. Every later format has to keep
// this envelope, or this release would call its saves damaged.
//
// Format 2 added the count of estimates. That field has a default, so both formats are read alike.

must not panic

import crc

const mark = "SUSTAIND"
const format = 2
const format_at = 8
const size_at = 12
const contents_at = 20
const checksum_size = 4

pub type RestoreError = not_a_save | later_format | damaged

RestoreError is Shown {
  fn text(self) -> Text {
    match self {
      :not_a_save => "these bytes aren't a saved tracker"
      :later_format => "this save is in a later format than this release can read"
      :damaged => "this save is damaged"
    }
  }
}

pub fn wrap(contents: [u8]) -> List<u8> {
  claim is_well_formed(result) and contents_of(result) == contents
  claim big_endian(result[format_at..size_at]) == format

  var save = copy mark.bytes
  save.put_be32(format)
  save.put_be64(u64(contents_at + contents.size + checksum_size))
  save.extend(contents)
  save.put_be32(crc.crc32(0, save[format_at..]))
  save
}

pub fn unwrap(save: [u8]) -> [u8] fails RestoreError {
  claim succeeds == is_well_formed(save)
  claim if succeeds { result == contents_of(save) }

  is_marked = save.starts_with(mark)
  if not is_intact(save) {
    is_cut_in_mark = not save.is_empty() and mark.bytes.starts_with(save)
    fail if is_marked or is_cut_in_mark { :damaged } else { :not_a_save }
  }

  // The checksum leaves out the mark, so that a save with a damaged mark is still known for one.
  if not is_marked { fail :damaged }
  if save.be32(format_at) is some(found) and found > format { fail :later_format }
  if save.be32(format_at) == 0 { fail :damaged }
  save[contents_at..save.size - checksum_size]
}

// The size catches every cut or addition, and the checksum every change to one byte.
fn is_intact(save: [u8]) -> Bool {
  checksum_at = save.size - checksum_size
  checksum_at >= contents_at
    and save.be64(size_at) == u64(save.size)
    and save.be32(checksum_at) == crc.crc32(0, save[format_at..checksum_at])
}

// The rest of this file is only for the proofs, and is never compiled.

pub spec fn is_well_formed(save: [u8]) -> Bool {
  checksum_at = save.size - checksum_size
  checksum_at >= contents_at
    and save[..format_at] == mark.bytes
    and 1 <= big_endian(save[format_at..size_at]) <= format
    and big_endian(save[size_at..contents_at]) == save.size
    and big_endian(save[checksum_at..]) == crc.crc32_of(0, save[format_at..checksum_at])
}

pub spec fn contents_of(save: [u8]) -> [u8] {
  if is_well_formed(save) { save[contents_at..save.size - checksum_size] } else { [] }
}

// Whether `other` is `save` cut short, lengthened or with one byte changed.
pub spec fn is_damaged_copy(other: [u8], save: [u8]) -> Bool {
  if other.size != save.size { return other.is_prefix_of(save) or save.is_prefix_of(other) }
  any at in 0..save.size {
    other[at] != save[at] and other == save.with_item_at(at, other[at])
  }
}

pub proof fn damage_shows(other: [u8], save: [u8]) {
  require is_well_formed(save) and is_damaged_copy(other, save)
  claim not is_well_formed(other)

  if other.size == save.size {
    prove every at in 0..save.size {
      if other[at] != save[at] { not is_well_formed(save.with_item_at(at, other[at])) }
    } by {
      change_shows(save, at, other[at])
    }
  }
}

proof fn change_shows(save: [u8], at: Int, byte: u8) {
  spec changed = save.with_item_at(at, byte)
  spec checksum_at = save.size - checksum_size
  spec checked = save[format_at..checksum_at]

  require is_well_formed(save) and 0 <= at < save.size and byte != save[at]

  claim not is_well_formed(changed)

  if format_at <= at < checksum_at { crc.crc32_shows_change(0, checked, at - format_at, byte) }
}
