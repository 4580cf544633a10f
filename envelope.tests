// Returns a save of "abc" that says it's in another format.
fn in_format(other: u32) -> List<u8> {
  save = wrap("abc")
  checked = concat([other.be_bytes(), save[size_at..save.size - checksum_size]])
  concat([mark, checked, crc.crc32(0, checked).be_bytes()])
}

test "what's wrapped is unwrapped" (contents: List<u8>) {
  expect unwrap(wrap(contents)) == contents
}

test "other bytes aren't a save" {
  expect unwrap(each("", "hello", "SUSTAINED EFFORT, BUT NOT A SAVE")) fails :not_a_save
  expect unwrap(List.filled(each(1, 24, 100), u8(0))) fails :not_a_save
}

test "a later format is told from damage" {
  expect unwrap(in_format(each(1, 2))) == "abc".bytes
  expect unwrap(in_format(each(3, u32.max_value()))) fails :later_format
  expect unwrap(in_format(0)) fails :damaged
}

test "a save that's cut, lengthened or changed is damaged" {
  save = wrap("abc")
  for size in 1..save.size { expect unwrap(save[..size]) fails :damaged }
  expect unwrap(save + save) fails :damaged
  for at in 0..save.size {
    var changed = copy save
    changed[at] ^= 2
    expect unwrap(changed) fails :damaged
  }
}
