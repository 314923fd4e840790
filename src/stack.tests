test "a stack ends at the top unless sp says otherwise" {
  whole = Stack(8)
  expect whole.address_of(0) == 0x7fff_fff8 and whole.word_count == 2 and whole.base_slot() == 1
  expect Stack(8, sp: 0x7fff_fff0).base_slot() == 3
}

test "a stack that the machine couldn't have is refused" {
  expect Stack(0) fails :empty
  expect Stack(7) fails :unaligned
  expect Stack(8, sp: 0x7fff_0001) fails :unaligned
  expect Stack(8, sp: 0x7fff_fffc) fails :out_of_range
  expect Stack(8, sp: 0x7eff_fffc) fails :out_of_range
}

fn linked_slot(frame_link: u32) -> Size? { Stack(16).slot_after_link(frame_link) }

test linked_slot {
  0x7fff_ffec => none
  0x7fff_fff0 => 1
  0x7fff_fff1 => none
  0x7fff_fff8 => 3
  0x7fff_fffc => none
  0xffff_fffc => none
}
