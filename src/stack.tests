fn zeros(size: Size) -> List<u8> { List.filled(size, u8(0)) }

test "a stack ends at the top unless sp says otherwise" {
  whole = Stack([1, 0, 0, 0, 2, 1, 0, 0])
  expect whole.address_of(0) == 0x7fff_fff8 and whole.word(1) == 0x102 and whole.base_slot() == 1
  expect Stack(zeros(8), sp: 0x7fff_fff0).base_slot() == 3
}

test "a stack that the machine couldn't have is refused" {
  expect Stack([]) fails :empty
  expect Stack(zeros(7)) fails :unaligned
  expect Stack(zeros(8), sp: 0x7fff_0001) fails :unaligned
  expect Stack(zeros(8), sp: 0x7fff_fffc) fails :out_of_range
  expect Stack(zeros(8), sp: 0x7eff_fffc) fails :out_of_range
}

fn linked_slot(frame_link: u32) -> Size? { Stack(zeros(16)).slot_after_link(frame_link) }

test linked_slot {
  0x7fff_ffec => none
  0x7fff_fff0 => 1
  0x7fff_fff1 => none
  0x7fff_fff8 => 3
  0x7fff_fffc => none
  0xffff_fffc => none
}
