// Lists the set bits of a mask. A loop that stopped at the last one would be mispredicted each
// time.
import masks

// Adds `base` to each bit's position, stores those from positions[count] on, and returns the new
// count. It works in groups, so it may overwrite a few more.
pub inline fn append(
  edit positions: [u32],
  count: Size,
  base: Size,
  mask: u64,
  group: Size,
) -> Size {
  var rest = mask, next = count
  loop {
    edit out = positions[next..next + group]
    for k in 0..group {
      out[k] = u32(base + rest.trailing_zeros())
      rest = masks.clear_first_set_bit(rest)
    }

    if rest == 0 { return count + mask.count_ones() }
    next += group
  }
}
