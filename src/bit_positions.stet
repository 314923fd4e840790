// Lists the set bits of a mask. A loop that stopped at the last one would be mispredicted each
// time.
import masks

// Adds `base` to each bit's position, stores those from positions[count] on, and returns the new
// count. It works in groups, so it may overwrite a few more.
pub inline fn append(
  edit positions: [u32],
  count: Size,
  base: Size,
  mask: u64,
  group: Size,
) -> Size {
  proved require 0 < group and count + 64 + group <= positions.size and base + 64 < 1 << 32
  claim never panics
  claim count <= result <= count + 64
  claim every i in 0..count { positions[i] == (old positions)[i] }
  claim lists_bits(positions, count, result, base, mask, 64)

  var rest = mask, next = count
  spec var listed = count
  spec var from = 0
  loop {
    invariant listed == next and every i in 0..count { positions[i] == (old positions)[i] }
    invariant is_left(rest, mask, from, listed - count)
    invariant lists_bits(positions, count, listed, base, mask, from)

    for k in 0..group {
      invariant listed <= next + k and (rest == 0 or listed == next + k)
      invariant every i in 0..count { positions[i] == (old positions)[i] }
      invariant is_left(rest, mask, from, listed - count)
      invariant lists_bits(positions, count, listed, base, mask, from)

      bit = masks.first_set_bit(rest)
      positions[next..next + group][k] = u32(base + bit)
      proof one_less(rest)
      spec listed += Int(rest != 0)
      spec from = min(bit + 1, 64)
      rest = masks.clear_first_set_bit(rest)
    }

    if rest == 0 { return count + mask.count_ones() }
    next += group
  }
}

// Whether positions[first..end] are just the mask's set bits below `limit`, in order.
pub spec fn lists_bits(
  positions: [u32],
  first: Int,
  end: Int,
  base: Int,
  mask: u64,
  limit: Int,
) -> Bool {
  0 <= first <= end <= positions.size
    and (every i in first..end {
      positions[i] < base + limit and has_bit(mask, positions[i] - base)
    })
    and (every j in first..end {
      every i in first..j { positions[i] < positions[j] }
    })
    and every k in 0..limit {
      if has_bit(mask, k) {
        any i in first..end { positions[i] == base + k }
      }
    }
}

// Whether `rest` has the mask's bits from this one up, and `passed` are below it.
spec fn is_left(rest: u64, mask: u64, from: Int, passed: Int) -> Bool {
  0 <= passed <= from <= 64
    and passed + rest.count_ones() == mask.count_ones()
    and every k in 0..64 { has_bit(rest, k) == (k >= from and has_bit(mask, k)) }
}

proof fn one_less(mask: u64) {
  claim masks.clear_first_set_bit(mask).count_ones() == mask.count_ones() - Int(mask != 0)
}
