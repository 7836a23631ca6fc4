// Reads and writes the paper's bit layout, highest bit first, with zeros to fill the last byte.
//
//     Share                 Counts, each relative to its parent's
//     0       00 0          n           1 number
//     1       00 1          (0, 0, r)   0 00 r       (n, 0, r)   0 11 00 n r
//     (0, r)  01 r          (0, l, 0)   0 01 l       (n, l, 0)   0 11 01 n l
//     (l, 0)  10 l          (0, l, r)   0 10 l r     (n, l, r)   0 11 1 n l r
//     (l, r)  11 l r
//
// A number is k ones, a zero and k + 2 bits. The first 4 numbers have k = 0, the next 8 have k = 1,
// and so on.

import ./counts { Count, Counts }
import ./shares { Share }
import ./streams { bits_of, field }

// How many bits the narrowest and the widest numbers have after their zero.
const narrowest = 2
const widest = 63

// Trees are walked by recursion, so without a limit a small message from outside could use up the
// stack. This many levels take about a sixth of a native program's.
pub const max_levels = 10_000

type Levels = Int where 0 <= it <= max_levels

// ## The layout

pub spec fn share_bits(share: Share) -> [Int] {
  match share {
    :nothing => [0, 0, 0]
    :whole => [0, 0, 1]
    :split(:nothing, right) => [0, 1] + share_bits(right)
    :split(left, :nothing) => [1, 0] + share_bits(left)
    :split(left, right) => [1, 1] + share_bits(left) + share_bits(right)
  }
}

// ## Writing

pub fn write_share(edit out: streams.Writer, share: Share) {
  proved require share.is_simplest()

  claim out.written() == (old out).written() + share_bits(share)

  match share {
    :nothing => out.put(0b00_0, 3)
    :whole => out.put(0b00_1, 3)
    :split(left, right) => {
      (has_left, has_right) = (left is not :nothing, right is not :nothing)
      out.put(Int(has_left), 1)
      out.put(Int(has_right), 1)
      if has_left { write_share(edit out, left) }
      if has_right { write_share(edit out, right) }
    }
  }
}

// `base` is the lowest count of the tree's parent.
pub fn write_counts(edit out: streams.Writer, tree: Counts, base: Count = 0) {
  proved require tree.is_simplest() and base <= tree.lowest()

  :split(lowest, left, right) = tree else return write_number(edit out, tree.lowest() - base)

  has_left = left is not :flat(count) or count > lowest
  has_right = right is not :flat(count) or count > lowest
  if lowest == base {
    out.put(if not has_left { 0b0_00 } else if not has_right { 0b0_01 } else { 0b0_10 }, 3)
  } else {
    if has_left and has_right {
      out.put(0b0_11_1, 4)
    } else {
      out.put(0b0_11_00 | Int(has_left), 5)
    }

    write_number(edit out, lowest - base)
  }

  if has_left { write_counts(edit out, left, lowest) }
  if has_right { write_counts(edit out, right, lowest) }
}

fn write_number(edit out: streams.Writer, number: Count) {
  out.put(1, 1)
  var rest: Int = number, width = narrowest
  while width < widest and rest >= 1 << width {
    out.put(1, 1)
    rest -= 1 << width
    width += 1
  }

  out.put(0, 1)
  if width > 32 { out.put(rest >> 32, width - 32) }
  out.put(rest % (1 << 32), min(width, 32))
}

// ## Reading

// `too_deep` holds the limit that applied.
pub type DecodeError = truncated | trailing_data | malformed | count_too_large | too_deep(Size)

pub DecodeError is Shown {
  fn text(self) -> Text {
    match self {
      :truncated => "the bytes end in the middle of a tree"
      :trailing_data => "there's more data after the last tree"
      :malformed => "there's a tree where a count should be"
      :count_too_large => "a count is over {Int.max_value()}"
      :too_deep(limit) => "a tree is deeper than the depth_limit of {limit}"
    }
  }
}

// A tree that wasn't written in its simplest form has only one meaning, so it's read and
// simplified.
pub type Reader { input: streams.Reader, depth_limit: Levels }

pub spec fn Reader.rest(self) -> [Int] { @input.rest() }

pub fn Reader.new(bytes: [u8], depth_limit: Size) -> Reader {
  claim result.rest() == bits_of(bytes)

  Reader { input: streams.Reader.new(bytes), depth_limit: min(depth_limit, max_levels) }
}

// allow(deep-input): max_levels bounds it.
pub fn Reader.share(edit self, depth: Int = 0) -> Share fails DecodeError {
  decreases @depth_limit - depth

  claim if succeeds {
    result.is_simplest() and depth + result.depth() <= @depth_limit
  }

  claim @depth_limit == old @depth_limit
  claim every share: Share {
    if share_bits(share).is_prefix_of((old self).rest())
        and share.is_simplest()
        and depth + share.depth() <= @depth_limit {
      succeeds and result == share and (old self).rest() == share_bits(share) + @rest()
    }
  }

  if depth > @depth_limit { fail :too_deep(@depth_limit) }
  has_left = @flag()
  has_right = @flag()
  if not has_left and not has_right {
    return if @flag() { :whole } else { :nothing }
  }

  left = if has_left { @share(depth + 1) } else { Share.nothing }
  right = if has_right { @share(depth + 1) } else { Share.nothing }
  shares.of_halves(left, right)
}

// allow(deep-input): max_levels bounds it.
pub fn Reader.counts(edit self, base: Count = 0, depth: Int = 0) -> Counts fails DecodeError {
  decreases @depth_limit - depth

  claim if succeeds {
    result.is_simplest() and depth + result.depth() <= @depth_limit
  }

  claim @depth_limit == old @depth_limit

  if depth > @depth_limit { fail :too_deep(@depth_limit) }
  if @flag() { return :flat(@count_above(base)) }

  tag = @field(2)
  var has_left = tag != 0b00, has_right = tag != 0b01, lowest = base
  if tag == 0b11 {
    if not @flag() {
      has_left = @flag()
      has_right = not has_left
    }

    if not @flag() { fail :malformed }
    lowest = @count_above(base)
  }

  left = if has_left { @counts(lowest, depth + 1) } else { Counts.flat(lowest) }
  right = if has_right { @counts(lowest, depth + 1) } else { Counts.flat(lowest) }
  counts.of_halves(left, right)
}

// Anything but padding is refused, since it may be a second stamp, which would be lost.
pub fn Reader.finish(edit self) fails DecodeError {
  padding = @input.remaining()
  if padding >= 8 or @field(padding) != 0 { fail :trailing_data }
}

fn Reader.count_above(edit self, base: Count) -> Count fails DecodeError {
  var total = i128(base), width = narrowest
  while @flag() {
    invariant total == base + (1 << width) - (1 << narrowest)

    if width == widest { fail :count_too_large }
    total += i128(1 << width)
    width += 1
  }

  if width > 32 { total += i128(@field(width - 32) << 32) }
  total += i128(@field(min(width, 32)))
  Count.of(total) else fail DecodeError.count_too_large
}

fn Reader.flag(edit self) -> Bool fails DecodeError {
  claim fails == (old self).rest().is_empty()
  claim if succeeds { (old self).rest() == [Int(result)] + @rest() }

  @field(1) == 1
}

fn Reader.field(edit self, width: streams.Width) -> Int fails DecodeError {
  @input.next(width) else fail DecodeError.truncated
}
