// Reads and writes the paper's bit layout, highest bit first, with zeros to fill the last byte.
//
//     Share                 Counts, each relative to its parent's
//     0       00 0          n           1 number
//     1       00 1          (0, 0, r)   0 00 r       (n, 0, r)   0 11 00 n r
//     (0, r)  01 r          (0, l, 0)   0 01 l       (n, l, 0)   0 11 01 n l
//     (l, 0)  10 l          (0, l, r)   0 10 l r     (n, l, r)   0 11 1 n l r
//     (l, r)  11 l r
//
// A number is k ones, a zero and k + 2 bits. The first 4 numbers have k = 0, the next 8 have k = 1,
// and so on.
//
// A version is its counts, a stamp is its share and its counts, and a report is `report_tag` and a
// stamp.

import ./counts { Count, Counts }
import ./limits { Levels, levels_allowed }
import ./shares { Share }
import ./streams { bits_of, field }

// How many bits the narrowest and the widest numbers have after their zero.
const narrowest = 2
const widest = 63

// No stamp or version starts with this byte. Whether 001 is read as a share or as a split, counts
// come next, and 0 11 1 0 has a tree where its number should be.
const report_tag = 0b001_0_11_1_0

// ## The layout

pub spec fn share_bits(share: Share) -> [Int] {
  match share {
    :nothing => [0, 0, 0]
    :whole => [0, 0, 1]
    :split(:nothing, right) => [0, 1] + share_bits(right)
    :split(left, :nothing) => [1, 0] + share_bits(left)
    :split(left, right) => [1, 1] + share_bits(left) + share_bits(right)
  }
}

// `base` is the lowest count of the tree's parent.
pub spec fn counts_bits(tree: Counts, base: Int) -> [Int] {
  match tree {
    :flat(count) => [1] + number_bits(count - base, narrowest)
    :split(lowest, left, right) => {
      header = header_of(tree)
      on_left = if header.has_left { counts_bits(left, lowest) } else { [] }
      on_right = if header.has_right { counts_bits(right, lowest) } else { [] }
      [0] + header_bits(header, base) + on_left + on_right
    }
  }
}

// A split's header that has a tree where its number should be.
spec fn malformed_header_bits() -> [Int] { [1, 1, 1, 0] }

pub spec fn report_tag_bits() -> [Int] {
  claim result == field(report_tag, 8)

  [0, 0, 1, 0] + malformed_header_bits()
}

// What comes before a split's halves. A half is left out if it's flat at the lowest count.
data Header { lowest: Count, has_left: Bool, has_right: Bool }

spec fn header_of(tree: Counts) -> Header {
  lowest = tree.lowest()
  Header {
    lowest,
    has_left: tree.left() != :flat(lowest),
    has_right: tree.right() != :flat(lowest),
  }
}

spec fn header_bits(header: Header, base: Int) -> [Int] {
  opaque

  if header.lowest == base {
    return if not header.has_left { [0, 0] } else if not header.has_right { [0, 1] } else { [1, 0] }
  }

  halves: [Int] = if not header.has_left {
    [0, 0]
  } else if not header.has_right {
    [0, 1]
  } else {
    [1]
  }

  [1, 1] + halves + [1] + number_bits(header.lowest - base, narrowest)
}

spec fn number_bits(number: Int, width: Int) -> [Int] {
  decreases widest - width

  if not (narrowest <= width < widest) or number < 1 << width { return [0] + field(number, width) }
  [1] + number_bits(number - (1 << width), width + 1)
}

// ## Writing

pub fn write_report_tag(edit out: streams.Writer) {
  claim out.written() == (old out).written() + report_tag_bits()

  out.put(report_tag, 8)
}

pub fn write_share(edit out: streams.Writer, share: Share) {
  proved require share.is_simplest()

  claim out.written() == (old out).written() + share_bits(share)

  match share {
    :nothing => out.put(0b00_0, 3)
    :whole => out.put(0b00_1, 3)
    :split(left, right) => {
      (has_left, has_right) = (left is not :nothing, right is not :nothing)
      out.put(Int(has_left), 1)
      out.put(Int(has_right), 1)
      if has_left { write_share(edit out, left) }
      if has_right { write_share(edit out, right) }
    }
  }
}

// `base` is the lowest count of the tree's parent.
pub fn write_counts(edit out: streams.Writer, tree: Counts, base: Count = 0) {
  proved require tree.is_simplest() and base <= tree.lowest()

  claim out.written() == (old out).written() + counts_bits(tree, base)

  :split(lowest, left, right) = tree else return write_number(edit out, tree.lowest() - base)

  has_left = left is not :flat(count) or count > lowest
  has_right = right is not :flat(count) or count > lowest
  if lowest == base {
    out.put(if not has_left { 0b0_00 } else if not has_right { 0b0_01 } else { 0b0_10 }, 3)
  } else {
    if has_left and has_right {
      out.put(0b0_11_1, 4)
    } else {
      out.put(0b0_11_00 | Int(has_left), 5)
    }

    write_number(edit out, lowest - base)
  }

  if has_left { write_counts(edit out, left, lowest) }
  if has_right { write_counts(edit out, right, lowest) }
}

fn write_number(edit out: streams.Writer, number: Count) {
  spec whole = (old out).written() + [1] + number_bits(number, narrowest)

  claim out.written() == whole

  out.put(1, 1)
  var rest: Int = number, width = narrowest
  while width < widest and rest >= 1 << width {
    invariant out.written() + number_bits(rest, width) == whole

    out.put(1, 1)
    rest -= 1 << width
    width += 1
  }

  out.put(0, 1)
  write_wide_field(edit out, rest, width)
}

inline fn write_wide_field(edit out: streams.Writer, value: Int, width: Int) {
  proved require 0 <= width <= widest and 0 <= value < 1 << width

  claim out.written() == (old out).written() + field(value, width)

  if width <= 32 { return out.put(value, width) }
  (high, low) = (value >> 32, value % (1 << 32))
  proof streams.fields_join(high, width - 32, low, 32)
  out.put(high, width - 32)
  out.put(low, 32)
}

// ## Reading

// `too_deep` holds the limit that applied.
pub type DecodeError = truncated | trailing_data | malformed | count_too_large | too_deep(Size)

pub DecodeError is Shown {
  fn text(self) -> Text {
    match self {
      :truncated => "the bytes end in the middle of a tree"
      :trailing_data => "there's more data after the last tree"
      :malformed => "the bytes hold another kind of value, or a tree where a count should be"
      :count_too_large => "a count is over {Int.max_value()}"
      :too_deep(limit) => "a tree is deeper than the depth_limit of {limit}"
    }
  }
}

// A tree that wasn't written in its simplest form has only one meaning, so it's read and
// simplified.
pub type Reader { input: streams.Reader, depth_limit: Levels }

pub spec fn Reader.rest(self) -> [Int] { @input.rest() }

pub fn Reader.new(bytes: [u8], depth_limit: Size) -> Reader {
  claim result.rest() == bits_of(bytes)

  Reader { input: streams.Reader.new(bytes), depth_limit: levels_allowed(depth_limit) }
}

pub fn Reader.report_tag(edit self) fails DecodeError {
  claim succeeds == report_tag_bits().is_prefix_of((old self).rest())
  claim if succeeds { (old self).rest() == report_tag_bits() + @rest() }

  tag = @field(8)
  prove if field(tag, 8) == report_tag_bits() { tag == report_tag } by {
    streams.same_field_means_same_number(tag, report_tag, 8)
  }

  if tag != report_tag { fail :malformed }
}

// allow(deep-input): max_levels bounds it.
pub fn Reader.share(edit self, depth: Int = 0) -> Share fails DecodeError {
  decreases @depth_limit - depth

  claim if succeeds {
    result.is_simplest() and depth + result.depth() <= @depth_limit
  }

  claim @depth_limit == old @depth_limit
  claim every share: Share {
    if share_bits(share).is_prefix_of((old self).rest())
        and share.is_simplest()
        and depth + share.depth() <= @depth_limit {
      succeeds and result == share and (old self).rest() == share_bits(share) + @rest()
    }
  }

  if depth > @depth_limit { fail :too_deep(@depth_limit) }
  has_left = @flag()
  has_right = @flag()
  if not has_left and not has_right {
    return if @flag() { :whole } else { :nothing }
  }

  left = if has_left { @share(depth + 1) } else { Share.nothing }
  right = if has_right { @share(depth + 1) } else { Share.nothing }
  shares.of_halves(left, right)
}

// allow(deep-input): max_levels bounds it.
pub fn Reader.counts(edit self, base: Count = 0, depth: Int = 0) -> Counts fails DecodeError {
  decreases @depth_limit - depth

  claim if succeeds {
    result.is_simplest() and depth + result.depth() <= @depth_limit
  }

  claim @depth_limit == old @depth_limit
  claim every tree: Counts {
    if counts_bits(tree, base).is_prefix_of((old self).rest())
        and tree.is_simplest()
        and base <= tree.lowest()
        and depth + tree.depth() <= @depth_limit {
      succeeds and result == tree and (old self).rest() == counts_bits(tree, base) + @rest()
    }
  }

  // This is how the readers of stamps and of versions meet a report's tag.
  claim if ([0] + malformed_header_bits()).is_prefix_of((old self).rest()) { fails }
  claim if report_tag_bits().is_prefix_of((old self).rest()) { fails }

  if depth > @depth_limit { fail :too_deep(@depth_limit) }
  if @flag() { return :flat(@count_above(base)) }

  Header { lowest, has_left, has_right } = @header(base)
  left = if has_left { @counts(lowest, depth + 1) } else { Counts.flat(lowest) }
  right = if has_right { @counts(lowest, depth + 1) } else { Counts.flat(lowest) }
  counts.of_halves(left, right)
}

// Anything but padding is refused, since it may be a second stamp, which would be lost.
pub fn Reader.finish(edit self) fails DecodeError {
  spec rest = (old self).rest()

  claim succeeds == (rest.size < 8 and rest == field(0, rest.size))

  padding = @input.remaining()
  if padding >= 8 or @field(padding) != 0 { fail :trailing_data }
}

inline fn Reader.header(edit self, base: Count) -> Header fails DecodeError {
  claim every header: Header {
    if header_bits(header, base).is_prefix_of((old self).rest())
        and header.lowest >= base
        and (header.has_left or header.has_right) {
      succeeds and result == header and (old self).rest() == header_bits(header, base) + @rest()
    }
  }

  claim if malformed_header_bits().is_prefix_of((old self).rest()) { fails }

  tag = @field(2)
  var has_left = tag != 0b00, has_right = tag != 0b01, lowest = base
  if tag == 0b11 {
    if not @flag() {
      has_left = @flag()
      has_right = not has_left
    }

    if not @flag() { fail :malformed }
    lowest = @count_above(base)
  }

  Header { lowest, has_left, has_right }
}

fn Reader.count_above(edit self, base: Count) -> Count fails DecodeError {
  spec start = (old self).rest()

  claim every count: Count {
    if count >= base and number_bits(count - base, narrowest).is_prefix_of(start) {
      succeeds and result == count and start == number_bits(count - base, narrowest) + @rest()
    }
  }

  var total = i128(base), width = narrowest
  while @flag() {
    invariant total == base + (1 << width) - (1 << narrowest)
    invariant width - narrowest <= start.size and @rest() == start[width - narrowest..]
    invariant every count: Count {
      if count >= base and number_bits(count - base, narrowest).is_prefix_of(start) {
        count >= total
          and number_bits(count - base, narrowest)
            == start[..width - narrowest] + number_bits(count - Int(total), width)
      }
    }

    if width == widest { fail :count_too_large }
    total += i128(1 << width)
    width += 1
  }

  total += i128(@wide_field(width))
  Count.of(total) else fail DecodeError.count_too_large
}

inline fn Reader.wide_field(edit self, width: Int) -> Int fails DecodeError {
  proved require 0 <= width <= widest

  claim fails == ((old self).rest().size < width)
  claim if succeeds {
    0 <= result < 1 << width and (old self).rest() == field(result, width) + @rest()
  }

  claim every value: Int {
    if 0 <= value < 1 << width and field(value, width).is_prefix_of((old self).rest()) {
      succeeds and result == value
    }
  } by {
    if succeeds { streams.same_field_means_same_number(result, value, width) }
  }

  if width <= 32 { return @field(width) }
  high = @field(width - 32)
  low = @field(32)
  proof streams.fields_join(high, width - 32, low, 32)
  (high << 32) + low
}

inline fn Reader.flag(edit self) -> Bool fails DecodeError {
  claim fails == (old self).rest().is_empty()
  claim if succeeds { (old self).rest() == [Int(result)] + @rest() }

  @field(1) == 1
}

inline fn Reader.field(edit self, width: streams.Width) -> Int fails DecodeError {
  @input.next(width) else fail DecodeError.truncated
}
