// Reads and writes fields of a few bits, highest bit first.
//
// cursor/bits does that too, but its Writer claims nothing about what it writes. These describe a
// stream as a list of ones and zeros, so that a format can be proved to read back.

part proofs/streams

import cursor/bits

pub type Width = Int where 0 <= it <= 32

// The lowest `width` bits of a number.
pub spec fn field(value: Int, width: Int) -> [Int] {
  claim result.size == max(width, 0)

  if width <= 0 { [] } else { field(value / 2, width - 1) + [value % 2] }
}

pub spec fn bits_of(bytes: [u8]) -> [Int] {
  claim result.size == 8 * bytes.size

  last = bytes.last() else return []
  bits_of(bytes[..bytes.size - 1]) + field(Int(last), 8)
}

// The bits, and then enough zeros to fill the last byte.
pub spec fn padded(stream: [Int]) -> [Int] { stream + field(0, (8 - stream.size % 8) % 8) }

// ## Writing

// `pending` holds the `count` bits that don't yet fill a byte.
pub type Writer { bytes: List<u8>, pending: Int, count: Int }
  claim 0 <= @count < 8 and 0 <= @pending < 1 << @count

pub spec fn Writer.written(self) -> [Int] { bits_of(@bytes) + field(@pending, @count) }

pub fn Writer.new() -> Writer {
  claim result.written().is_empty()

  Writer { bytes: [], pending: 0, count: 0 }
}

pub inline fn Writer.put(edit self, value: Int, width: Width) {
  proved require 0 <= value < 1 << width

  claim @written() == (old self).written() + field(value, width)

  var pending = (@pending << width) + value, count = @count + width
  proof fields_join(@pending, @count, value, width)
  while count >= 8 {
    invariant 0 <= count < 40 and 0 <= pending < 1 << count
    invariant bits_of(@bytes) + field(pending, count) == (old self).written() + field(value, width)

    count -= 8
    byte = pending >> count
    pending -= byte << count
    proof fields_join(byte, 8, pending, count)
    @bytes.push(u8(byte))
  }

  @pending = pending
  @count = count
}

pub fn Writer.finish(take self) -> List<u8> {
  claim bits_of(result) == padded((old self).written())

  var out = self
  out.put(0, (8 - out.count) % 8)
  out.bytes
}

// ## Reading

pub type Reader { bytes: [u8], position: Int } where 0 <= position <= 8 * bytes.size

pub spec fn Reader.rest(self) -> [Int] { bits_of(@bytes)[@position..] }

pub fn Reader.new(bytes: [u8]) -> Reader {
  claim result.rest() == bits_of(bytes)

  Reader { bytes, position: 0 }
}

pub fn Reader.remaining(self) -> Int {
  claim result == @rest().size

  8 * @bytes.size - @position
}

// Returns the next field, or none if there are too few bits left.
pub inline fn Reader.next(edit self, width: Width) -> Int? {
  claim (result is none) == ((old self).remaining() < width)
  claim if result is some(value) {
    0 <= value < 1 << width and (old self).rest() == field(value, width) + @rest()
  }

  if @remaining() < width { return none }
  word = bits.peek_at(@bytes, @position)
  proof bits.top_bits_are_number(word, @bytes, @position, width)
  proof number_is_field(@bytes, @position, width)
  @position += width

  // It takes two shifts, since the width may be 0.
  Int((word >> 1) >> (63 - width))
}
