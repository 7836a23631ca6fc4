test "fields are packed from the highest bit, and zeros fill the last byte" {
  var out = Writer.new()
  out.put(0b101, 3)
  out.put(0, 0)
  out.put(0b1100_1111, 8)
  expect out.finish() == [0b101_11001, 0b111_00000]
}

test "a field that runs past the end isn't read" {
  bytes: List<u8> = [0b101_11001]
  var input = Reader.new(bytes)
  expect input.next(3) == 0b101
  expect input.next(6) is none
  expect input.next(5) == 0b11001
  expect input.next(0) == 0
}

test "any fields make the bytes that cursor/bits does, and read back" (draws: List<(u32, Width)>) {
  fields = draws.map(((number, width)) => (Int(number) % (1 << width), width))
  var out = Writer.new(), reference = bits.Writer.new()
  for (value, width) in fields {
    out.put(value, width)
    reference.put(value, width)
  }

  bytes = out.finish()
  expect bytes == reference.finish()

  var input = Reader.new(bytes)
  for (value, width) in fields { expect input.next(width) == value }
}
