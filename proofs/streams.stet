part of streams

pub proof fn fields_join(high: Int, high_width: Int, low: Int, low_width: Int) {
  require high >= 0, high_width >= 0, 0 <= low_width < 64, 0 <= low < 1 << low_width
  decreases low_width

  claim field(high * (1 << low_width) + low, high_width + low_width)
    == field(high, high_width) + field(low, low_width)

  if low_width > 0 { fields_join(high, high_width, low / 2, low_width - 1) }
}

pub proof fn same_field_means_same_number(a: Int, b: Int, width: Int) {
  require 0 <= width < 64, 0 <= a < 1 << width, 0 <= b < 1 << width
  require field(a, width) == field(b, width)
  decreases width

  claim a == b

  if width > 0 { same_field_means_same_number(a / 2, b / 2, width - 1) }
}

proof fn bit_is_in_stream(bytes: [u8], at: Int) {
  require 0 <= at < 8 * bytes.size

  claim bits_of(bytes)[at] == bits.bit_at(bytes, at)

  if at / 8 < bytes.size - 1 { bit_is_in_stream(bytes[..bytes.size - 1], at) }
}

proof fn number_is_field(bytes: [u8], at: Int, width: Int) {
  require 0 <= at, 0 <= width < 64, at + width <= 8 * bytes.size

  claim bits.number_at(bytes, at, width) < 1 << width
  claim field(bits.number_at(bytes, at, width), width) == bits_of(bytes)[at..at + width]

  if width > 0 {
    number_is_field(bytes, at, width - 1)
    bit_is_in_stream(bytes, at + width - 1)
  }
}
