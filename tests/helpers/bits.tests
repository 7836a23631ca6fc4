// Packs a string of ones and zeros into bytes. Spaces are only for the reader.
pub fn packed(spaced: Str) -> List<u8> {
  bits = spaced.replace(" ", "")
  bits.pad_end(bits.size.round_up(8), '0').bytes
    .chunks(8)
    .map(byte => u8(byte.parse_digits(2) else panic("not bits")))
}
