// Versions, stamps and reports as bytes. encoding.stet has the layout.

part of itc

// Equal versions have the same bytes.
pub fn Version.encode(self) -> List<u8> {
  var out = streams.Writer.new()
  encoding.write_counts(edit out, @counts)
  out.finish()
}

pub fn Version.decode(bytes: [u8], depth_limit: Size = default_depth_limit) -> Version
    fails DecodeError {
  claim if succeeds { result.depth() <= depth_limit }
  claim if has_report_tag(bytes) { fails }
  claim never panics except ["deep recursion"]
  claim terminates

  var input = encoding.Reader.new(bytes, depth_limit)
  version = Version { counts: input.counts() }
  input.finish()
  version
}

// The bytes carry the stamp's ownership, to be saved or handed to a new copy. To tell another copy
// what this one has seen, encode its version instead.
pub fn Stamp.encode(self) -> List<u8> {
  var out = streams.Writer.new()
  write_pair(edit out, @ownership, @version)
  out.finish()
}

// The result replaces the stamp that was encoded, which mustn't have been used since. Otherwise two
// different events could get the same version.
pub fn Stamp.decode(bytes: [u8], depth_limit: Size = default_depth_limit) -> Stamp
    fails DecodeError {
  claim if succeeds { result.depth() <= depth_limit }
  claim if has_report_tag(bytes) { fails } by {
    prove encoding.share_bits(:whole).is_prefix_of(streams.bits_of(bytes))
  }

  claim never panics except ["deep recursion"]
  claim terminates

  var input = encoding.Reader.new(bytes, depth_limit)
  (ownership, version) = decode_pair(edit input)
  Stamp { ownership, version }
}

// `Stamp.decode` refuses these bytes, so sending them can't make a second owner.
pub fn Report.encode(self) -> List<u8> {
  claim has_report_tag(result)

  var out = streams.Writer.new()
  encoding.write_report_tag(edit out)
  write_pair(edit out, @ownership, @version)
  out.finish()
}

pub fn Report.decode(bytes: [u8], depth_limit: Size = default_depth_limit) -> Report
    fails DecodeError {
  claim if succeeds { result.depth() <= depth_limit }
  claim if not has_report_tag(bytes) { fails }
  claim never panics except ["deep recursion"]
  claim terminates

  var input = encoding.Reader.new(bytes, depth_limit)
  input.report_tag()
  (ownership, version) = decode_pair(edit input)
  Report { ownership, version }
}

// ## What stamps and reports have in common

fn write_pair(edit out: streams.Writer, ownership: Ownership, version: Version) {
  encoding.write_share(edit out, ownership.share)
  encoding.write_counts(edit out, version.counts)
}

// Reads all the bytes that are left.
inline fn decode_pair(edit input: encoding.Reader) -> (Ownership, Version) fails DecodeError {
  ownership = Ownership { share: input.share() }
  version = Version { counts: input.counts() }
  input.finish()
  (ownership, version)
}
