// Exports the package's calls, as a user's library would, for test/small_thread.py.

import itc { DecodeError, ImpossibleHistory, ParseError, Stamp, Version }

export const default_depth_limit = itc.default_depth_limit

export fn parse_version(text: Str, limit: Size) -> Version fails ParseError {
  Version.parse(text, limit)
}

export fn parse_stamp(text: Str, limit: Size) -> Stamp fails ParseError { Stamp.parse(text, limit) }

export fn decode_version(bytes: [u8], limit: Size) -> Version fails DecodeError {
  Version.decode(bytes, limit)
}

export fn print_version(version: Version) -> Text { "{version}" }
export fn encode_version(version: Version) -> List<u8> { version.encode() }
export fn compare(a: Version, b: Version) -> Text { "{a.compare(b)}" }
export fn version_of(stamp: Stamp) -> Version { stamp.version }

export fn observe(edit stamp: Stamp, version: Version) fails ImpossibleHistory {
  stamp.observe(version)
}
