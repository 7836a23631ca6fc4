// Reads the paper's notation, which is what stamps, versions and reports print.
//
//     share    0, 1 or (share, share)
//     counts   number or (number, counts, counts), each relative to its parent's
//     stamp    (share, counts)
//     report   report stamp
//
// A number has no sign or leading zero. Blanks may come before or after any piece.

part proofs/notation

import ./counts { Count, Counts }
import ./limits { Levels, levels_allowed }
import ./shares { Share }

const blanks = ascii_set(" \t\r\n")
const digits = ascii_set("0123456789")

// `too_deep` holds the limit that applied.
pub type ParseProblem = malformed | count_too_large | too_deep(Size)

// The first problem from the left, and how many characters come before it.
pub data ParseError { problem: ParseProblem, position: Size }

pub ParseError is Shown {
  fn text(self) -> Text {
    match @problem {
      :malformed => "the text is malformed at position {@position}"
      :count_too_large =>
        "the number at position {@position} is too large, taking a count past {Int.max_value()}"
      :too_deep(limit) => "a tree is deeper than the depth_limit of {limit} at position {@position}"
    }
  }
}

// It only moves past ASCII, so `position` counts characters as well as bytes. A tree that wasn't
// written in its simplest form is simplified, since comparisons rely on that form.
pub type Reader { bytes: [u8], position: Size, depth_limit: Levels } where position <= bytes.size

pub fn Reader.new(text: Str, depth_limit: Size) -> Reader {
  Reader { bytes: text.bytes, position: 0, depth_limit: levels_allowed(depth_limit) }
}

pub fn Reader.report_word(edit self) fails ParseError {
  claim succeeds == (old self).has_next("report")
  claim if succeeds { @position == (old self).start() + "report".size }

  @skip_blanks()
  for letter in "report".bytes { @character(letter) }
}

pub fn Reader.stamp(edit self) -> (Share, Counts) fails ParseError {
  claim if succeeds { @spare_commas() < (old self).spare_commas() }
  claim every share: Share {
    every tree: Counts {
      if (old self).has_next(printed_stamp(share, tree))
          and share.is_simplest()
          and tree.is_simplest()
          and max(share.depth(), tree.depth()) <= @depth_limit {
        succeeds
          and result == (share, tree)
          and @position == (old self).start() + printed_stamp(share, tree).size
      }
    }
  }

  @mark('(')
  share = @share()
  @mark(',')
  tree = @counts()
  @mark(')')
  (share, tree)
}

// allow(deep-input): max_levels bounds it.
fn Reader.share(edit self, depth: Int = 0) -> Share fails ParseError {
  decreases @depth_limit - depth
  proved require depth <= @depth_limit

  claim if succeeds {
    result.is_simplest() and depth + result.depth() <= @depth_limit
  }

  claim @depth_limit == old @depth_limit and @bytes == old @bytes
  claim terminates
  claim if succeeds { @spare_commas() <= (old self).spare_commas() }
  claim every share: Share {
    if (old self).has_next(share.printed())
        and share.is_simplest()
        and depth + share.depth() <= @depth_limit {
      succeeds and result == share and @position == (old self).start() + share.printed().size
    }
  } by {
    // Without this, the proof takes a long search.
    find_pieces_of_share(@bytes, share, (old self).start())
  }

  if not @opens_level(depth) {
    is_owned = @is_at('1')
    @character(if is_owned { '1' } else { '0' })
    return if is_owned { :whole } else { :nothing }
  }

  left = @share(depth + 1)
  @mark(',')
  right = @share(depth + 1)
  @mark(')')
  shares.of_halves(left, right)
}

// allow(deep-input): max_levels bounds it.
pub fn Reader.counts(edit self, base: Count = 0, depth: Int = 0) -> Counts fails ParseError {
  decreases @depth_limit - depth
  proved require depth <= @depth_limit

  claim if succeeds {
    result.is_simplest() and depth + result.depth() <= @depth_limit
  }

  claim @depth_limit == old @depth_limit and @bytes == old @bytes
  claim terminates
  claim if succeeds { @spare_commas() == (old self).spare_commas() }
  claim if (old self).has_next("report") { fails }
  claim every tree: Counts {
    if (old self).has_next_whole(tree.printed(base))
        and tree.is_simplest()
        and base <= tree.lowest()
        and depth + tree.depth() <= @depth_limit {
      succeeds and result == tree and @position == (old self).start() + tree.printed(base).size
    }
  } by {
    // Without this, the proof takes a long search.
    find_pieces_of_counts(@bytes, tree, base, (old self).start())
  }

  if not @opens_level(depth) { return :flat(@count_above(base)) }
  common = @count_above(base)
  @mark(',')
  left = @counts(common, depth + 1)
  @mark(',')
  right = @counts(common, depth + 1)
  @mark(')')
  counts.of_halves(left, right)
}

pub fn Reader.finish(edit self) fails ParseError {
  @skip_blanks()
  if @position < @bytes.size { fail @error(:malformed) }
}

// Moves past the opening bracket of a split, if that's the next piece.
fn Reader.opens_level(edit self, depth: Int) -> Bool fails ParseError {
  @skip_blanks()
  if not @is_at('(') { return false }
  if depth >= @depth_limit { fail @error(:too_deep(@depth_limit)) }
  @position += 1
  true
}

fn Reader.count_above(edit self, base: Count) -> Count fails ParseError {
  claim @spare_commas() == (old self).spare_commas()
  claim every count: Count {
    if count >= base and (old self).has_next_whole(decimal(count - base)) {
      succeeds and result == count and @position == (old self).start() + decimal(count - base).size
    }
  } by {
    number_reads_back_at(@bytes, (old self).start(), count - base)
  }

  @skip_blanks()

  // A zero is a whole number, so a digit after it is left for the caller to refuse.
  end = if @is_at('0') { @position + 1 } else { @bytes.skip(@position, digits) }
  if end == @position { fail @error(:malformed) }
  number = @bytes[@position..end].parse_digits_max(10, Int.max_value() - base)
    else fail @error(:count_too_large)
  proof only_marks_are_counted(@bytes, @position, end)
  @position = end
  base + number
}

// Moves past a bracket or a comma, which has to be the next piece.
fn Reader.mark(edit self, wanted: u8) fails ParseError {
  @skip_blanks()
  @character(wanted)
}

fn Reader.character(edit self, wanted: u8) fails ParseError {
  if not @is_at(wanted) { fail @error(:malformed) }
  @position += 1
}

fn Reader.skip_blanks(edit self) {
  claim @spare_commas() == (old self).spare_commas()

  proof only_marks_are_counted(@bytes, @position, @start())
  @position = @bytes.skip(@position, blanks)
}

fn Reader.is_at(self, wanted: u8) -> Bool { @bytes.get(@position) == wanted }

fn Reader.error(self, problem: ParseProblem) -> ParseError {
  ParseError { problem, position: @position }
}

// ## The terms that the claims use

// Where the next piece starts.
spec fn Reader.start(self) -> Int { @bytes.skip(@position, blanks) }

spec fn Reader.has_next(self, piece: [u8]) -> Bool { appears_at(@bytes, piece, @start()) }

// A digit after the piece would belong to a number that it ends with.
spec fn Reader.has_next_whole(self, piece: [u8]) -> Bool {
  @has_next(piece) and @bytes.get(@start() + piece.size) is not some('0'..='9')
}

spec fn printed_stamp(share: Share, tree: Counts) -> [u8] {
  "(" + share.printed() + ", " + tree.printed(0) + ")"
}

pub spec type Kind = version | stamp | report | unreadable

// The only kind that a text could be read as. A report starts with its word. A version has two
// commas for each opening bracket, and a stamp has fewer, since its outer brackets hold just one.
pub spec fn kind_of_text(bytes: [u8]) -> Kind {
  if appears_at(bytes, "report", bytes.skip(0, blanks)) { return :report }
  spare = spare_commas(bytes, bytes.size)
  if spare == 0 { :version } else if spare < 0 { :stamp } else { :unreadable }
}

// How many commas come before `end`, less two for each opening bracket.
spec fn spare_commas(bytes: [u8], end: Int) -> Int {
  decreases end

  last = bytes.get(end - 1) else return 0
  spare_commas(bytes, end - 1) + Int(last == ',') - 2 * Int(last == '(')
}

spec fn Reader.spare_commas(self) -> Int { spare_commas(@bytes, @position) }
