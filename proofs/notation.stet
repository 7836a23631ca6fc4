part of notation

proof fn only_marks_are_counted(bytes: [u8], from: Int, to: Int) {
  require 0 <= from <= to <= bytes.size
  require every i in from..to { bytes[i] != ',' and bytes[i] != '(' }
  decreases to

  claim spare_commas(bytes, to) == spare_commas(bytes, from)

  if from < to { only_marks_are_counted(bytes, from, to - 1) }
}

proof fn find_pieces_of_share(bytes: [u8], share: Share, at: Int) {
  claim if share is :split(left, right) and appears_at(bytes, share.printed(), at) {
    comma = at + 1 + left.printed().size
    appears_at(bytes, left.printed(), at + 1)
      and follows_comma(bytes, right.printed(), comma)
      and bytes.get(comma + 2 + right.printed().size) == ')'
  }
}

proof fn find_pieces_of_counts(bytes: [u8], tree: Counts, base: Int, at: Int) {
  claim if tree is :split(lowest, left, right)
      and appears_at(bytes, tree.printed(base), at)
      and tree.is_simplest()
      and base <= lowest {
    first_comma = at + 1 + decimal(lowest - base).size
    second_comma = first_comma + 2 + left.printed(lowest).size
    appears_at(bytes, decimal(lowest - base), at + 1)
      and follows_comma(bytes, left.printed(lowest), first_comma)
      and follows_comma(bytes, right.printed(lowest), second_comma)
      and bytes.get(second_comma + 2 + right.printed(lowest).size) == ')'
  }
}

spec fn follows_comma(bytes: [u8], piece: [u8], comma: Int) -> Bool {
  bytes.get(comma) == ','
    and bytes.skip(comma + 1, blanks) == comma + 2
    and appears_at(bytes, piece, comma + 2)
}
