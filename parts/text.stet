// Versions, stamps and reports as text. notation.stet has the grammar.

part of itc

// ## Printing

pub Version is Shown {
  fn text(self) -> Text {
    var out = ""
    @counts.print_to(edit out)
    out
  }
}

pub Stamp is Shown {
  fn text(self) -> Text { pair_text(@ownership, @version) }
}

pub Report is Shown {
  fn text(self) -> Text { "report {pair_text(@ownership, @version)}" }
}

// ## Reading

// Each reader claims to accept only text of its own kind. A text has just one `kind_of_text`, so no
// two readers accept it, and what a report prints can't make an owner.

// Reads what a version prints, such as "(0, 1, 0)", with any spacing. Like `decode`, it simplifies
// what it reads, and refuses a tree that's deeper than `depth_limit`.
pub fn Version.parse(text: Str, depth_limit: Size = default_depth_limit) -> Version
    fails ParseError {
  claim if succeeds { result.depth() <= depth_limit }
  claim if succeeds { kind_of_text(text) is :version }
  claim never panics except ["deep recursion"]
  claim terminates

  var input = notation.Reader.new(text, depth_limit)
  version = Version { counts: input.counts() }
  input.finish()
  version
}

// Reads what a stamp prints, such as "((1, 0), 2)". The result replaces the stamp that was printed,
// which mustn't have been used since, so the text may be used only once.
pub fn Stamp.parse(text: Str, depth_limit: Size = default_depth_limit) -> Stamp fails ParseError {
  claim if succeeds { result.depth() <= depth_limit }
  claim if succeeds { kind_of_text(text) is :stamp }
  claim never panics except ["deep recursion"]
  claim terminates

  var input = notation.Reader.new(text, depth_limit)
  (ownership, version) = parse_pair(edit input)
  Stamp { ownership, version }
}

// Reads what a report prints, such as "report ((1, 0), 2)", which `Stamp.parse` refuses.
pub fn Report.parse(text: Str, depth_limit: Size = default_depth_limit) -> Report fails ParseError {
  claim if succeeds { result.depth() <= depth_limit }
  claim if succeeds { kind_of_text(text) is :report }
  claim never panics except ["deep recursion"]
  claim terminates

  var input = notation.Reader.new(text, depth_limit)
  input.report_word()
  (ownership, version) = parse_pair(edit input)
  Report { ownership, version }
}

// ## What stamps and reports have in common

fn pair_text(ownership: Ownership, version: Version) -> Text {
  var owned = ""
  ownership.share.print_to(edit owned)
  "({owned}, {version})"
}

// Reads all the text that's left.
inline fn parse_pair(edit input: notation.Reader) -> (Ownership, Version) fails ParseError {
  (share, tree) = input.stamp()
  input.finish()
  (Ownership { share }, Version { counts: tree })
}
