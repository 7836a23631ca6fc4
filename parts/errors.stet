// Why a stamp refuses a call. The errors of `decode` and `parse` are beside their readers.

part of itc

// Two stamps own some point, or reports say so. They came from different seeds, a stamp was read
// twice or used after it was written off, or ownership moved during a roll call.
pub data Overlap {}

pub Overlap is Shown {
  fn text(self) -> Text {
    "the stamps own overlapping parts of the interval, or ownership moved during a roll call"
  }
}

// A version has a higher count than a stamp's, in the part that the stamp owns. Only the owner can
// raise those counts, so the two can't come from one true history.
pub data ImpossibleHistory {}

pub ImpossibleHistory is Shown {
  fn text(self) -> Text {
    "a version is ahead of a stamp in the stamp's own part of the interval, "
      + "probably because of an old save, another seed or damaged bytes"
  }
}

// A stamp's part of the interval has been halved as often as `depth_limit` allows.
pub data ForkLimit {}

pub ForkLimit is Shown {
  fn text(self) -> Text {
    "the fork would make a stamp deeper than the depth_limit, which is {max_levels} at most"
  }
}

pub type EventError = owns_nothing | count_limit

pub EventError is Shown {
  fn text(self) -> Text {
    match self {
      :owns_nothing => "the stamp owns no part of the interval, as it was joined into another"
      :count_limit => "every count that the stamp owns has reached {Int.max_value()}"
    }
  }
}
