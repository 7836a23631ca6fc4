// The everyday calls, worked by hand. tests/ has a file for each of the other subjects.

test "copies that change apart are concurrent until one hears from the other" {
  var laptop = Stamp.seed()
  var phone = laptop.fork()
  expect laptop.compare(phone) == :equal

  laptop.event()
  expect laptop.compare(phone) == :after and phone.compare(laptop) == :before

  phone.event()
  expect laptop.compare(phone) == :concurrent

  phone.observe(laptop.version)
  expect laptop.compare(phone) == :before
}

test "a version stays as it was when its stamp moves on" {
  var stamp = Stamp.seed()
  earlier = stamp.version
  stamp.event()
  expect earlier == Version.empty()
  expect earlier.compare(stamp.version) == :before
}

test "two versions merge, in either order, into one that's after both" {
  (a, b) = (Version.parse("(0, 3, 0)"), Version.parse("(1, 0, (0, 0, 4))"))
  merged = each(a.merged(b), b.merged(a))
  expect "{merged}" == "(1, 2, (0, 0, 4))"
  expect merged.compare(a) == :after and merged.compare(b) == :after
}

test "a join hands over the ownership, and the stamp that gave it up records nothing more" {
  var laptop = Stamp.seed()
  var phone = laptop.fork()
  phone.event()
  expect not laptop.owns_all()

  laptop.join(edit phone)
  expect laptop.owns_all() and not phone.owns_any()
  expect "{phone}" == "(0, (0, 0, 1))"
  expect laptop.compare(phone) == :equal
  expect phone.event() fails :owns_nothing
  expect not phone.fork().owns_any()
}

test "an event is refused at the largest count" {
  var stamp = Stamp.parse("(1, 9223372036854775807)")
  last = stamp.version
  expect stamp.event() fails :count_limit
  expect stamp.version == last
}

test "an event passes over the cheapest place if that's at the largest count" {
  var stamp = Stamp.parse("(((1, 0), 1), (0, 0, 9223372036854775807))")
  stamp.event()
  expect "{stamp}" == "(((1, 0), 1), (0, (0, 1, 0), 9223372036854775807))"
}

test "a run that's worked by hand ends with the seed's shape again" {
  var a = Stamp.seed()
  expect "{a}" == "(1, 0)"

  var b = a.fork()
  a.event()
  b.event()
  expect "{a} {b}" == "((1, 0), (0, 1, 0)) ((0, 1), (0, 0, 1))"

  var c = a.fork()
  a.event()
  b.event()
  expect "{a}" == "(((1, 0), 0), (0, (1, 1, 0), 0))"

  b.join(edit c)
  expect "{b}" == "(((0, 1), 1), (1, 0, 1))"

  var d = b.fork()
  a.join(edit b)
  expect "{a}" == "((1, 0), (1, (0, 1, 0), 1))"

  a.event()
  expect "{a}" == "((1, 0), 2)"

  a.join(edit d)
  expect "{a}" == "(1, 2)"
}

// How much of the interval a share owns.
fn fraction(share: Share) -> F64 {
  match share {
    :nothing => 0.0
    :whole => 1.0
    :split(left, right) => (fraction(left) + fraction(right)) / 2.0
  }
}

test "three forks of a seed leave four quarters" {
  var stamp = Stamp.seed()
  forks = stamp.fork_many(3)
  expect "{stamp}" == "(((1, 0), 0), 0)"
  expect forks.map(fork => "{fork}") == ["((0, (1, 0)), 0)", "(((0, 1), 0), 0)", "((0, (0, 1)), 0)"]
}

test "two forks of a seed leave a quarter, a half and a quarter" {
  var stamp = Stamp.seed()
  forks = stamp.fork_many(2)
  expect fraction(stamp.ownership.share) == 0.25
  expect forks.map(fork => fraction(fork.ownership.share)) == [0.5, 0.25]
}

test "no fork of a seed owns more than twice as much as another" {
  var stamp = Stamp.seed()
  var stamps = stamp.fork_many(each(0..=130))
  stamps.push(stamp)
  fractions = stamps.map(fork => fraction(fork.ownership.share))
  expect fractions.sum() == 1.0
  expect fractions.all(a => fractions.all(b => a <= 2.0 * b))
}

test "any number of stamps from fork_many are small, record events and join back into the whole" {
  count = each(0, 1, 2, 6, 7, 8, 1000)
  var stamp = Stamp.seed()
  var forks = stamp.fork_many(count)
  for edit fork in forks {
    expect fork.encode().size <= 4
    fork.event()
    stamp.join(edit fork)
  }

  expect stamp.owns_all()
}

test "a refusal says why, and names its limit" {
  expect "{Overlap {}}"
    == "the stamps own overlapping parts of the interval, or ownership moved during a roll call"
  expect "{ImpossibleHistory {}}".ends_with("an old save, another seed or damaged bytes")
  expect "{ForkLimit {}}"
    == "the fork would make a stamp deeper than the depth_limit, which is 10000 at most"
  expect "{EventError.owns_nothing}"
    == "the stamp owns no part of the interval, as it was joined into another"
  expect "{EventError.count_limit}".ends_with("has reached 9223372036854775807")
  expect "{DecodeError.too_deep(7)}" == "a tree is deeper than the depth_limit of 7"
}
