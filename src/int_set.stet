// Sets of whole numbers, kept as ranges so that their size doesn't matter. The search uses one type
// for a row's ranges and its sets of labels.

import splitmix

data Span { low: Int, high: Int } where low <= high

pub type IntSet { spans: List<Span> }
  claim are_in_order(@spans)

pub fn IntSet.between(low: Int, high: Int) -> IntSet {
  require low <= high
  claim every number: Int { result.holds(number) == (low <= number <= high) }

  IntSet { spans: [Span { low, high }] }
}

pub fn IntSet.of(numbers: [Int]) -> IntSet {
  claim every number: Int { result.holds(number) == numbers.has(number) }

  IntSet.of_spans(numbers.map(number => Span { low: number, high: number }))
}

pub fn IntSet.union_of(sets: [IntSet]) -> IntSet {
  claim every number: Int {
    result.holds(number) == any set in sets { set.holds(number) }
  }

  IntSet.of_spans(sets.flat_map(set => set.spans))
}

// The spans may come in any order, and may overlap.
fn IntSet.of_spans(given: [Span]) -> IntSet {
  claim every number: Int { result.holds(number) == covers(given, number) }

  ascending = given.sorted_by(span => span.low)
  var spans = List<Span>()
  for done, span in ascending {
    invariant every member: Int { covers(spans, member) == covers(ascending[..done], member) }
    invariant if spans.last() is some(last) {
      every later in ascending[done..] { last.low <= later.low }
    }

    if edit spans.last() is some(last) and i128(span.low) - 1 <= last.high {
      last.high = max(last.high, span.high)
    } else {
      spans.push(span)
    }
  }

  IntSet { spans }
}

pub fn IntSet.is_empty(self) -> Bool { @spans.is_empty() }

pub fn IntSet.span_count(self) -> Size { @spans.size }

// Equal sets have the same hash for a given seed, and others almost never do.
pub fn IntSet.hash(self, seed: u64) -> u64 {
  var hash = splitmix.mix(seed +% splitmix.increment)
  for span in @spans {
    hash = splitmix.mix(splitmix.mix(hash +% u64.wrap(span.low)) +% u64.wrap(span.high))
  }

  hash
}

// Returns the least member and the greatest.
pub fn IntSet.ends(self) -> (Int, Int)? {
  claim if result is some((low, high)) { @holds(low) and @holds(high) }
  claim every number: Int {
    if @holds(number) { result is some((low, high)) and low <= number <= high }
  }

  ((try @spans.first()).low, (try @spans.last()).high)
}

pub fn IntSet.has(self, number: Int) -> Bool {
  claim result == @holds(number)

  // Most sets are one range, and reading a table's rows mostly comes down to this test.
  if @spans is [only] { return only.low <= number <= only.high }
  @first_from(number) == number
}

// Returns the least member that's at least `start`.
pub fn IntSet.first_from(self, start: Int) -> Int? {
  claim if result is some(found) { found >= start and @holds(found) }
  claim every number: Int {
    if number >= start and @holds(number) { result is some(found) and found <= number }
  }

  span = try @spans.get(@spans.partition_point(span => span.high < start))
  max(span.low, start)
}

// Returns the greatest member that's at most `end`.
pub fn IntSet.last_until(self, end: Int) -> Int? {
  claim if result is some(found) { found <= end and @holds(found) }
  claim every number: Int {
    if number <= end and @holds(number) { result is some(found) and found >= number }
  }

  span = try @spans.get(@spans.partition_point(span => span.low <= end) - 1)
  min(span.high, end)
}

// Returns the numbers that can be reached from this one without meeting a member.
pub fn IntSet.gap_at(self, number: Int) -> IntSet {
  claim every other: Int {
    if result.holds(other) { not @holds(other) }
  }

  IntSet { spans: @complement().spans.filter(gap => gap.low <= number <= gap.high) }
}

pub fn IntSet.complement(self) -> IntSet {
  claim every number: Int { result.holds(number) == not @holds(number) }

  var gaps = List<Span>(), low = Int.min_value()
  for span in @spans {
    if low < span.low { gaps.push(Span { low, high: span.low - 1 }) }
    if span.high == Int.max_value() { return IntSet { spans: gaps } }
    low = span.high + 1
  }

  gaps.push(Span { low, high: Int.max_value() })
  IntSet { spans: gaps }
}

pub fn IntSet.intersection(self, other: IntSet) -> IntSet {
  claim every number: Int {
    result.holds(number) == (@holds(number) and other.holds(number))
  }

  var common = List<Span>(), mine: Size = 0, theirs: Size = 0
  while mine < @spans.size and theirs < other.spans.size {
    invariant every span in common {
      mine == @spans.size
        or theirs == other.spans.size
        or span.high < max(@spans[mine].low, other.spans[theirs].low)
    }

    invariant every number: Int {
      (@holds(number) and other.holds(number))
        == (covers(common, number)
          or (covers(@spans[mine..], number) and covers(other.spans[theirs..], number)))
    }

    if @spans[mine] == other.spans[theirs] {
      same = shared_start(@spans[mine..], other.spans[theirs..])
      common.extend(@spans[mine..mine + same])
      mine += same
      theirs += same
      continue
    }

    low = max(@spans[mine].low, other.spans[theirs].low)
    high = min(@spans[mine].high, other.spans[theirs].high)
    if low <= high { common.push(Span { low, high }) }
    if @spans[mine].high == high { mine += 1 } else { theirs += 1 }
  }

  IntSet { spans: common }
}

// This is several times quicker than an intersection with the complement, if little is left.
pub fn IntSet.difference(self, other: IntSet) -> IntSet {
  claim every number: Int {
    result.holds(number) == (@holds(number) and not other.holds(number))
  }

  // Every number below `from` has been dealt with.
  var left = List<Span>(), mine: Size = 0, theirs: Size = 0, from = Int.min_value()
  while @spans.get(mine) is some(span) {
    decreases @spans.size - mine + other.spans.size - theirs
    invariant every next in @spans[mine..] {
      from <= next.high and every kept in left { kept.high < max(next.low, from) }
    }

    invariant every cut in other.spans[theirs..] { from <= cut.low }
    invariant every number: Int {
      (@holds(number) and not other.holds(number))
        == (covers(left, number)
          or (number >= from
            and covers(@spans[mine..], number)
            and not covers(other.spans[theirs..], number)))
    }

    low = max(span.low, from)
    if other.spans.get(theirs) == span {
      same = shared_start(@spans[mine..], other.spans[theirs..])
      mine += same
      theirs += same
    } else if other.spans.get(theirs) is some(cut) and cut.low <= span.high {
      if low < cut.low { left.push(Span { low, high: cut.low - 1 }) }
      if cut.high < span.high { from = cut.high + 1 } else { mine += 1 }
      if cut.high <= span.high { theirs += 1 }
    } else {
      left.push(Span { low, high: span.high })
      mine += 1
    }
  }

  IntSet { spans: left }
}

// Counts the spans that both lists begin with. A set only stays long if the sets that narrow it are
// much like it, so it pays to pass over such stretches at once.
fn shared_start(a: [Span], b: [Span]) -> Size {
  claim result <= a.size and result <= b.size and every at in 0..result { a[at] == b[at] }
  claim result == a.size or result == b.size or a[result] != b[result]

  var size: Size = 0
  while size < a.size and size < b.size and a[size] == b[size] { size += 1 }
  size
}

pub spec fn IntSet.holds(self, number: Int) -> Bool { covers(@spans, number) }

spec fn covers(spans: [Span], number: Int) -> Bool {
  any span in spans { span.low <= number <= span.high }
}

spec fn are_in_order(spans: [Span]) -> Bool {
  every j in 0..spans.size {
    every i in 0..j { spans[i].high < spans[j].low }
  }
}
