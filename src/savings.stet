// The savings spare the search some tries. After each try, they work on whichever branch is next,
// until it's worth a try of its own.
//
// A skip cuts the near copies of one way out of the branch. Otherwise a staircase of rows would
// take a try for each step. A shortcut does that too, or else applies a few of the blockers.
// Otherwise each wanted rule would take a try to meet the same refusals.
//
// Neither is a try, but both take time and can add branches. So they're paid for out of a credit,
// which only grows with the rules and the tries, and the budget still limits the work.

part of search

// For different ways, each rule and each try pays for this many skips.
const skips_per_try = 16

// Each wanted rule's branch but the first pays for this many shortcuts. Each try pays for one for
// each lone field, up to this many.
const most_shortcuts = 16

// A shortcut reads the blockers that recent tries have met. They're forgotten before the next try
// if there are more than this.
const most_remembered = 64

// It also reads this many from just before its own rule.
const nearby_blockers = 8

// Looking for a shortcut in vain is paid for too, so that a long search soon stops looking.
table Saving | is_paid_for_in_vain: Bool {
  skip       | false
  shortcut   | true
}

// How many savings of one kind are left, and how many more each try pays for.
data Credit { saving: Saving, left: i128, per_try: u8 }

data Savings {
  skips: Credit,
  shortcuts: Credit,
  // The indexes of the blockers that recent tries have met.
  met: Set<Size> = Set(),
}

// What a saving has found out about a branch.
type Finding = dead_end | cut(Cut) | higher_floor(Effort)

fn Savings.new(search: Search, rule_count: Size) -> Savings {
  claim result.are_within(0)

  skip_rate: u8 = if search.by_moves { skips_per_try } else { 0 }
  Savings {
    skips: Credit { saving: :skip, left: i128(rule_count) * skip_rate, per_try: skip_rate },
    shortcuts: Credit {
      saving: :shortcut,
      left: i128(max(search.branches.size - 1, 0)) * most_shortcuts,
      per_try: u8(min(search.lone.size, most_shortcuts)),
    },
  }
}

fn Search.save_after_try(edit self, edit savings: Savings) {
  proved require savings.are_within(Int.max_value())
  claim @has_same_left(old self)
  claim every tries: Int {
    if (old savings).are_within(tries) { savings.are_within(tries + 1) }
  }

  @earn_and_spend(edit savings.shortcuts, savings.met)
  @earn_and_spend(edit savings.skips, savings.met)
  if savings.met.size > most_remembered { savings.met.clear() }
}

// Adds one try's share to the credit, and makes savings until the next branch is worth a try or the
// credit is spent.
fn Search.earn_and_spend(edit self, edit credit: Credit, met: Set<Size>) {
  proved require credit.is_within(Int.max_value())
  claim @has_same_left(old self)
  claim 0 <= credit.left <= old credit.left + old credit.per_try

  credit.left += credit.per_try
  while credit.left > 0 {
    decreases credit.left

    is_made = @make_saving(credit.saving, met)
    if is_made or credit.saving.is_paid_for_in_vain { credit.left -= 1 }
    if not is_made { break }
  }
}

// Acts on what the saving finds out about the next branch. Returns false if that's nothing new.
fn Search.make_saving(edit self, saving: Saving, met: Set<Size>) -> Bool {
  claim @has_same_left(old self)

  // Making a candidate takes time, and there are no near copies until a way has been found.
  if saving == :skip and @covered.is_empty() { return false }
  candidate = @candidate_in(@branches.peek() else return false)
  found = match saving {
    :skip => @find_near_copies(candidate)
    :shortcut => @find_near_copies(candidate) else @reuse_refusals(candidate, met)
  }

  finding = take found else return false
  _ = @branches.pop(comes_first)
  match take finding {
    :dead_end => {}
    :cut(cut) => @split(candidate, cut)
    :higher_floor(floor) => {
      Candidate { branch, region, .. } = take candidate
      @add_branch(branch.piece, region, branch.blocker_count, floor, Effort {})
    }
  }

  true
}

// Finds a way whose near copies should be cut out of the branch, because the candidate's point is
// one of them or nearly so.
fn Search.find_near_copies(self, candidate: Candidate) -> Finding? {
  proved require @is_candidate(candidate)
  claim if result is some(finding) { @is_true_of(candidate, finding) }

  removed = try (@covered.first_where(covered => covered.has(candidate.point))
    else @covered.first_where(covered => @is_nearly_in(covered, candidate)))
  :cut(Cut { removed })
}

// Whether the candidate's point could move into the target, within its branch, by moving just lone
// fields. Those are left until last, so it's probably going to. For different ways, one other field
// may move too.
fn Search.is_nearly_in(self, target: Region, candidate: Candidate) -> Bool {
  proved require target.is_within(@axes.size) and candidate.point.size == @axes.size

  unmet = target.limits.filter(limit => not limit.values.has(candidate.point[limit.field]))
  unmet.count(limit => not @lone.has(limit.field)) <= (if @by_moves { 1 } else { 0 })
    and unmet.all(limit => {
      @axes[limit.field].nearest(candidate.region.allowed(limit.field, limit.values)) is not none
    })
}

// Finds what a few likely blockers say about the branch. It's never split in two, since a full try
// might find a far better place to split it.
fn Search.reuse_refusals(self, candidate: Candidate, met: Set<Size>) -> Finding? {
  proved require @is_candidate(candidate)
  claim if result is some(finding) { @is_true_of(candidate, finding) }

  Candidate { branch, region, way, point } = candidate
  var obstacles = List<Obstacle>()
  for blockers in @likely_blockers(branch, met) {
    invariant every found in obstacles { @is_in_the_way(found, candidate) }

    obstacles.append(survey(@axes, region, point, blockers).obstacles else return :dead_end)
  }

  obstacles.sort_with(is_harder)
  hardest = try obstacles.first()
  remaining = extra_after_first(obstacles)
  if hardest.exit_fields.size == 1 {
    cut = Cut { removed: hardest.region, remaining }
    proof first_obstacle_may_be_cut(self, candidate, obstacles, cut)
    return :cut(cut)
  }

  floor = way.effort.plus(hardest.least_extra).plus(remaining)
  prove every other: List<Int> {
    if is_left(@axes, @by_moves, @ways, other) and branch.admits(@blockers, other) {
      floor.weight() <= weight_of(@axes, other)
    }
  } by {
    whole_bound_is_low_enough(@axes, region, point, obstacles, remaining, other)
  }

  if floor > branch.floor { :higher_floor(floor) } else { none }
}

// Returns the stretches of the blockers that a shortcut reads: each that has been met lately, and
// then those just before the branch's rule.
fn Search.likely_blockers(self, branch: Branch, met: Set<Size>) -> List<[Region]> {
  proved require branch.blocker_count <= @blockers.size
  claim every stretch in result {
    every region in stretch { region.is_within(@axes.size) and @avoids(region, branch) }
  }

  nearby = max(branch.blocker_count - nearby_blockers, 0)
  var stretches = List<[Region]>()
  for at in met {
    if at < nearby { stretches.push(@blockers[at..=at]) }
  }

  stretches.push(@blockers[nearby..branch.blocker_count])
  stretches
}
