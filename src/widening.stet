// Widens a winning point into a box of winning points, one field at a time.
//
// A field starts with all the positions that its room could have, and loses those at which some
// point of the box doesn't win. To find such points, each unwanted rule is taken as a doubt, and so
// is matching no rule at all. A doubt's nearest point is tried. If an earlier, wanted rule holds
// it, that rule is cut out of the doubt. Otherwise the point loses, and the room shrinks. When no
// doubt is left in the box, all of it wins.

import ./axis { Axis, Cost, Effort }
import ./bands { join_bands }
import ./int_set { IntSet }
import ./obstacles { Obstacle, exit_counts, is_harder, obstacle }
import ./piece { Allowance, Piece, Split }
import ./region { Region, common_region }
import ./search { Rule, cheapest_way }

// Each field has a room, which is just the target's position if the field wasn't moved.
pub data Widened { rooms: List<IntSet>, is_complete: Bool }

data Doubt {
  piece: Piece,
  // How many of the approvals come before this doubt's rule.
  approval_count: Size,
  // How far its nearest point was from the target, when it was queued.
  effort: Effort,
}

// The search for one field's room.
type Widening {
  field: Size,
  // How the question lets that field move.
  moved: Axis,
  // These start at the target and just span the box. Only a step in the field costs anything.
  axes: List<Axis>,
  // With the axes, this limits each field to its room.
  box: Region,
  // The regions of the wanted rules, in order, with the bands between two unwanted rules joined.
  approvals: List<Region> = [],
  doubts: Heap<Doubt> = Heap(),
  allowance: Allowance = Allowance.new(),
}

// Finds the room of each field that the target moves, in order, and tries at most budget points.
internal fn widen(axes: [Axis], rules: [Rule], target: [Int], budget: Int) -> Widened {
  var rooms = target.map(position => IntSet.between(position, position)), tries = 0
  for field, axis in axes {
    if target[field] == axis.start { continue }
    onward = axis.onward(target[field])
    if onward == rooms[field] { continue }

    var widest = copy rooms
    widest[field] = onward
    var widening = Widening.new(field, axis, target, widest)
    widening.add_rules(rules)

    // The later fields aren't widened either, since beside a room that was cut short they could
    // come out larger than their true rooms.
    tries += widening.settle(budget - tries) else return Widened { rooms, is_complete: false }
    rooms[field] = widening.room()
  }

  Widened { rooms, is_complete: true }
}

fn Widening.new(field: Size, moved: Axis, target: [Int], rooms: [IntSet]) -> Widening {
  axes = List.filled_by(rooms.size, at => {
    (low, high) = rooms[at].ends() else panic("a room holds the target")
    cost = Cost { per_step: if at == field { 1 } else { 0 } }
    Axis { start: target[at], low, high, is_ordered: true, cost }
  })

  var box = Region.everything()
  for at, room in rooms {
    if room != axes[at].reach() { box.narrow(at, Frozen.of(room)) }
  }

  Widening { field, moved, axes, box }
}

fn Widening.room(self) -> IntSet { @box.allowed(@field, @axes[@field].reach()) }

// Queues a doubt for each way to lose.
fn Widening.add_rules(edit self, rules: [Rule]) {
  // These are the rules since the last one of the other kind, so one of the two is empty.
  var wanted = List<Region>(), unwanted = List<Region>()
  for rule in rules {
    if cheapest_way(@axes, rule.region) is none { continue }
    if rule.is_wanted {
      @add_refusals(join_bands(@axes, unwanted))
      unwanted.clear()
      wanted.push(rule.region)
    } else {
      @approvals.append(join_bands(@axes, wanted))
      wanted.clear()
      unwanted.push(rule.region)
    }
  }

  // Whatever no wanted rule holds is lost, whether or not one of the last rules refuses it.
  @approvals.append(join_bands(@axes, wanted))
  @add_refusals([Region.everything()])
}

fn Widening.add_refusals(edit self, regions: [Region]) {
  for region in regions {
    @add_doubt(:uncut(Frozen.of(region)), region, @approvals.size)
  }
}

// Queues a piece, unless its region is out of reach.
fn Widening.add_doubt(edit self, take piece: Piece, region: Region, approval_count: Size) {
  way = cheapest_way(@axes, region) else return
  @doubts.push(Doubt { piece, approval_count, effort: way.effort }, is_nearer)
}

// The nearest doubt goes first, since a run that ends there leaves nothing to ask about further on.
// Of two that are as near in the field, the one that's further along in the others goes first.
fn is_nearer(a: Doubt, b: Doubt) -> Bool {
  (a.effort.cost, b.effort.steps) < (b.effort.cost, a.effort.steps)
}

// Clears up every doubt, and returns how many tries that took, or none if the budget ran out.
fn Widening.settle(edit self, budget: Int) -> Int? {
  var tries = 0
  while @doubts.pop(is_nearer) is some(doubt) {
    whole = doubt.piece.region()
    region = common_region([copy @box, whole])
    way = cheapest_way(@axes, region) else continue
    if tries == budget { return none }
    tries += 1
    @examine(doubt, whole, region, way.positions(@axes))
  }

  tries
}

// Tries the nearest point of `region`, which is the part of the doubt's whole that's in the box.
fn Widening.examine(edit self, doubt: Doubt, whole: Region, region: Region, point: [Int]) {
  var obstacles = List<Obstacle>()
  for approval in @approvals[..doubt.approval_count] {
    // If there's no way out of an approval, nothing in the doubt loses.
    if approval.has(point) {
      obstacles.push(obstacle(@axes, region, point, approval) else return)
    }
  }

  obstacles.sort_with(is_harder)
  if obstacles.first() is some(hardest) {
    removed = if hardest.exit_fields == [@field] {
      @cleared_across(region, point, doubt.approval_count)
    } else {
      hardest.region.ordered_by(exit_counts(obstacles, @axes.size))
    }

    pieces = region.without(removed)
    split = Frozen.of(Split { whole: @allowance.keep(doubt.piece, whole), removed })
    for index, piece in pieces { @add_doubt(:cut(split, index), piece, doubt.approval_count) }
  } else {
    lost = @lost_with(point, region, doubt.approval_count)
    @box.narrow(@field, Frozen.of(lost.complement()))
    @doubts.push(doubt, is_nearer)
  }
}

// Returns the field's positions at which one approval or another holds all of the region. Cutting
// those out together saves each doubt from crossing a long run of approvals one by one.
fn Widening.cleared_across(self, region: Region, point: [Int], approval_count: Size) -> Region {
  reach = @axes[@field].reach()
  var cleared = List<IntSet>()
  for approval in @approvals[..approval_count] {
    if not approval.has_apart_from(@field, point) { continue }
    spans_region = approval.limits.all(limit => {
      limit.field == @field
        or @axes[limit.field].nearest(region.allowed_outside(limit.field, limit.values)) is none
    })

    if spans_region { cleared.push(approval.allowed(@field, reach)) }
  }

  var across = Region.everything()
  across.narrow(@field, Frozen.of(IntSet.union_of(cleared)))
  across
}

// Returns positions that the room can't have, given a point of the region that loses. A run ends
// there. Choices have no order, so all that would lose in its place go at once.
fn Widening.lost_with(self, point: [Int], region: Region, approval_count: Size) -> IntSet {
  if @moved.is_ordered { return @moved.at_or_past(point[@field]) }
  reach = @axes[@field].reach()
  approved = @approvals[..approval_count].filter_map(approval => {
    if approval.has_apart_from(@field, point) { approval.allowed(@field, reach) } else { none }
  })

  region.allowed(@field, reach).difference(IntSet.union_of(approved))
}
