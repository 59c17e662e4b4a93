// Widens a winning point into a box of winning points, one field at a time.
//
// A field starts with all the positions that its room could have, and loses those at which some
// point of the box doesn't win. To find such points, each unwanted rule is taken as a doubt, and so
// is matching no rule at all. A doubt's nearest point is tried. If an earlier, wanted rule holds
// it, that rule is cut out of the doubt. Otherwise the point loses, and the room shrinks. When no
// doubt is left in the box, all of it wins.

part proofs/room_search

import ./axis { Axis, Cost, Effort }
import ./bands { join_bands }
import ./int_set { IntSet }
import ./obstacles { Obstacle, exit_counts, is_harder, survey }
import ./piece { Allowance, Piece, Split }
import ./points { is_cheapest_in, is_in_reach }
import ./region { Region, common_region, holds_by_field, is_in_any, is_in_first }
import ./rule { Rule, is_refused, wins }
import ./way { cheapest_way }

// Each field has a room, which is just the target's position if the field wasn't moved.
pub data Widened { rooms: List<IntSet>, is_complete: Bool }

data Doubt {
  piece: Piece,
  // How many of the approvals come before this doubt's rule.
  approval_count: Size,
  // How far its nearest point was from the target, when it was queued.
  effort: Effort,
}

// The search for one field's room.
type Widening {
  field: Size,
  // How the question lets that field move.
  moved: Axis,
  // The positions that the field hasn't lost yet.
  room: Frozen<IntSet>,
  // These start at the target and just span the box. Only a step in the field costs anything.
  axes: [Axis],
  // This limits the fields whose rooms have gaps, which an axis can't have.
  box: Region,
  // The regions of the wanted rules, in order, with the bands between two unwanted rules joined.
  approvals: List<Region> = [],
  doubts: Heap<Doubt> = Heap(),
  allowance: Allowance = Allowance.new(),
}
  claim @field < @axes.size and @box.is_within(@axes.size)
  claim every position: Int {
    if @room.holds(position) { @moved.reaches(position) and position != @moved.start }
  }

  claim every region in @approvals { region.is_within(@axes.size) }
  claim every doubt in @doubts.items() { doubt.is_within(@axes.size, @approvals.size) }

// Finds the room of each field that the target moves, in order, and tries at most budget points.
internal fn widen(axes: [Axis], rules: [Rule], target: [Int], budget: Int) -> Widened {
  proved require every rule in rules { rule.region.is_within(axes.size) }
  proved require is_in_reach(axes, target) and wins(rules, target) and budget >= 0
  claim are_rooms(axes, target, result.rooms) and all_win(rules, result.rooms)
  claim if result.is_complete {
    every field in 0..axes.size { is_full(axes, rules, target, result.rooms, field) }
  }

  claim Widening.examine.calls.size <= budget
  claim if not result.is_complete { Widening.examine.calls.size == budget }

  var rooms = target.map(position => IntSet.between(position, position)), tries = 0
  for field, axis in axes {
    invariant 0 <= tries <= budget and Widening.examine.calls.size == tries

    // The box wins at every stage, which is why running out of budget is safe.
    invariant are_rooms(axes, target, rooms) and all_win(rules, rooms)

    // The earlier rooms are settled, and the later ones haven't been touched.
    invariant are_narrow_from(target, rooms, field)
      and every settled in 0..field { is_full(axes, rules, target, rooms, settled) }

    if target[field] == axis.start { continue }
    onward = axis.onward(target[field])
    if onward == rooms[field] { continue }

    // If the budget runs out, the later fields aren't widened either. Beside a room that was cut
    // short, they could come out larger than their true rooms.
    var widest = copy rooms
    widest[field] = onward
    (room, spent) = find_room(rules, target, widest, field, axis, budget - tries)
      else return Widened { rooms, is_complete: false }

    proof one_more_room(
      axes,
      rules,
      target,
      rooms,
      widest,
      field,
      room,
      rooms.with_item_at(field, room),
    )
    rooms[field] = room
    tries += spent
  }

  Widened { rooms, is_complete: true }
}

// Cuts one field's room down until the whole box wins. Returns it with the number of tries that it
// took, or none if the budget ran out.
fn find_room(
  rules: [Rule],
  target: [Int],
  widest: [IntSet],
  field: Size,
  moved: Axis,
  budget: Int,
) -> (IntSet, Int)? {
  proved require every rule in rules { rule.region.is_within(widest.size) }
  proved require field < widest.size and is_in_box(widest, target) and budget >= 0
  proved require every position: Int {
    if widest[field].holds(position) { moved.reaches(position) and position != moved.start }
  }

  claim if result is some((room, tries)) {
    is_room_in(rules, widest, field, moved, room) and 0 <= tries <= budget
  }

  claim Widening.examine.calls.size <= budget
  claim Widening.examine.calls.size == if result is some((_, tries)) { tries } else { budget }

  axes = axes_across(widest, target, field)
  box = gaps_in(widest, axes)
  var widening = Widening { field, moved, room: Frozen.of(widest[field]), axes, box }
  widening.add_rules(rules)

  var tries = 0
  loop {
    decreases (budget - tries, widening.doubts.size)
    invariant 0 <= tries <= budget and Widening.examine.calls.size == tries
    invariant widening.is_for(widest, field, moved) and widening.doubts_what_loses(rules)

    // A position is only ever lost to a point that loses, so the room is never too small.
    invariant has_lost_fairly(rules, widest, field, moved, widening.room)

    spec before = widening
    doubt = widening.doubts.pop(is_nearer) else return (copy widening.room.value, tries)
    prove every point: List<Int> {
      before.is_doubted(point)
        == (widening.is_doubted(point) or doubt.admits(widening.approvals, point))
    }

    whole = doubt.piece.region()
    region = widening.part_inside(whole)
    way = cheapest_way(widening.axes, region) else continue
    if tries == budget { return none }
    tries += 1
    spec popped = widening
    widening.examine(doubt, whole, region, way.positions(widening.axes))
    proof try_is_fair(rules, widest, before, popped, doubt, widening)
  }
}

// Returns axes that run from one end of each room to the other.
fn axes_across(rooms: [IntSet], target: [Int], field: Size) -> List<Axis> {
  proved require is_in_box(rooms, target)
  claim result.size == rooms.size and every at, room in rooms {
    every position: Int {
      if room.holds(position) { result[at].reaches(position) }
    }
  }

  List.filled_by(rooms.size, at => {
    (low, high) = rooms[at].ends() else panic("a room holds the target")
    cost = Cost { per_step: if at == field { 1 } else { 0 } }
    Axis { start: target[at], low, high, is_ordered: true, cost }
  })
}

// Returns a region that limits each field to its room, where its axis doesn't do that already.
fn gaps_in(rooms: [IntSet], axes: [Axis]) -> Region {
  proved require axes.size == rooms.size
  claim result.is_within(axes.size)
  claim every point: List<Int> {
    if is_in_reach(axes, point) { result.holds(point) == is_in_box(rooms, point) }
  }

  var box = Region.everything()
  for at, room in rooms {
    invariant box.is_within(axes.size) and every point: List<Int> {
      if is_in_reach(axes, point) {
        box.holds(point) == every done in 0..at { rooms[done].holds(point[done]) }
      }
    }

    if room != axes[at].reach() { box.narrow(at, Frozen.of(room)) }
  }

  box
}

// Queues a doubt for each way to lose.
fn Widening.add_rules(edit self, rules: [Rule]) {
  proved require @approvals.is_empty() and @doubts.items().is_empty()
  proved require every rule in rules { rule.region.is_within(@axes.size) }
  claim @has_same_box(old self) and identical(@room, old @room)
  claim every point: List<Int> {
    if is_in_reach(@axes, point) { @is_doubted(point) == not wins(rules, point) }
  }

  // These are the rules since the last one of the other kind.
  var wanted = List<Region>(), unwanted = List<Region>()
  for done, rule in rules {
    invariant wanted.is_empty() or unwanted.is_empty()
    invariant every point: List<Int> {
      if is_in_reach(@axes, point) {
        is_approved = is_in_any(@approvals, point) or is_in_any(wanted, point)
        is_suspect = @is_doubted(point) or is_in_any(unwanted, point)
        wins(rules[..done], point) == (is_approved and not @is_doubted(point))
          and if is_refused(rules, done, point) {
            is_suspect or is_approved
          } else {
            not is_suspect
          }
      }
    }

    if cheapest_way(@axes, rule.region) is none { continue }
    if rule.is_wanted {
      @add_refusals(join_bands(@axes, unwanted))
      unwanted.clear()
      wanted.push(rule.region)
    } else {
      @add_approvals(join_bands(@axes, wanted))
      wanted.clear()
      unwanted.push(rule.region)
    }
  }

  // Whatever no wanted rule holds is lost, whether or not one of the last rules refuses it.
  @add_approvals(join_bands(@axes, wanted))
  @add_refusals([Region.everything()])
}

fn Widening.add_approvals(edit self, take regions: List<Region>) {
  proved require every region in regions { region.is_within(@axes.size) }
  claim @has_same_box(old self) and identical(@room, old @room)
  claim every point: List<Int> {
    @is_doubted(point) == (old self).is_doubted(point)
      and is_in_any(@approvals, point)
        == (is_in_any(old @approvals, point) or is_in_any(old regions, point))
  }

  @approvals.append(regions)
}

fn Widening.add_refusals(edit self, regions: [Region]) {
  proved require every region in regions { region.is_within(@axes.size) }
  claim @only_queued(old self)
  claim every point: List<Int> {
    if is_in_reach(@axes, point) {
      @is_doubted(point)
        == ((old self).is_doubted(point)
          or (is_in_any(regions, point) and not is_in_any(@approvals, point)))
    }
  }

  for region in regions {
    @add_doubt(:uncut(Frozen.of(region)), region, @approvals.size)
  }
}

// Queues a piece, unless the part of it that matters is out of reach.
fn Widening.add_doubt(edit self, take piece: Piece, part: Region, approval_count: Size) {
  proved require piece.exists() and piece.is_within(@axes.size) and part.is_within(@axes.size)
  proved require approval_count <= @approvals.size
  claim @only_queued(old self)
  claim every point: List<Int> {
    if is_in_reach(@axes, point) and part.holds(point) == (old piece).holds(point) {
      @is_doubted(point)
        == ((old self).is_doubted(point)
          or (part.holds(point) and not is_in_first(@approvals, approval_count, point)))
    }
  }

  way = cheapest_way(@axes, part) else return
  @doubts.push(Doubt { piece, approval_count, effort: way.effort }, is_nearer)
}

// The nearest doubt goes first, since a run that ends there leaves nothing to ask about further on.
// Of two that are as near in the field, the one that's further along in the others goes first.
fn is_nearer(a: Doubt, b: Doubt) -> Bool {
  (a.effort.cost, b.effort.steps) < (b.effort.cost, a.effort.steps)
}

fn Widening.part_inside(self, whole: Region) -> Region {
  proved require whole.is_within(@axes.size)
  claim @is_part_inside(whole, result)

  var region = common_region([@box, whole])
  region.narrow(@field, @room)
  region
}

// Tries the nearest point of `region`, which is the part of the doubt's whole that's in the box.
// Either the room shrinks, or some of the doubt is cleared. The rest of it is queued again.
fn Widening.examine(edit self, doubt: Doubt, whole: Region, region: Region, point: [Int]) {
  proved require doubt.is_within(@axes.size, @approvals.size) and doubt.piece.stands_for(whole)
  proved require whole.is_within(@axes.size) and @is_part_inside(whole, region)
  proved require is_cheapest_in(@axes, region, point)
  claim @has_same_box(old self) and @has_requeued(old self, doubt)
  claim (old self).may_shrink_to(@room, doubt)

  var obstacles = @approvals_at(point, region, doubt.approval_count) else return
  obstacles.sort_with(is_harder)
  if obstacles.first() is some(hardest) {
    var removed = hardest.region.ordered_by(exit_counts(obstacles, @axes.size))
    if hardest.exit_fields == [@field]
        and @cleared_across(region, point, doubt.approval_count) is some(cleared) {
      removed = @cut_for(cleared, region, point[@field])
    }

    @split(doubt, whole, region, removed)
  } else {
    @room = Frozen.of(@room_without(point, region, doubt))
    @doubts.push(doubt, is_nearer)
  }
}

// Returns the approvals that hold the region's nearest point, or none if one holds all of it.
fn Widening.approvals_at(
  self,
  point: [Int],
  region: Region,
  approval_count: Size,
) -> List<Obstacle>? {
  proved require is_cheapest_in(@axes, region, point) and approval_count <= @approvals.size
  claim match result {
    some([]) => not is_in_first(@approvals, approval_count, point)
    some(obstacles) => every found in obstacles {
      found.is_sized_up(@axes, region, point) and @clears(found.region, region, approval_count)
    }
    none => @clears(region, region, approval_count)
  }

  survey(@axes, region, point, @approvals[..approval_count]).obstacles
}

// Queues what's left of a doubt once some approved points are taken out of it.
fn Widening.split(edit self, doubt: Doubt, whole: Region, region: Region, take removed: Region) {
  proved require doubt.is_within(@axes.size, @approvals.size) and doubt.piece.stands_for(whole)
  proved require whole.is_within(@axes.size) and @is_part_inside(whole, region)
  proved require removed.is_within(@axes.size) and @clears(removed, region, doubt.approval_count)
  claim @only_queued(old self) and @has_requeued(old self, doubt)

  pieces = region.without(removed)
  split = Frozen.of(Split { whole: @allowance.keep(doubt.piece, whole), removed })
  for index, piece in pieces {
    invariant every point: List<Int> {
      if @is_inside(point) {
        @is_doubted(point)
          == ((old self).is_doubted(point)
            or (pieces[..index].any(added => added.holds(point))
              and not is_in_first(@approvals, doubt.approval_count, point)))
      }
    }

    @add_doubt(:cut(split, index), piece, doubt.approval_count)
  }
}

// Returns the field's positions at which one approval or another holds all of the region. Cutting
// those out together saves each doubt from crossing a long run of approvals one by one. Returns
// none unless there are several.
fn Widening.cleared_across(self, region: Region, point: [Int], approval_count: Size) -> IntSet? {
  proved require point.size == @axes.size and approval_count <= @approvals.size
  proved require region.is_within(@axes.size)
  claim if result is some(positions) { @clears_at(positions, region, approval_count) }

  reach = @axes[@field].reach()
  var cleared = List<IntSet>()
  for approval in @approvals[..approval_count] {
    invariant every positions in cleared {
      every other: List<Int> {
        if is_in_reach(@axes, other) and region.holds(other) and positions.holds(other[@field]) {
          is_in_first(@approvals, approval_count, other)
        }
      }
    }

    if approval.has_apart_from(@field, point) and @spans(approval, region) {
      cleared.push(approval.allowed(@field, reach))
    }
  }

  if cleared.size > 1 { IntSet.union_of(cleared) } else { none }
}

// Returns a region that takes the cleared positions out of this one. The doubt's pieces will keep
// it, so if it's too long, it's just the stretch of them that the point is in.
fn Widening.cut_for(edit self, take cleared: IntSet, region: Region, position: Int) -> Region {
  var positions = cleared
  @allowance.add_share()
  if not @allowance.try_spend([positions.span_count()]) {
    positions = region.allowed_outside(@field, positions).gap_at(position)
  }

  var cut = Region.everything()
  cut.narrow(@field, Frozen.of(positions))
  cut
}

// Whether the approval holds all of the region, in every field but the one that's being widened.
fn Widening.spans(self, approval: Region, region: Region) -> Bool {
  proved require approval.is_within(@axes.size) and region.is_within(@axes.size)
  claim every point: List<Int> {
    if result and is_in_reach(@axes, point) and region.holds(point) {
      approval.holds(point) == approval.permits(@field, point[@field])
    }
  }

  for limit in approval.limits {
    if limit.field == @field { continue }
    outside = region.allowed_outside(limit.field, limit.values)
    if @axes[limit.field].nearest(outside) is not none { return false }
  }

  true
}

// Returns what's left of the room, given a point of the doubt that loses. A run ends just before
// it. Choices have no order, so all that would lose in its place go at once.
fn Widening.room_without(self, point: [Int], region: Region, doubt: Doubt) -> IntSet {
  proved require doubt.approval_count <= @approvals.size and region.is_within(@axes.size)
  proved require @is_inside(point) and region.holds(point) and doubt.admits(@approvals, point)
  proved require every other: List<Int> {
    if is_in_reach(@axes, other) and region.holds(other) {
      @is_inside(other) and doubt.piece.holds(other)
    }
  }

  claim @may_shrink_to(result, doubt)

  if @moved.is_ordered { return @room.difference(@moved.at_or_past(point[@field])) }
  lost = @unapproved_beside(point, region, doubt.approval_count)
  @room.difference(lost)
}

// Returns the positions that the field could have in this point, and be in the region and in none
// of the approvals.
fn Widening.unapproved_beside(self, point: [Int], region: Region, approval_count: Size) -> IntSet {
  proved require is_in_reach(@axes, point)
    and region.holds(point)
    and approval_count <= @approvals.size
  claim every position: Int {
    if result.holds(position) {
      other = point.with_item_at(@field, position)
      is_in_reach(@axes, other)
        and region.holds(other)
        and not is_in_first(@approvals, approval_count, other)
    }
  }

  reach = @axes[@field].reach()
  var approved = List<IntSet>()
  for done, approval in @approvals[..approval_count] {
    invariant every position: Int {
      if reach.holds(position)
          and is_in_first(@approvals, done, point.with_item_at(@field, position)) {
        any positions in approved { positions.holds(position) }
      }
    }

    if approval.has_apart_from(@field, point) { approved.push(approval.allowed(@field, reach)) }
  }

  region.allowed(@field, reach).difference(IntSet.union_of(approved))
}

pub spec fn is_in_box(rooms: [IntSet], point: [Int]) -> Bool {
  point.size == rooms.size and every field in 0..rooms.size { rooms[field].holds(point[field]) }
}

pub spec fn all_win(rules: [Rule], rooms: [IntSet]) -> Bool {
  every point: List<Int> {
    if is_in_box(rooms, point) { wins(rules, point) }
  }
}

pub spec fn are_rooms(axes: [Axis], target: [Int], rooms: [IntSet]) -> Bool {
  rooms.size == axes.size
    and target.size == axes.size
    and every field in 0..axes.size { is_room(axes[field], target[field], rooms[field]) }
}

// Whether the room holds the target's position, and runs on from it with no break.
pub spec fn is_room(axis: Axis, target: Int, room: IntSet) -> Bool {
  room.holds(target) and every far: Int {
    if room.holds(far) {
      axis.is_onward(far, target) and every near: Int {
        if axis.is_onward(near, target) and axis.includes(far, near) { room.holds(near) }
      }
    }
  }
}

// Whether each position that this field's room lacks is kept out by some point that loses.
pub spec fn is_full(
  axes: [Axis],
  rules: [Rule],
  target: [Int],
  rooms: [IntSet],
  field: Int,
) -> Bool {
  if not (0 <= field < axes.size and axes.size == target.size == rooms.size) { return false }
  every position: Int {
    if axes[field].is_onward(position, target[field]) and not rooms[field].holds(position) {
      any point: List<Int> {
        is_trial(axes, target, rooms, field, position, point) and not wins(rules, point)
      }
    }
  }
}

// Whether the point has the earlier fields in their rooms, the later ones at the target, and this
// one at the position or on the way there.
pub spec fn is_trial(
  axes: [Axis],
  target: [Int],
  rooms: [IntSet],
  field: Int,
  position: Int,
  point: [Int],
) -> Bool {
  0 <= field < axes.size
    and axes.size == target.size == rooms.size == point.size
    and (every earlier in 0..field { rooms[earlier].holds(point[earlier]) })
    and (every later in field + 1..axes.size { point[later] == target[later] })
    and axes[field].is_onward(point[field], target[field])
    and axes[field].includes(position, point[field])
}
