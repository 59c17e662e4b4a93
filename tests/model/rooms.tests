// Compares rooms with a model that tries every pick.
import random
import whatif { Extent, Room, rooms }
import ./case { Case, Dimension, combinations }
import ./drawing { five_by_four, mixed_case, random_dimensions }

// The digits in each field's room, found by trying every combination. A run is listed from the
// suggested digit onward.
fn Case.full_rooms(self, point: [Int]) -> List<List<Int>> {
  var picks = point.map(digit => List.filled(1, digit))
  for field, dimension in @dimensions {
    (from, to) = (@start[field], point[field])
    if to == from { continue }
    is_choice = dimension.scale == :choices
    candidates = if is_choice {
      dimension.digits().filter(digit => digit != from)
    } else if to > from {
      dimension.digits().filter(digit => digit >= to)
    } else {
      dimension.digits().filter(digit => digit <= to).reversed()
    }

    var room = List<Int>()
    for digit in candidates {
      picks[field] = [digit]
      if combinations(picks).all(pick => @works(pick)) {
        room.push(digit)
      } else if not is_choice {
        break
      }
    }

    picks[field] = room
  }

  picks
}

fn Case.rooms_of(self, point: [Int], picks: [List<Int>]) -> List<Room> {
  var found = List<Room>()
  for field, dimension in @dimensions {
    if point[field] == @start[field] { continue }
    all = picks[field].map(digit => dimension.value(digit))
    values: Extent = if dimension.scale == :choices {
      :choices(all)
    } else if point[field] > @start[field] {
      :up(all[0], all[all.size - 1])
    } else {
      :down(all[0], all[all.size - 1])
    }

    found.push(Room { field: dimension.name, values })
  }

  found
}

// Returns whether an earlier room left less for a later one.
fn compare_rooms(case: Case, point: [Int]) -> Bool {
  (table, question, suggestion) = (case.table(), case.question(), case.by_hand(point))
  if case.plan(point) is none {
    expect rooms(table, question, suggestion) fails :change_not_allowed(_)
    return false
  } else if not case.works(point) {
    expect rooms(table, question, suggestion) fails :outcome_not_reached("yes")
    return false
  }

  picks = case.full_rooms(point)
  full = case.rooms_of(point, picks)
  least = case.rooms_of(point, point.map(digit => List.filled(1, digit)))
  expect rooms(table, question, suggestion) == :complete(full)
  for budget in [0, 1, 2, 3, 5, 8, 13] {
    match rooms(table, question, suggestion, budget) {
      :complete(found) => expect found == full
      :out_of_budget(found) => {
        expect found.size == full.size
        for at, room in found { expect room == full[at] or room == least[at] }
      }
    }
  }

  for field, room in picks {
    var alone = copy case
    alone.start = point
    alone.start[field] = case.start[field]
    if alone.full_rooms(point)[field] != room { return true }
  }

  false
}

// Tries any point at all, which is often refused, and a few that work. Counts those whose rooms
// meet.
fn compare_some_rooms(edit rng: random.Rng, dimensions: [Dimension]) -> Int {
  case = mixed_case(edit rng, dimensions)
  var working = case.working()
  rng.shuffle(edit working)
  _ = compare_rooms(case, rng.choice(case.points()) else panic("there's a point"))
  working.first_items(3).count(point => compare_rooms(case, point))
}

test "the rooms are the model's, or else the budget ran out" (seed: u32) {
  set_time_limit(120s)
  var rng = random.new(seed)
  for dimensions in [five_by_four, random_dimensions(edit rng)] {
    _ = compare_some_rooms(edit rng, dimensions)
  }
}

test "a fixed run of tables has the model's rooms, and includes many that meet" {
  set_time_limit(120s)
  is_any_shape = each(false, true)
  var rng = random.new(3), meeting = 0
  for _ in 0..if is_any_shape { 9000 } else { 4000 } {
    dimensions = if is_any_shape { random_dimensions(edit rng) } else { five_by_four }
    meeting += compare_some_rooms(edit rng, dimensions)
  }

  expect meeting >= 100
}
