// A rule is a table's row, as it's seen by someone who wants one outcome. The first rule that holds
// a point decides whether that point wins.

import ./region { Region }

pub data Rule { region: Region, is_wanted: Bool }

internal fn is_winning(rules: [Rule], point: [Int]) -> Bool {
  proved require every rule in rules { rule.region.is_within(point.size) }
  claim result == wins(rules, point)

  rules.first_where(rule => rule.region.has(point)) is some(first) and first.is_wanted
}

// Whether a wanted rule holds the point, and no unwanted one does before it.
pub spec fn wins(rules: [Rule], point: [Int]) -> Bool {
  any at in 0..rules.size {
    rules[at].is_wanted and rules[at].region.holds(point) and not is_refused(rules, at, point)
  }
}

pub spec fn is_refused(rules: [Rule], rule_count: Int, point: [Int]) -> Bool {
  any at in 0..rules.size {
    at < rule_count and not rules[at].is_wanted and rules[at].region.holds(point)
  }
}
