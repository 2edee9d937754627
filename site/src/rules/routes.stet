// Finds the cheapest open routes through a network of corners and streets, which are known by their
// positions in lists.

// The two corners that a street joins. It can be driven either way.
pub data Link { from: Size, to: Size }

pub data Network { corner_count: Size, links: List<Link> }
  where every link in links { link.from < corner_count and link.to < corner_count }

// One street of a route, in the direction that it's driven.
pub data Step { street: Size, from: Size, to: Size }

pub data Route { steps: List<Step>, cost: Int }

spec fn Network.allows(self, step: Step) -> Bool {
  link = @links.get(step.street) else return false
  (link.from == step.from and link.to == step.to) or (link.to == step.from and link.from == step.to)
}

// Whether the steps follow real streets, without a gap, from one corner to the other.
pub spec fn Network.leads(self, steps: [Step], from: Int, to: Int) -> Bool {
  last = steps.last() else return from == to
  last.to == to and @allows(last) and @leads(steps[..steps.size - 1], from, last.from)
}

pub spec fn Network.can_drive(self, open: [Bool], steps: [Step], from: Int, to: Int) -> Bool {
  @leads(steps, from, to) and every step in steps { open.get(step.street) == true }
}

pub spec fn Network.connects(self, open: [Bool], from: Int, to: Int) -> Bool {
  any steps: List<Step> { @can_drive(open, steps, from, to) }
}

pub spec fn total(costs: [Size], steps: [Step]) -> Int {
  steps.sum(step => Int(costs.get(step.street) else 0))
}

// Returns the cheapest route to each corner, or none where the closures leave no way to it.
pub fn Network.cheapest_from(self, start: Size, open: [Bool], costs: [Size]) -> List<Route?> {
  require start < @corner_count and open.size == @links.size and costs.size == @links.size
  claim terminates
  claim result.size == @corner_count
  claim are_real(self, start, open, costs, result)
  claim every corner in 0..result.size {
    every other: List<Step> {
      if @can_drive(open, other, start, corner) {
        costs_at_most(result, corner, total(costs, other))
      }
    }
  }

  // Streets run both ways, so a hub that reaches the start reaches nothing that the start doesn't.
  claim every hub in 0..@corner_count {
    every corner in 0..result.size {
      if @connects(open, hub, start) and @connects(open, hub, corner) { result[corner] is not none }
    }
  }

  // This is the Bellman-Ford search, which tries every street until none of them is a shortcut.
  var best = List<Route?>.filled(@corner_count, none)
  best[start] = Route { steps: [], cost: 0 }
  loop {
    invariant are_real(self, start, open, costs, best)
    decreases (unfound(best), summed_costs(best))

    spec before = best
    var has_improved = false
    for street, link in @links {
      invariant are_real(self, start, open, costs, best)
      invariant if has_improved { is_better(best, before) } else { best == before }
      invariant has_improved
        or every tried in 0..street { is_settled(self, open, costs, best, tried) }

      if not open[street] { continue }
      there = Step { street, from: link.from, to: link.to }
      back = Step { street, from: link.to, to: link.from }
      if take_shortcut(edit best, there, costs[street]) { has_improved = true }
      if take_shortcut(edit best, back, costs[street]) { has_improved = true }
    }

    if not has_improved { break }
  }

  prove every corner in 0..best.size {
    every other: List<Step> {
      if @can_drive(open, other, start, corner) { costs_at_most(best, corner, total(costs, other)) }
    }
  } by {
    nothing_is_cheaper(self, start, open, costs, best, other, corner)
  }

  prove every hub in 0..best.size {
    every corner in 0..best.size {
      every other: List<Step> {
        if @can_drive(open, other, hub, corner) { is_found(best, hub) == is_found(best, corner) }
      }
    }
  } by {
    ends_are_found_together(self, open, costs, best, other, hub, corner)
  }

  best
}

// Returns whether the step made a cheaper route to the corner where it ends.
fn take_shortcut(edit best: List<Route?>, step: Step, cost: Size) -> Bool {
  before = best[step.from] else return false
  if best[step.to] is some(known) and known.cost <= before.cost + cost { return false }
  best[step.to] = Route { steps: before.steps + [step], cost: before.cost + cost }
  true
}

spec fn unfound(best: [Route?]) -> Int { best.count(route => route is none) }

spec fn summed_costs(best: [Route?]) -> Int { best.sum(route => max(route?.cost else 0, 0)) }

// Each shortcut finds another corner or makes a route cheaper, which can't go on forever.
spec fn is_better(best: [Route?], before: [Route?]) -> Bool {
  unfound(best) < unfound(before)
    or (unfound(best) == unfound(before) and summed_costs(best) < summed_costs(before))
}

// Whether each route can be driven to its corner, and costs what it says.
pub spec fn are_real(
  network: Network,
  start: Int,
  open: [Bool],
  costs: [Size],
  best: [Route?],
) -> Bool {
  every corner in 0..best.size {
    if best[corner] is some(route) {
      network.can_drive(open, route.steps, start, corner)
        and route.cost == total(costs, route.steps)
    }
  }
}

pub spec fn costs_at_most(best: [Route?], corner: Int, limit: Int) -> Bool {
  0 <= corner < best.size and best[corner] is some(route) and route.cost <= limit
}

// Whether the street is no shortcut in either direction.
spec fn is_settled(
  network: Network,
  open: [Bool],
  costs: [Size],
  best: [Route?],
  street: Int,
) -> Bool {
  link = network.links.get(street) else return true
  cost = costs.get(street) else 0
  open.get(street) != true
    or (is_no_shortcut(best, link.from, link.to, cost)
      and is_no_shortcut(best, link.to, link.from, cost))
}

spec fn is_no_shortcut(best: [Route?], from: Int, to: Int, cost: Int) -> Bool {
  if 0 <= from < best.size and best[from] is some(route) {
    costs_at_most(best, to, route.cost + cost)
  } else {
    true
  }
}

// Once no single street is a shortcut, no whole route is one either, by induction on its steps.
proof fn nothing_is_cheaper(
  network: Network,
  start: Int,
  open: [Bool],
  costs: [Size],
  best: [Route?],
  other: [Step],
  corner: Int,
) {
  require costs_at_most(best, start, 0)
  require every street in 0..network.links.size { is_settled(network, open, costs, best, street) }
  require network.can_drive(open, other, start, corner)
  claim costs_at_most(best, corner, total(costs, other))

  if other.last() is some(last) {
    nothing_is_cheaper(network, start, open, costs, best, other[..other.size - 1], last.from)
  }
}

spec fn is_found(best: [Route?], corner: Int) -> Bool {
  0 <= corner < best.size and best[corner] is not none
}

// Once no street is a shortcut, the search has found both ends of any open route, or neither.
proof fn ends_are_found_together(
  network: Network,
  open: [Bool],
  costs: [Size],
  best: [Route?],
  steps: [Step],
  from: Int,
  to: Int,
) {
  require every street in 0..network.links.size { is_settled(network, open, costs, best, street) }
  require network.can_drive(open, steps, from, to)
  claim is_found(best, from) == is_found(best, to)

  if steps.last() is some(last) {
    ends_are_found_together(network, open, costs, best, steps[..steps.size - 1], from, last.from)
  }
}
