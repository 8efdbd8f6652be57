// Just what each of a drag's two passes works out.

part of drag

// The divider that's dragged, and which way it goes.
spec data Way { divider: DividerId, axis: Axis, is_forward: Bool }

// Returns a distance as a move in this direction. A negative one is no move.
spec fn toward(is_forward: Bool, distance: Int) -> Int {
  if is_forward { max(distance, 0) } else { -max(distance, 0) }
}

// Whether this branch's divider is the dragged one, or is ahead of it in a split around it.
spec fn is_link(branch: Branch, way: Way) -> Bool {
  behind = if way.is_forward { branch.first } else { branch.second }
  branch.axis == way.axis and (branch.divider == way.divider or branches(behind, way.divider) > 0)
}

// How far the dragged divider can go before it pushes the node's own end.
spec fn reach(node: Node, rect: Rect, way: Way) -> Int {
  claim result >= 0
  claim branches(node, way.divider) > 0 or result == 0

  :branch(branch) = node else return 0
  parts = branch.cut(rect)
  inside = reach(branch.first, parts.first, way) + reach(branch.second, parts.second, way)
  if not is_link(branch, way) { return inside }
  if way.is_forward { return inside + spare(branch.second, parts.second, way.axis) }
  inside + spare(branch.first, parts.first, way.axis)
}

// Returns where the first pass puts a divider, or none if it leaves that one to the second.
spec fn planned(node: Node, rect: Rect, way: Way, distance: Int, id: DividerId) -> Int? {
  claim result is none or branches(node, id) > 0 and branches(node, way.divider) > 0

  :branch(branch) = node else return none
  parts = branch.cut(rect)
  if branch.divider != id {
    return planned(branch.first, parts.first, way, distance, id)
      else planned(branch.second, parts.second, way, distance, id)
  }

  if not is_link(branch, way) { return none }
  inside = reach(branch.first, parts.first, way) + reach(branch.second, parts.second, way)
  parts.divider.start(way.axis) + toward(way.is_forward, distance - inside)
}

spec fn Track.links(self, is_forward: Bool) -> [Link] {
  if is_forward { @forward } else { @back }
}

spec fn total_spare(links: [Link]) -> Int { links.sum(link => link.spare) }

// The same as `planned`, but from a track's links.
spec fn pushed_to(links: [Link], is_forward: Bool, distance: Int, id: DividerId) -> Int? {
  last = links.last() else return none
  inside = links[..links.size - 1]
  if last.divider != id { return pushed_to(inside, is_forward, distance, id) }
  last.position + toward(is_forward, distance - total_spare(inside))
}

// Whether the links are those of the splits around the dragged divider.
spec fn is_chain(links: [Link], node: Node, rect: Rect, way: Way) -> Bool {
  total_spare(links) == reach(node, rect, way) and every distance: i128, id: DividerId {
    pushed_to(links, way.is_forward, distance, id) == planned(node, rect, way, distance, id)
  }
}

spec fn Track.is_for(self, node: Node, rect: Rect, divider: DividerId) -> Bool {
  @position == position_of(node, rect, divider)
    and is_chain(@forward, node, rect, Way { divider, axis: @axis, is_forward: true })
    and is_chain(@back, node, rect, Way { divider, axis: @axis, is_forward: false })
}

// Whether each link is between `start` and `end`, however far it's pushed.
spec fn Track.stays_in(self, start: Int, end: Int) -> Bool {
  (every at, link in @forward {
    link.position + total_spare(@forward) - total_spare(@forward[..at]) <= end
  })
    and every at, link in @back {
      link.position - total_spare(@back) + total_spare(@back[..at]) >= start
    }
}

// How far the dragged divider goes.
spec fn Track.distance(self, wanted: Int) -> Int {
  min((wanted - @position).abs(), total_spare(@links(wanted > @position)))
}

// Whether `positions` has just the links ahead of the drag, each where it's pushed to.
spec fn Track.plans(self, positions: Positions, wanted: Int) -> Bool {
  is_forward = wanted > @position
  every id: DividerId {
    positions.get(id) == pushed_to(@links(is_forward), is_forward, @distance(wanted), id)
  }
}

spec fn cut_with(branch: Branch, ratios: Ratios, rect: Rect) -> Parts {
  branch.cut_by(ratios.get(branch.divider) else branch.ratio, rect)
}

// Whether `ratios` puts each divider where the second pass meant it to be.
spec fn is_refitted(
  node: Node,
  before: Rect,
  after: Rect,
  positions: Positions,
  ratios: Ratios,
) -> Bool {
  :branch(branch) = node else return true
  old_parts = branch.cut(before)
  parts = cut_with(branch, ratios, after)
  wanted = positions.get(branch.divider) else old_parts.divider.start(branch.axis)
  parts == branch.cut_by(ratio_at(branch, after, wanted), after)
    and is_refitted(branch.first, old_parts.first, parts.first, positions, ratios)
    and is_refitted(branch.second, old_parts.second, parts.second, positions, ratios)
}

proof fn other_ratios_are_ignored(
  node: Node,
  before: Rect,
  after: Rect,
  positions: Positions,
  ratios: Ratios,
  later: Ratios,
) {
  require is_refitted(node, before, after, positions, ratios)
  require every id: DividerId { branches(node, id) == 0 or later.get(id) == ratios.get(id) }

  claim is_refitted(node, before, after, positions, later)

  if node is :branch(branch) {
    old_parts = branch.cut(before)
    parts = cut_with(branch, ratios, after)
    other_ratios_are_ignored(branch.first, old_parts.first, parts.first, positions, ratios, later)
    other_ratios_are_ignored(
      branch.second, old_parts.second, parts.second, positions, ratios, later,
    )
  }
}

// `ratio_at` can put a divider anywhere that the two sides' spare pixels allow.
proof fn ratio_at_is_exact(branch: Branch, rect: Rect, position: Pixels) {
  spec now = branch.cut(rect)
  spec low = now.divider.start(branch.axis) - spare(branch.first, now.first, branch.axis)
  spec high = now.divider.start(branch.axis) + spare(branch.second, now.second, branch.axis)

  claim branch.cut_by(ratio_at(branch, rect, position), rect).divider.start(branch.axis)
    == max(low, min(position, high))
}
