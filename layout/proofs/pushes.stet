// Why the two passes give the best drag that the minimums allow. Each lemma follows the second pass
// down the tree, and `step` has what it does at one branch.

part of drag

// One drag, after both passes.
spec data Push { way: Way, distance: Int, positions: Positions, ratios: Ratios, panes: Panes }

spec fn start_move(before: Rect, after: Rect, axis: Axis) -> Int {
  after.start(axis) - before.start(axis)
}

spec fn end_move(before: Rect, after: Rect, axis: Axis) -> Int {
  start_move(before, after, axis) + after.length(axis) - before.length(axis)
}

// Whether the node's ends move only along `axis`, and take no more than it has to spare. If it's
// short of its minimum, they don't move at all.
spec fn can_resize(node: Node, before: Rect, after: Rect, axis: Axis) -> Bool {
  across: Axis = if axis is :horizontal { :vertical } else { :horizontal }
  after.start(across) == before.start(across)
    and after.length(across) == before.length(across)
    and (after == before
      or min(before.length(axis), after.length(axis)) >= node.minimum().along(axis))
}

// Whether the second pass fits this node from `before` into `after`.
spec fn Push.reaches(self, node: Node, before: Rect, after: Rect) -> Bool {
  axis = @way.axis
  pushed = toward(@way.is_forward, @distance - reach(node, before, @way))
  ends = (start_move(before, after, axis), end_move(before, after, axis))
  @distance >= 0
    and has_unique_ids(node)
    and is_measured(node, axis, @panes)
    and is_refitted(node, before, after, @positions, @ratios)
    and can_resize(node, before, after, axis)
    and (every id: DividerId {
      branches(node, id) == 0 or @positions.get(id) == planned(node, before, @way, @distance, id)
    })
    and (branches(node, @way.divider) == 0
      or axis_of(node, @way.divider) == axis
        and ends == if @way.is_forward { (0, pushed) } else { (pushed, 0) })
}

spec fn Push.moved(self, node: Node, before: Rect, after: Rect, id: DividerId) -> Int {
  position_of(adjusted(node, @ratios), after, id) - position_of(node, before, id)
}

// How far the first pass moves a branch's own divider.
spec fn Push.planned_move(self, branch: Branch, parts: Parts) -> Int {
  inside = reach(branch.first, parts.first, @way) + reach(branch.second, parts.second, @way)
  if is_link(branch, @way) { toward(@way.is_forward, @distance - inside) } else { 0 }
}

// A divider moves as planned, unless one of its branch's ends pushes it.
proof fn step(push: Push, branch: Branch, before: Rect, after: Rect) {
  require push.reaches(:branch(branch), before, after)

  spec axis = push.way.axis
  spec was = branch.cut(before)
  spec now = cut_with(branch, push.ratios, after)
  spec move = start_move(was.divider, now.divider, branch.axis)
  spec low = start_move(before, after, axis) - spare(branch.first, was.first, axis)
  spec high = end_move(before, after, axis) + spare(branch.second, was.second, axis)

  claim move
    == if branch.axis == axis { max(low, min(push.planned_move(branch, was), high)) } else { 0 }
  claim branches(:branch(branch), push.way.divider) == 0 or move == push.planned_move(branch, was)
  claim now.divider.length(branch.axis) == was.divider.length(branch.axis)
  claim push.reaches(branch.first, was.first, now.first)
  claim push.reaches(branch.second, was.second, now.second)

  wanted = push.positions.get(branch.divider) else was.divider.start(branch.axis)
  prove wanted == was.divider.start(branch.axis) + push.planned_move(branch, was)
  ratio_at_is_exact(branch, after, wanted)
  prove branches(:branch(branch), push.way.divider) <= 1
}

proof fn push_is_allowed(push: Push, node: Node, before: Rect, after: Rect, moves: Moves) {
  require push.reaches(node, before, after)
  require every id: DividerId {
    branches(node, id) == 0 or move_of(moves, id) == push.moved(node, before, after, id)
  }

  spec axis = push.way.axis

  claim allows(
    node,
    before,
    axis,
    push.panes,
    moves,
    start_move(before, after, axis),
    end_move(before, after, axis),
  )

  if node is :branch(branch) {
    was = branch.cut(before)
    now = cut_with(branch, push.ratios, after)
    step(push, branch, before, after)
    push_is_allowed(push, branch.first, was.first, now.first, moves)
    push_is_allowed(push, branch.second, was.second, now.second, moves)
  }
}

proof fn push_goes_the_distance(push: Push, node: Node, before: Rect, after: Rect) {
  require push.reaches(node, before, after)

  claim branches(node, push.way.divider) == 0
    or push.moved(node, before, after, push.way.divider)
      == toward(push.way.is_forward, push.distance)

  if node is :branch(branch) {
    was = branch.cut(before)
    now = cut_with(branch, push.ratios, after)
    step(push, branch, before, after)
    push_goes_the_distance(push, branch.first, was.first, now.first)
    push_goes_the_distance(push, branch.second, was.second, now.second)
  }
}

// No moves that are allowed take more from a node than it has to spare, or take the dragged divider
// beyond its reach.
proof fn moves_are_limited(
  node: Node,
  rect: Rect,
  way: Way,
  panes: Panes,
  moves: Moves,
  start: Int,
  end: Int,
) {
  require has_unique_ids(node), is_measured(node, way.axis, panes)
  require allows(node, rect, way.axis, panes, moves, start, end)

  spec move = move_of(moves, way.divider)

  claim start - end <= spare(node, rect, way.axis)
  claim if axis_of(node, way.divider) == way.axis {
    (if way.is_forward { move - end } else { start - move }) <= reach(node, rect, way)
  }

  if node is :branch(branch) {
    parts = branch.cut(rect)
    own = move_of(moves, branch.divider)
    is_along = branch.axis == way.axis
    moves_are_limited(
      branch.first,
      parts.first,
      way,
      panes,
      moves,
      start,
      if is_along { own } else { end },
    )
    moves_are_limited(
      branch.second,
      parts.second,
      way,
      panes,
      moves,
      if is_along { own } else { start },
      end,
    )
  }
}

// If other moves push a node's ends inward at least as far, they move its dividers at least as far.
proof fn push_is_least(
  push: Push,
  node: Node,
  before: Rect,
  after: Rect,
  moves: Moves,
  start: Int,
  end: Int,
  id: DividerId,
) {
  require push.reaches(node, before, after)
  require allows(node, before, push.way.axis, push.panes, moves, start, end)
  require move_of(moves, push.way.divider) == toward(push.way.is_forward, push.distance)
  require start_move(before, after, push.way.axis) <= max(start, 0)
  require end_move(before, after, push.way.axis) >= min(end, 0)

  claim push.moved(node, before, after, id).abs() <= move_of(moves, id).abs()

  if node is :branch(branch) {
    was = branch.cut(before)
    now = cut_with(branch, push.ratios, after)
    own = move_of(moves, branch.divider)
    first_end = if branch.axis == push.way.axis { own } else { end }
    second_start = if branch.axis == push.way.axis { own } else { start }
    step(push, branch, before, after)
    moves_are_limited(branch.first, was.first, push.way, push.panes, moves, start, first_end)
    moves_are_limited(branch.second, was.second, push.way, push.panes, moves, second_start, end)

    // The other moves take this divider at least as far, so the same holds for both sides.
    prove min(own, 0) <= start_move(was.divider, now.divider, branch.axis) <= max(own, 0)
    push_is_least(push, branch.first, was.first, now.first, moves, start, first_end, id)
    push_is_least(push, branch.second, was.second, now.second, moves, second_start, end, id)
  }
}

// Whether the passes were given this drag, and went as far as was asked or as the window allows.
spec fn Push.is_for(self, drag: Drag) -> Bool {
  asked = drag.wanted - position_of(drag.before, drag.window, drag.divider)
  @reaches(drag.before, drag.window, drag.window)
    and identical(@panes, drag.panes)
    and drag.after == adjusted(drag.before, @ratios)
    and @way.divider == drag.divider
    and axis_of(drag.before, drag.divider) == @way.axis
    and @way.is_forward == (asked > 0)
    and @distance == min(asked.abs(), reach(drag.before, drag.window, @way))
}

proof fn push_is_best(push: Push, drag: Drag) {
  require push.is_for(drag)

  spec root = drag.before
  spec window = drag.window

  claim drag.squeezes_nothing()
  claim drag.follows_the_mouse()
  claim drag.pushes_only_as_needed()

  push_goes_the_distance(push, root, window, window)
  prove every moves: Moves {
    if (every id: DividerId { move_of(moves, id) == drag.moved(id) }) { drag.could_make(moves) }
  } by {
    push_is_allowed(push, root, window, window, moves)
  }

  prove every moves: Moves {
    if drag.could_make(moves) {
      move = move_of(moves, drag.divider)
      (if push.way.is_forward { move } else { -move }) <= reach(root, window, push.way)
    }
  } by {
    moves_are_limited(root, window, push.way, push.panes, moves, 0, 0)
  }

  prove every moves: Moves, id: DividerId {
    if drag.could_make(moves) and move_of(moves, drag.divider) == drag.moved(drag.divider) {
      drag.moved(id).abs() <= move_of(moves, id).abs()
    }
  } by {
    push_is_least(push, root, window, window, moves, 0, 0, id)
  }
}

proof fn passes_are_best(
  root: Node,
  window: Rect,
  divider: DividerId,
  wanted: Int,
  track: Track,
  positions: Positions,
  ratios: Ratios,
) {
  require Int.min_value() <= wanted <= Int.max_value()
  require axis_of(root, divider) == track.axis, track.plans(positions, wanted)
  require not has_unique_ids(root)
    or track.is_for(root, window, divider) and is_refitted(root, window, window, positions, ratios)

  claim are_best(ratios, root, window, divider, wanted)

  way = Way { divider, axis: track.axis, is_forward: wanted > track.position }
  prove every panes: Panes {
    if has_unique_ids(root) and is_measured(root, track.axis, panes) {
      Drag { before: root, after: adjusted(root, ratios), window, panes, divider, wanted }.is_best()
    }
  } by {
    push_is_best(
      Push { way, distance: track.distance(wanted), positions, ratios, panes },
      Drag { before: root, after: adjusted(root, ratios), window, panes, divider, wanted },
    )
  }
}
