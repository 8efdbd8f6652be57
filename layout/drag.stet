// Moves a divider, which pushes the ones ahead of it as their panes reach their minimums.
//
// It works in two passes. The first finds where the dragged divider ends up, along with those of
// the splits around it. The second leaves each other divider where it is on screen, unless a
// minimum forces it along.

part proofs/passes, proofs/pushes

import ./geometry { Axis, Pixels, Rect, max_pixels }
import ./moves { Drag, Moves, allows, move_of }
import ./pane { Panes }
import ./share { Ratio }
import ./tree { DividerId, Ratios }
import ./visible {
  Branch, Node, Parts, adjusted, axis_of, branches, has_unique_ids, is_measured, position_of,
}

// A divider that a drag may move, and the pixels that the panes just beyond it have to spare.
data Link { divider: DividerId, position: Pixels, spare: Pixels }

// What a drag would push in each direction. Each list begins with the dragged divider, and goes on
// outward through the splits around it.
data Track { axis: Axis, position: Pixels, back: List<Link>, forward: List<Link> }

type Positions = Map<DividerId, Pixels>

// Returns the new ratios that take a divider as near to `position` as it can go, or none if it
// isn't on screen.
pub fn dragged(root: Node, window: Rect, divider: DividerId, position: Int) -> Ratios? {
  claim never panics except ["deep recursion"]
  claim (result is none) == (branches(root, divider) == 0)
  claim if result is some(ratios) {
    every id: DividerId { not ratios.has(id) or branches(root, id) > 0 }
  }

  claim if result is some(ratios) { are_best(ratios, root, window, divider, position) }

  track = try find_track(root, window, divider)
  positions = track.positions_for(position)
  var ratios = Ratios()
  refit(root, window, window, positions, edit ratios)
  proof passes_are_best(root, window, divider, position, track, positions, ratios)
  ratios
}

// Whether these ratios make the best drag, if the node is one that a layout could have on screen.
pub spec fn are_best(
  ratios: Ratios,
  root: Node,
  window: Rect,
  divider: DividerId,
  wanted: Int,
) -> Bool {
  every panes: Panes {
    if has_unique_ids(root) and every axis: Axis { is_measured(root, axis, panes) } {
      Drag { before: root, after: adjusted(root, ratios), window, panes, divider, wanted }.is_best()
    }
  }
}

fn find_track(node: Node, rect: Rect, divider: DividerId) -> Track? {
  claim result?.axis == axis_of(node, divider)
  claim if result is some(track) and has_unique_ids(node) { track.is_for(node, rect, divider) }
  claim if result is some(track) {
    track.stays_in(rect.start(track.axis), rect.start(track.axis) + rect.length(track.axis))
  }

  :branch(branch) = node else return none
  axis = branch.axis
  parts = branch.cut(rect)
  position = parts.divider.start(axis)
  back = Link { divider: branch.divider, position, spare: spare(branch.first, parts.first, axis) }
  forward = Link { ..back, spare: spare(branch.second, parts.second, axis) }
  if branch.divider == divider {
    return Track { axis, position, back: [back], forward: [forward] }
  }

  var in_first = find_track(branch.first, parts.first, divider)
  if edit in_first is some(track) {
    if track.axis == axis { track.forward.push(forward) }
    return in_first
  }

  var track = try find_track(branch.second, parts.second, divider)
  if track.axis == axis { track.back.push(back) }
  track
}

// Panes that are already short of their minimums have nothing to spare.
fn spare(node: Node, rect: Rect, axis: Axis) -> Pixels {
  max(rect.length(axis) - node.minimum().along(axis), 0)
}

// Each link takes what it can of the distance, and passes the rest on to the next.
fn Track.positions_for(self, wanted: Int) -> Positions {
  proved require @stays_in(0, max_pixels)

  claim never panics
  claim @plans(result, wanted)

  is_forward = wanted > @position
  links = if is_forward { @forward[..] } else { @back[..] }
  var remaining = min((i128(wanted) - @position).abs(), links.sum(link => i128(link.spare)))
  var positions = Positions()
  for at, link in links {
    invariant remaining == max(@distance(wanted) - total_spare(links[..at]), 0)
    invariant every id: DividerId {
      positions.get(id) == pushed_to(links[..at], is_forward, @distance(wanted), id)
    }

    moved = if is_forward { link.position + remaining } else { link.position - remaining }
    positions[link.divider] = Pixels.of(moved) else panic("spare pixels are inside the window")
    remaining -= min(remaining, link.spare)
  }

  positions
}

// Fits a node that was in `before` into `after`, with each divider as near as the minimums allow to
// where `positions` has it, or else to where it was.
fn refit(node: Node, before: Rect, after: Rect, positions: Positions, edit ratios: Ratios) {
  claim every id: DividerId {
    branches(node, id) > 0 or ratios.get(id) == (old ratios).get(id)
  }

  claim if has_unique_ids(node) and every id, _ in old ratios { branches(node, id) == 0 } {
    is_refitted(node, before, after, positions, ratios)
  }

  :branch(branch) = node else return
  old_parts = branch.cut(before)
  wanted = positions.get(branch.divider) else old_parts.divider.start(branch.axis)
  parts = branch.cut_by(ratio_at(branch, after, wanted), after)

  // A ratio that still gives the right answer is kept. A minimum may be overruling it for now, and
  // it's what the user chose for a larger window.
  if parts != branch.cut(after) {
    ratios[branch.divider] = ratio_at(branch, after, parts.divider.start(branch.axis))
  }

  refit(branch.first, old_parts.first, parts.first, positions, edit ratios)
  spec so_far = ratios
  refit(branch.second, old_parts.second, parts.second, positions, edit ratios)
  proof if has_unique_ids(node) and every id, _ in old ratios { branches(node, id) == 0 } {
    prove cut_with(branch, ratios, after) == parts
    other_ratios_are_ignored(branch.first, old_parts.first, parts.first, positions, so_far, ratios)
  }
}

// Returns a ratio that would put the branch's divider as near to `position` as `rect` allows.
fn ratio_at(branch: Branch, rect: Rect, position: Pixels) -> Ratio {
  room = rect.length(branch.axis) - branch.thickness
  if room <= 0 { return branch.ratio }  // There's nothing to share, so any ratio will do.

  first = (position - rect.start(branch.axis)).clamp(0, room)
  Ratio { first, second: room - first }
}
