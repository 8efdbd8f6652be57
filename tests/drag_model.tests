// A slow and obvious drag, which knows nothing of the tree. It sees only the rectangles on screen
// and which dividers are at their ends, and moves the divider a pixel at a time.

import /layout/frame { Frame, Group }
import /layout/geometry { Axis, Rect }

// A group's minimum along the axis, and the dividers at its ends. None is the window's edge.
pub data Span { from: Int?, to: Int?, minimum: Int }

// Returns where each of the frame's dividers is after a drag of the one at index `dragged`. There's
// a span for each group.
pub fn positions_after_drag(frame: Frame, spans: [Span], dragged: Int, wanted: Int) -> List<Int> {
  axis = frame.dividers[dragged].axis
  step = (wanted - frame.dividers[dragged].rect.start(axis)).sign()
  var positions: List<Int> = frame.dividers.map(divider => divider.rect.start(divider.axis))
  var lengths: List<Int> = frame.groups.map(group => group.rect.length(axis))

  while positions[dragged] != wanted {
    moving = pushed_by(dragged, step, spans, lengths) else break
    for divider in moving {
      positions[divider] += step
      for at, span in spans {
        if span.from == divider { lengths[at] -= step }
        if span.to == divider { lengths[at] += step }
      }
    }
  }

  positions
}

// Returns the dividers that have to move if this one moves by a pixel, or none if the window's edge
// would have to. A group at or below its minimum passes the push on to its far end.
fn pushed_by(divider: Int, step: Int, spans: [Span], lengths: [Int]) -> Set<Int>? {
  var moving = Set.of([divider])
  for at, span in spans {
    (near, far) = if step > 0 { (span.from, span.to) } else { (span.to, span.from) }
    if near == divider and lengths[at] <= span.minimum {
      moving.add_all(try pushed_by(try far, step, spans, lengths))
    }
  }

  moving
}

// Finds a group's span from the rectangles alone. That takes every group to be at least a pixel
// each way.
pub fn span_of(group: Group, frame: Frame, axis: Axis, minimum: Int) -> Span {
  from = frame.dividers.find_where(it => it.axis == axis and touches(it.rect, group.rect, axis))
  to = frame.dividers.find_where(it => it.axis == axis and touches(group.rect, it.rect, axis))
  Span { from, to, minimum }
}

// Whether `second` begins along `axis` just where `first` ends.
pub fn touches(first: Rect, second: Rect, axis: Axis) -> Bool {
  across: Axis = if axis is :horizontal { :vertical } else { :horizontal }
  end(first, axis) == second.start(axis)
    and first.start(across) < end(second, across)
    and second.start(across) < end(first, across)
}

fn end(rect: Rect, axis: Axis) -> Int { rect.start(axis) + rect.length(axis) }
