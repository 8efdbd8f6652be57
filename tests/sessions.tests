// Long sessions of random requests, in which the frame is compared with a model's after each one.

import random
import /dock { Layout, saved_panes }
import /layout/frame { Frame, Group }
import /layout/geometry { Axis, Extent, Rect, max_pixels }
import /layout/tree { Beside, Drop, Side }
import ./drag_model { positions_after_drag, span_of, touches }
import ./helpers { beside }
import ./model { Model }

const pane_count = 8

fn all_panes() -> List<Int> { List.filled_by(pane_count, pane => pane) }

type Session {
  layout: Layout,
  model: Model,
  rng: random.Rng,
  // The library's id for each of the model's dividers that has been on screen.
  divider_ids: Map<Int, Int> = Map(),
}

// At first, the window is `side` pixels each way, and each pane needs `minimum` each way.
fn Session.new(take rng: random.Rng, side: Int, minimum: Int, thickness: Int) -> Session {
  var session = Session {
    layout: Layout.new(side, side, thickness),
    model: Model(Rect { x: 0, y: 0, width: side, height: side }, thickness),
    rng,
  }

  for pane in all_panes() {
    session.add(pane, Extent { width: minimum, height: minimum })
  }

  session
}

// ## Requests

// Each of these goes to both the layout and the model, and nothing else changes either of them.

fn Session.add(edit self, pane: Int, minimum: Extent) {
  @layout.add(pane, minimum.width, minimum.height)
  @model.add(pane, minimum)
}

fn Session.remove(edit self, pane: Int) {
  @layout.remove(pane)
  @model.remove(pane)
}

fn Session.resize(edit self, width: Int, height: Int) {
  @layout.resize(width, height)
  @model.resize(Rect { x: 0, y: 0, width, height })
}

fn Session.set_minimum(edit self, pane: Int, minimum: Extent) {
  @layout.set_minimum(pane, minimum.width, minimum.height)
  @model.set_minimum(pane, minimum)
}

fn Session.dock(edit self, pane: Int, drop: Drop) {
  @layout.dock(pane, drop)
  @model.dock(pane, drop)
}

fn Session.close(edit self, pane: Int) {
  @layout.close(pane)
  @model.close(pane)
}

fn Session.reopen(edit self, pane: Int) {
  @layout.reopen(pane)
  @model.reopen(pane)
}

fn Session.select(edit self, pane: Int) {
  @layout.select(pane)
  @model.select(pane)
}

fn Session.maximize(edit self, pane: Int) {
  @layout.maximize(pane)
  @model.set_maximized(pane)
}

fn Session.restore(edit self) {
  @layout.restore()
  @model.restore()
}

// The model is told where the dividers ended up. `drag_and_check` checks that against the other.
fn Session.drag(edit self, divider: Int, position: Int) {
  @layout.drag(divider, position)
  @model.move_dividers(positions_of(@layout.frame()))
}

// `saved` is the model as it was when the save was made.
fn Session.load(edit self, save: Str, saved: Model) {
  @layout.load(save)
  @model.load(saved)
  @divider_ids.clear()
}

// ## Checks

fn Session.check_frame(edit self) {
  frame = @layout.frame()
  shown = if @layout.maximized_pane() is some(pane) { Set.of([pane]) } else { @model.open }
  expect frame.groups.flat_map(group => group.tabs).sorted() == shown.keys().sorted()
  expect frame.groups.all(group => group.tabs.has(group.front))
  expect Set.of(frame.dividers.map(divider => divider.id)).size == frame.dividers.size

  // A divider keeps its id for good, even while it's hidden, and no other ever has that id.
  var expected = @model.frame()
  expect frame.dividers.size == expected.dividers.size
  for at, edit divider in expected.dividers {
    divider.id = @divider_ids.get_or_insert(divider.id, frame.dividers[at].id)
  }

  expect Set.of(@divider_ids.values()).size == @divider_ids.size
  expect frame == expected
  expect @layout.maximized_pane() == @model.maximized_pane()
}

fn Session.dock_and_check(edit self, pane: Int, drop: Drop) {
  preview = @layout.preview(pane, drop)
  @dock(pane, drop)
  frame = @layout.frame()
  group = group_of(frame, pane)
  needed = @model.frame().minimum
  expect preview.frame == frame
  expect preview.fits == Axis.all.all(axis => needed.along(axis) <= @model.window.length(axis))
  expect group.front == pane
  if drop.target() == pane { return }

  match drop {
    :edge(_) => {}
    :into(target) => expect group.tabs.has(target) and group.tabs.last() == pane
    :before(target) => expect group.tabs.find(target) == group.tabs.find(pane).map(at => at + 1)
    :beside(Beside { pane: target, side }) => if @is_roomy(frame) {
      axis: Axis = if side is :left | :right { :horizontal } else { :vertical }
      (first, second) = if side is :left | :top { (pane, target) } else { (target, pane) }
      expect frame.dividers.any(divider => {
        touches(group_of(frame, first).rect, divider.rect, axis)
          and touches(divider.rect, group_of(frame, second).rect, axis)
      })
    }
  }
}

fn Session.reopen_and_check(edit self, pane: Int) {
  is_first_opening = not @model.has_place(pane)
  dropped = @layout.preview(pane, :edge(:right)).frame
  @reopen(pane)
  if is_first_opening {
    expect @layout.maximized_pane() is none
    frame = @layout.frame()
    expect frame.groups == dropped.groups
    expect frame.dividers.map(it => it.rect) == dropped.dividers.map(it => it.rect)
  }
}

// `dragged` is the divider's index in the frame.
fn Session.drag_and_check(edit self, dragged: Int, distance: Int) {
  before = @layout.frame()
  axis = before.dividers[dragged].axis
  wanted = before.dividers[dragged].rect.start(axis) + distance
  spans = @model.spans(axis)

  @drag(before.dividers[dragged].id, wanted)
  after = @layout.frame()
  positions = positions_of(after)
  minimums = before.groups.map(group => @minimum_of(group, axis))
  expect positions == positions_after_drag(before, spans, dragged, wanted)
  if @is_roomy(before) {
    expect spans == before.groups.map(it => span_of(it, before, axis, @minimum_of(it, axis)))
  }

  // Even in a window that's too small, nothing moves the wrong way or gets more cramped.
  for at, divider in before.dividers {
    reach = if divider.axis == axis { distance } else { 0 }
    expect min(reach, 0) <= positions[at] - divider.rect.start(divider.axis) <= max(reach, 0)
  }

  for at, group in before.groups {
    expect after.groups[at].rect.length(axis) >= min(group.rect.length(axis), minimums[at])
  }
}

fn Session.minimum_of(self, group: Group, axis: Axis) -> Int {
  group.tabs.map(tab => @model.minimums[tab].along(axis)).max() else panic("a group is never empty")
}

// Whether each group has its minimum and can't vanish, so that it's plain which rectangles touch.
fn Session.is_roomy(self, frame: Frame) -> Bool {
  Axis.all.all(axis => frame.groups.all(it => 0 < @minimum_of(it, axis) <= it.rect.length(axis)))
}

fn group_of(frame: Frame, pane: Int) -> Group {
  frame.groups.first_where(group => group.tabs.has(pane)) else panic("the pane isn't on screen")
}

fn positions_of(frame: Frame) -> List<Int> {
  frame.dividers.map(divider => Int(divider.rect.start(divider.axis)))
}

// ## Random steps

fn Session.play(edit self, steps: Int) {
  for _ in 0..steps {
    @step()
    @check_frame()
  }
}

fn Session.step(edit self) {
  pane = @rng.below(pane_count)
  match @rng.below(27) {
    0..=6 => @dock_at_random(pane)
    7..=12 => @drag_at_random()
    13..=15 => @close(pane)
    16..=18 => @reopen_and_check(pane)
    19 => @resize(@rng.below(90), @rng.below(90))
    20 => @set_minimum(pane, Extent { width: @rng.below(15), height: @rng.below(15) })
    21 => if @model.open.has(pane) { @maximize(pane) }
    22 => if @model.open.has(pane) { @select(pane) }
    23 => @restore()
    24..=25 => @close_and_reopen(pane)
    else => {
      minimum = @model.minimums[pane]
      @remove(pane)
      @add(pane, minimum)
    }
  }
}

fn Session.dock_at_random(edit self, pane: Int) {
  target = @rng.below(pane_count)
  side = Side.all[@rng.below(4)]
  drop: Drop = match if @model.open.has(target) { @rng.below(8) } else { 0 } {
    0 => :edge(side)
    1 => :into(target)
    2 => :before(target)
    else => beside(target, side)
  }

  @dock_and_check(pane, drop)
}

fn Session.drag_at_random(edit self) {
  dividers = @layout.frame().dividers.size
  if dividers > 0 { @drag_and_check(@rng.below(dividers), @rng.below(81) - 40) }
}

// Between the two come requests that may change nothing, as a host makes on each repaint.
fn Session.close_and_reopen(edit self, pane: Int) {
  @close(pane)
  for _ in 0..@rng.below(4) {
    other = @rng.below(pane_count)
    match @rng.below(3) {
      0 => @resize(@same_or_next(@model.window.width), @same_or_next(@model.window.height))
      1 => {
        Extent { width, height } = @model.minimums[other]
        @set_minimum(other, Extent { width: @same_or_next(width), height: @same_or_next(height) })
      }
      else => @restore()
    }
  }

  @reopen_and_check(pane)
}

fn Session.same_or_next(edit self, size: Int) -> Int {
  if @rng.below(4) == 0 { size + 1 } else { size }
}

// ## Sessions

fn run_session(seed: u64, side: Int, minimum: Int) {
  var rng = random.new(seed)
  thickness = rng.below(4)
  var session = Session(rng, side, minimum, thickness)
  session.play(100)
}

test "after each request, the frame is the one that the models give" (seed: u64) {
  run_session(seed, 60, 3)
}

test "the models also agree when panes may shrink to nothing" (seed: u64) {
  run_session(seed, 20, 0)
}

test "the models also agree in a window that's too small" (seed: u64) { run_session(seed, 12, 4) }

// The sessions above seldom make this drop from a group that has closed tabs.
test "the model agrees on where panes reopen after a tab is dropped beside itself" (seed: u64) {
  var rng = random.new(seed)
  var session = Session(random.new(seed), 60, 3, 1)
  for pane in 0..pane_count {
    drop: Drop = if pane == 0 or rng.below(3) == 0 {
      :edge(Side.all[rng.below(4)])
    } else {
      :into(rng.below(pane))
    }

    session.dock(pane, drop)
  }

  session.drag_at_random()
  dropped = rng.below(pane_count)
  for pane in 0..pane_count {
    if pane != dropped and rng.below(3) > 0 { session.close(pane) }
  }

  session.dock_and_check(dropped, beside(dropped, Side.all[rng.below(4)]))
  for pane in 0..pane_count {
    session.reopen_and_check(pane)
    session.check_frame()
  }
}

const extreme_sizes = [0, 1, max_pixels / 8, max_pixels / 2, max_pixels - 1, max_pixels]

fn extreme_size(edit rng: random.Rng) -> Int { extreme_sizes[rng.below(extreme_sizes.size)] }

// It's too far to go a pixel at a time, so where the dividers end up isn't checked.
fn Session.drag_far(edit self) {
  divider = @rng.choice(@layout.frame().dividers) else return
  targets = [Int.min_value(), extreme_size(edit @rng), Int.max_value()]
  @drag(divider.id, targets[@rng.below(targets.size)])
}

test "the frame is still the model's with the largest and smallest sizes" (seed: u64) {
  var rng = random.new(seed)
  var session = Session(random.new(seed), max_pixels, 0, extreme_size(edit rng))
  for _ in 0..50 {
    pane = rng.below(pane_count)
    size = Extent { width: extreme_size(edit rng), height: extreme_size(edit rng) }
    match rng.below(8) {
      0 => session.resize(size.width, size.height)
      1 => session.set_minimum(pane, size)
      2..=4 => session.dock_at_random(pane)
      else => session.drag_far()
    }

    session.check_frame()
  }
}

// ## Sessions that save and load

fn played_session(seed: u64) -> Session {
  var rng = random.new(seed)
  var session = Session(random.new(seed), 60, rng.below(4), rng.below(4))
  session.play(rng.below(40))
  session
}

// Returns the session as it goes on in a new layout, which has the same window and minimums but
// only these panes, and has loaded this one's save.
fn Session.restarted_with(self, panes: [Int]) -> Session {
  var session = Session {
    layout: Layout.new(@model.window.width, @model.window.height, @model.thickness),
    model: Model(@model.window, @model.thickness),
    rng: @rng,
  }

  for pane in panes { session.add(pane, @model.minimums[pane]) }
  session.load(@layout.save(), @model)
  session
}

test "a layout that's loaded answers later requests as the one that was saved does" (seed: u64) {
  var original = played_session(seed)
  listed = saved_panes(original.layout.save()).map(pane => (pane.id, pane.is_open))
  placed = all_panes().filter(pane => original.model.has_place(pane))
  expect listed == placed.map(pane => (pane, original.model.open.has(pane)))

  var restarted = original.restarted_with(all_panes().reversed())

  // A load ends "at once". So does adding and removing a spare pane, which changes nothing else.
  original.add(pane_count, Extent { width: 0, height: 0 })
  original.remove(pane_count)
  for _ in 0..20 {
    restarted.check_frame()
    expect restarted.layout.save() == original.layout.save()
    original.step()
    restarted.step()
  }
}

test "a pane that's left out of a load is as if it had been removed before saving" (seed: u64) {
  var original = played_session(seed)
  var rng = random.new(seed)
  kept = all_panes().filter(_ => rng.below(3) > 0)
  var restarted = original.restarted_with(kept)
  for pane in all_panes().filter(pane => not kept.has(pane)) {
    restarted.add(pane, original.model.minimums[pane])
    original.remove(pane)
  }

  expect restarted.layout.save() == original.layout.save()
  restarted.check_frame()
  restarted.play(20)
}

test "switching back to a workspace gives the model's frame, with new dividers" (seed: u64) {
  var session = played_session(seed)
  (save, saved_model) = (session.layout.save(), copy session.model)
  session.play(20)
  used = session.divider_ids.values()

  session.load(save, saved_model)
  expect session.layout.save() == save
  session.check_frame()
  session.play(20)
  expect session.divider_ids.all((_, id) => not used.has(id))
}
