// Rules that span several of a host's calls. Each function makes those calls, and its claim is
// proved for every layout.

part claims/request

import ./dock { Layout, Problem, saved_panes }
import ./layout/pane { PaneId, Panes }
import ./layout/tree { Beside, DividerId, Drop, Side }
import ./save/arrangement { Arrangement, splits_in }
import ./save/body { write_body }
import ./save/envelope { addition_is_noticed, change_is_noticed, cut_is_noticed, seal }
import ./save/rebuild { rebuild_tree }

// ## Docking

// **The preview doesn't lie.** It's refused just when the drop is, and otherwise has the same
// frame.
pub fn preview_matches_drop(before: Layout, pane: PaneId, drop: Drop) -> Bool {
  claim result

  var layout = copy before
  layout.dock(pane, drop) catch problem {
    _ = before.preview(pane, drop) catch same { return same == problem }
    return false
  }

  preview = before.preview(pane, drop) catch _ { return false }
  preview.frame == layout.frame()
}

// **A lone tab stays in its group.** Dropping it beside itself only ends any maximize and selects
// it, so every closed pane reopens where it would have, whatever the user does in between.
pub fn lone_drop_only_selects(before: Layout, pane: PaneId, side: Side) -> ProofOnly<Bool>
    fails Problem {
  claim if before.is_only_open_tab(pane) { succeeds and result }

  var dropped = copy before, layout = copy before
  dropped.dock(pane, :beside(Beside { pane, side }))
  layout.restore()
  layout.select(pane)
  proof_only(identical(layout, dropped))
}

// ## Selecting and maximizing

// A pane that's selected is the one that the user sees in its group.
pub fn selecting_shows_the_pane(before: Layout, pane: PaneId) -> Bool fails Problem {
  claim if before.is_open(pane) { succeeds and result }

  var layout = copy before
  layout.select(pane)
  layout.frame().groups.any(group => group.front == pane)
}

// Maximizing a pane disturbs nothing behind it, though it ends "at once".
pub fn restoring_undoes_maximizing(before: Layout, pane: PaneId) -> ProofOnly<Bool> fails Problem {
  claim if before.is_open(pane) { succeeds and result }

  var restored = copy before, layout = copy before
  restored.restore()
  layout.maximize(pane)
  layout.restore()
  proof_only(identical(layout, restored.with_at_once_ended()))
}

// ## Reopening

// **Closing is safe,** with any number of requests between that don't count, or none. All of the
// layout is as it was, including the order of selections, and not just what's on screen. The one
// difference is that an earlier close can no longer be undone "at once".
pub fn reopening_at_once_undoes_closing(
  before: Layout,
  pane: PaneId,
  between: [Request],
) -> ProofOnly<Bool> fails Problem {
  claim if before.is_open(pane) { succeeds and result }

  var layout = copy before
  layout.close(pane)
  spec closed = layout
  spec var has_counted = false
  for request in between {
    invariant has_counted or identical(layout, closed)

    spec is_idle = request.is_idle_in(layout)
    request.make(edit layout) catch _ { continue }  // A refusal doesn't count.
    spec has_counted = has_counted or not is_idle
  }

  layout.reopen(pane) catch _ { return proof_only(has_counted) }
  proof_only(has_counted or identical(layout, before.with_at_once_ended()))
}

// **A reopened pane is shown.** It's the one that the user sees in its group.
pub fn reopening_shows_the_pane(before: Layout, pane: PaneId) -> Bool fails Problem {
  claim if succeeds and not before.is_open(pane) and not before.was_just_closed(pane) { result }

  var layout = copy before
  layout.reopen(pane)
  layout.frame().groups.any(group => group.front == pane)
}

// After any load, every closed pane is shown when it's reopened, whatever came before the load or
// the save.
pub fn reopening_after_a_load_shows_the_pane(
  before: Layout,
  save: [u8],
  pane: PaneId,
) -> ProofOnly<Bool> fails Problem {
  claim if succeeds { result }

  var loaded = copy before
  loaded.load(save)
  var layout = copy loaded
  layout.reopen(pane)
  is_shown = reopening_shows_the_pane(loaded, pane)
  proof_only(loaded.is_open(pane) or is_shown and layout.has_selected_since(loaded, pane))
}

// **A first opening is a drop at the right edge,** whatever came before it.
pub fn first_opening_matches_drop(before: Layout, pane: PaneId) -> ProofOnly<Bool> fails Problem {
  claim if before.was_never_opened(pane) { succeeds and result }

  var dropped = copy before, layout = copy before
  dropped.dock(pane, :edge(:right))
  layout.reopen(pane)
  proof_only(identical(layout, dropped))
}

// ## Saving and loading

// **A save brings my layout back,** in any other layout, for the panes that the two have in common.
// With the same window, thickness, panes and minimums, it has the whole tree. It still isn't
// identical: its dividers have new ids, its proportions are in their lowest terms, its selections
// are numbered afresh, and no pane has just been closed.
pub fn loading_undoes_saving(saved: Layout, before: Layout) -> ProofOnly<Bool> fails Problem {
  claim succeeds and result

  var layout = copy before
  layout.load(saved.save())
  prove layout.has_same_selection_order(saved)
  prove layout.has_same_arrangement(saved)
  proof_only(
    layout.has_same_arrangement(saved)
      and layout.has_same_setup(before)
      and (not before.has_same_setup(saved) or layout.has_same_outline(saved))
  )
}

// A listing has the panes that had a place when the layout was saved.
pub fn listing_matches_layout(saved: Layout) -> ProofOnly<Bool> fails Problem {
  claim succeeds and result

  listed = saved_panes(saved.save())
  proof_only(saved.is_listed_as(listed))
}

// **A save outlasts its release.** Any possible arrangement loads in version 1.
pub fn version_1_loads(saved: Arrangement, before: Layout) fails Problem {
  claim if saved.is_possible() { succeeds }

  var layout = copy before
  layout.load(seal("1", write_body(saved)))
}

// So does one that an earlier release wrote in version 2, which also names a closed pane.
pub fn version_2_loads(saved: Arrangement, pane: PaneId, before: Layout) fails Problem {
  claim if saved.is_possible() and saved.status_of(pane) is :closed { succeeds }

  var layout = copy before
  layout.load(seal("2", "{write_body(saved)}:{pane}"))
}

// A save that's cut short, has one byte changed or has more than line endings after it is refused.
// `load` refuses whatever the listing does, with the same problem.
pub fn damage_is_refused(saved: Layout, bytes: [u8], at: Int, byte: u8) -> ProofOnly<Bool> {
  claim result

  text = saved.save()
  var is_refused = false
  _ = saved_panes(bytes) catch problem { is_refused = problem is :damaged_save }

  spec save = text.bytes
  spec is_cut = bytes.is_prefix_of(save) and bytes.size < save.size
  spec is_changed =
    0 <= at < save.size and byte != save[at] and bytes == save.with_item_at(at, byte)
  spec is_extended = save.is_prefix_of(bytes)
    and any extra in bytes[save.size..] { extra != '\r' and extra != '\n' }

  // The envelope notices each kind of damage, before the version or the body is read.
  proof {
    if is_cut { cut_is_noticed(save, bytes.size) }
    if is_changed { change_is_noticed(save, at, byte) }
    if is_extended { addition_is_noticed(save, bytes) }
  }

  proof_only(is_refused or not (is_cut or is_changed or is_extended))
}

// This completes `load`'s claim that it never panics. That excuses `out_of_divider_ids`, and this
// shows that it's only called if the count of dividers would reach 2^63.
pub fn rebuilding_never_panics(saved: Arrangement, panes: Panes, edit next_divider: DividerId) {
  proved require saved.is_possible()
  proved require next_divider + splits_in(saved.steps) <= Int.max_value()

  claim never panics

  _ = rebuild_tree(saved.steps, panes, edit next_divider)
}
