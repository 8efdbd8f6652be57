// Nothing writes version 2 any more. This is only here so that an earlier release's saves still
// load, and so that a bad one is still refused.
//
// Its body is version 1's, and then `:PANE`, which names the pane that had just been closed. That
// has to be a closed pane, but it makes no difference to what's loaded.

import /layout/pane { PaneId }
import ./arrangement { Arrangement }
import ./body { body_text, number_text, read_body }

pub fn read_old_body(body: [u8]) -> Arrangement? {
  claim if result is some(arrangement) { arrangement.is_possible() }
  claim if result is some(arrangement) {
    body.cut_last(':').1 is some(field)
      and field.to_int() is some(pane)
      and arrangement.status_of(pane) is :closed
  }

  claim every saved: Arrangement, pane: PaneId {
    if saved.is_possible()
        and saved.status_of(pane) is :closed
        and body == body_text(saved) + [':'] + number_text(pane) {
      result == saved
    }
  }

  (rest, last_field) = body.cut_last(':')
  arrangement = try read_body(rest)
  if names_a_closed_pane(try last_field, arrangement) { arrangement } else { none }
}

// As in any other field, the id has only one spelling.
fn names_a_closed_pane(field: [u8], arrangement: Arrangement) -> Bool {
  pane = field.to_int() else return false
  field == "{pane}".bytes
    and arrangement.steps.any(step => step is :group(tabs) and tabs.has(pane))
    and not arrangement.open.has(pane)
}
