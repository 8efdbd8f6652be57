import /tests/helpers { beside }

// Writes panes side by side as (1 | 2), one above another as (1 / 2), and tabs as 1+2.
fn shape_of(tree: Tree) -> Text {
  match tree {
    :group(tabs) => tabs.map(tab => "{tab}").join("+")
    :split(split) => {
      bar = if split.axis is :horizontal { "|" } else { "/" }
      "({shape_of(split.first)} {bar} {shape_of(split.second)})"
    }
  }
}

// (1 | (2+3 / 4))
fn sample() -> Tree {
  var tree: Tree = :group([1])
  tree = docked(tree, 2, :edge(:right), 0)
  tree = docked(tree, 3, :into(2), 1)
  docked(tree, 4, beside(3, :bottom), 2)
}

fn moved(pane: PaneId, drop: Drop) -> Text { shape_of(docked(sample(), pane, drop, 3)) }

test "the first pane needs no split" {
  expect docked(:group([]), 1, :edge(each(Side.all)), 0) == :group([1])
}

test "a new pane goes where it's dropped" {
  expect moved(5, :edge(:top)) == "(5 / (1 | (2+3 / 4)))"
  expect moved(5, beside(2, :left)) == "(1 | ((5 | 2+3) / 4))"
  expect moved(5, :into(2)) == "(1 | (2+3+5 / 4))"
  expect moved(5, :before(3)) == "(1 | (2+5+3 / 4))"
}

test "a pane that moves leaves no split behind" {
  expect moved(1, :into(4)) == "(2+3 / 4+1)"
  expect moved(4, :edge(:bottom)) == "((1 | 2+3) / 4)"
  expect moved(4, beside(1, :right)) == "((1 | 4) | 2+3)"
}

test "a tab can be reordered, or pulled out of its own group" {
  expect moved(3, :before(2)) == "(1 | (3+2 / 4))"
  expect moved(2, :into(2)) == "(1 | (3+2 / 4))"
  expect moved(2, beside(2, :right)) == "(1 | ((3 | 2) / 4))"
}

test "a pane that's dropped where it is stays there" {
  drop: Drop = each(:into(4), :before(4), beside(4, :left))
  expect docked(sample(), 4, drop, 3) == sample()
  expect docked(sample(), 2, :before(2), 3) == sample()
}

test "removing a group's last pane removes its split" {
  expect shape_of(without(sample(), 2)) == "(1 | (3 / 4))"
  expect shape_of(without(sample(), 4)) == "(1 | 2+3)"
  expect without(:group([1]), 1) == :group([])
}
