const wide = Extent { width: 30, height: 5 }
const tall = Extent { width: 10, height: 20 }

expect wide.union(tall) == Extent { width: 30, height: 20 }
expect wide.joined(tall, :horizontal, 4) == Extent { width: 44, height: 20 }
expect wide.joined(tall, :vertical, 4) == Extent { width: 30, height: 29 }

test "a band keeps the rectangle's other dimension" {
  rect = Rect { x: 10, y: 20, width: 100, height: 50 }
  expect rect.band(:horizontal, 5, 30) == Rect { x: 15, y: 20, width: 30, height: 50 }
  expect rect.band(:vertical, 5, 30) == Rect { x: 10, y: 25, width: 100, height: 30 }
}
