test "an extent overlaps the set if even one of its blocks is there" {
  var set = BlockSet.empty(300)
  expect not set.overlaps(Extent { start: 0, count: 300 })

  set.add(Extent { start: 130, count: 1 })
  expect set.overlaps(Extent { start: each(0, 128, 130), count: 170 })
  expect not set.overlaps(Extent { start: 0, count: 130 })
  expect not set.overlaps(Extent { start: 131, count: 169 })
  expect not set.overlaps(Extent { start: 130, count: 0 })
}

test "blocks come and go across the edges of words" {
  var set = BlockSet.empty(300)
  set.remove(Extent { start: 0, count: 300 })
  set.add(Extent { start: 60, count: 240 })
  set.remove(Extent { start: 64, count: 130 })
  for start in 0..300 {
    expect set.overlaps(Extent { start, count: 1 }) == (60 <= start < 64 or start >= 194)
  }
}
