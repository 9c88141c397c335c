test "an extent's words and masks have just its blocks" {
  extent = Extent { start: each(0, 1, 63, 64, 65), count: each(0, 1, 63, 64, 65, 128) }
  var blocks = List<Int>()
  for word in extent.first_word()..extent.end_word() {
    for at in bits.positions(extent.mask_in(word)) { blocks.push(word * 64 + at) }
  }

  expect blocks == List.filled_by(extent.count, i => extent.start + i)
}
