test "it finds what a plain search would" (gaps: List<(u8, u8)>, start: u8, wanted: u8) {
  var model = List<u8>()
  for (gap, touch) in gaps {
    model.grow_by(gap % 80, 0)
    model.push(touch)
  }

  touches = Touches.of(model.map(touch => Touch(touch)))
  found = model[min(Int(start), model.size)..].find_where(touch => touch & wanted != 0)
  expect touches.first_from(start, wanted) == found.map(ahead => Stretch(ahead + start))
}
