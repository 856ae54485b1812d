test "the white keys meet edge to edge, each under its own column" (layout: Layout) {
  whites = pitch.keys.filter(key => not pitch.is_black(key))
  for i, key in whites {
    (left, right) = layout.key_edges(key)
    expect 0.0 < left < layout.x(key) < right < layout.width()
    if i > 0 {
      expect (layout.key_edges(whites[i - 1]).1 - left).abs() < 0.001
    }
  }
}
