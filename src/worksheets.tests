test "there are ten worksheets, and each has good lines and bad ones" {
  expect originals.size == 10
  for sheet in originals {
    expect sheet.lines.any(line => line.effect.is_drawback())
    expect sheet.lines.count(line => not line.effect.is_drawback()) >= 1
  }
}
