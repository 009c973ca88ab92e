test "there are ten worksheets, and each has good lines and bad ones" {
  expect originals.size == 10
  for sheet in originals {
    expect sheet.lines.any(line => line.effect.is_drawback())
    expect sheet.lines.count(line => not line.effect.is_drawback()) >= 1
  }
}

fn effects(deck: [Card]) -> List<List<Effect>> {
  deck.map(sheet => sheet.lines.map(line => line.effect))
}

test "a printing changes only the ink" (seed: u64) {
  var rng = random.new(seed)
  deck = print(edit rng)
  expect effects(deck) == effects(originals) and deck != originals
}

test "a line is printed in each ink within a step of its own, and never in the darkest" {
  printings = List.filled_by(60, seed => {
    var rng = random.new(u64(seed))
    print(edit rng)
  })

  for place, original in originals {
    for at, line in original.lines {
      inks = Set.of(printings.map(deck => deck[place].lines[at].ink))
      expect inks.keys().sorted() == [1, 2, 3, 4].filter(ink => (ink - line.ink).abs() <= 1)
    }
  }
}

test "any card can be bred down to just its good lines" (seed: u64) {
  var rng = random.new(seed)
  for original in print(edit rng) {
    var sheet = copy original
    for at, line in original.lines {
      if line.effect.is_drawback() { continue }
      for _ in line.ink..darkest_ink { sheet = sheet.retraced(at) }
    }

    for _ in 0..original.lines.count(line => line.effect.is_drawback()) {
      sheet = sheet.duplicate() else panic("the card was blank")
    }

    expect effects([sheet])[0] == effects([original])[0].filter(effect => not effect.is_drawback())
  }
}

test "every worksheet fits on its card" {
  for sheet in originals {
    expect sheet.title.size <= 14 and sheet.lines.size <= 5
    expect sheet.lines.all(line => line.effect.label().size <= 10)
  }
}
