const half_full = Soil { holds: 1.00, start: 0.50 }
const thirsty = Day { irrigation: 0, rain: 0, need: 0.30 }

fn Book.figures(self) -> List<(Inches, Inches, Inches)> {
  @lines.map(line => (line.drained, line.unmet, line.left))
}

test "water above full drains, need below empty is unmet, and the rest is left" {
  books =
    keep(half_full, [thirsty, thirsty, Day { ..thirsty, irrigation: 1.00, rain: 0.45 }, thirsty])
  expect books.placed.figures() == [(0, 0, 0.20), (0, 0.10, 0), (0.15, 0, 1.00), (0, 0, 0.70)]
  expect books.placed.total == Line {
    irrigation: 1.00,
    rain: 0.45,
    need: 1.20,
    drained: 0.15,
    unmet: 0.10,
    dry_days: 1,
    left: 0.70,
  }

  expect books.hopeful == books.placed
}

test "a day that only just empties the soil isn't dry" {
  expect keep(half_full, [Day { ..thirsty, need: 0.50 }]).placed.total.dry_days == 0
}

test "soil that holds nothing still meets a day's need from that day's water" {
  days = [Day { ..thirsty, rain: 0.40 }, thirsty]
  expect keep(Soil { holds: 0, start: 0 }, days).placed.figures() == [(0.10, 0, 0), (0, 0.30, 0)]
}

test "only the hopeful book gets unplaced water" {
  books = keep(half_full, [Day { ..thirsty, doubtful: 0.12 }, thirsty, thirsty])
  expect books.placed.figures() == [(0, 0, 0.20), (0, 0.10, 0), (0, 0.30, 0)]
  expect books.hopeful.figures() == [(0, 0, 0.32), (0, 0, 0.02), (0, 0.28, 0)]
}

test "in the hopeful book, a day with missed flow ends full, whatever it needed" {
  books = keep(half_full, [Day { ..thirsty, need: 5.00, has_missed_flow: true }, thirsty])
  expect books.placed.figures() == [(0, 4.50, 0), (0, 0.30, 0)]
  expect books.hopeful.figures() == [(0, 0, 1.00), (0, 0, 0.70)]
}
