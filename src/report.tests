import ./samples { lawn_of, prices }

test "the stated areas add up, and each is within a hundredth of its patches" {
  yard = lawn_of("lawn 0,0 7,0 8,5 0,4\ntree 6.9,1.5 0.3\ngate 0,1")
  found = plan.make(yard, each(470, 530, 610), [0], prices)
  area = areas(found)
  patch_area = F64(found.patch_side * found.patch_side) / 1e6
  expect area.cut + area.to_trim == area.lawn
  expect (F64(area.cut) - F64(found.best().coverage.cut) * patch_area).abs() <= 0.01
  expect (F64(area.to_trim) - F64(found.best().coverage.to_trim) * patch_area).abs() <= 0.01
}

test "the report marks the chosen row, and gives the totals of that row's route" {
  drawn = drawing.parse("lawn 0,0 4,0 4,9 0,9\nbed 1.5,3 2.5,3 2,5\ngate 0,1")
  picked = gates.pick(drawn, 500, [45, 90, 135], prices)
  lines = text(drawn, picked).lines().map(line => line.words().list().join(" "))
  best = picked.plan.trials[1]
  expect lines.filter(line => line.contains("chosen"))
    == ["90° {best.tour.pieces.size} {best.turns} {best.area_twice} {best.cost} <- chosen"]
  expect lines[6].starts_with("Mow at 90°: ") and lines[6].ends_with(" {best.turns} turns.")
  expect lines[8].ends_with(" {best.coverage.cut.with_commas()} patches")
  expect lines[9].ends_with(" {best.coverage.to_trim} patches")
}

test "paving has the last row, and is no part of the lawn's area" {
  drawn = drawing.parse("lawn 0,0 4,0 4,9 0,9\npath 1 -1,3 5,3\nbed 1,2 2,2 2,4 1,4\ngate 0,1")
  picked = gates.pick(drawn, 500, [90], prices)
  lines = text(drawn, picked).lines().map(line => line.words().list().join(" "))
  expect lines[5] == "Lawn 31.00 m² 12,400 patches"
  expect lines[8..] == ["Paving 3.00 m² 1,200 patches"]
}
