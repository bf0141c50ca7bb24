import ./drawing
import ./plan { Prices }

test "the stated areas add up, and each is within a hundredth of its patches" {
  yard = drawing.parse("lawn 0,0 7,0 8,5 0,4\ntree 6.9,1.5 0.3\ngate 0,1")
  found = plan.make(yard, each(470, 530, 610), [0], Prices { turn: 4, twice: 2 })
  area = areas(found)
  patch_area = F64(found.patch_side * found.patch_side) / 1e6
  expect area.cut + area.to_trim == area.lawn
  expect (F64(area.cut) - F64(found.best().coverage.cut) * patch_area).abs() <= 0.01
  expect (F64(area.to_trim) - F64(found.best().coverage.to_trim) * patch_area).abs() <= 0.01
}
