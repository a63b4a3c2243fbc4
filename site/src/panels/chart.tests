test "no two lines that are shown together have the same dashes or the same mark" {
  oldest = each(1..=13)
  pens = [pen_for(0)] + List.filled_by(6, index => pen_for(oldest + index))
  expect Set.of(pens.map(pen => "{pen.dashes}")).size == 7
  expect Set.of(pens.map(pen => "{pen.mark}")).size == 7
}
