test "no two lines that are shown together have the same dashes or the same mark" {
  oldest = each(1..=13)
  pens = [pen_for(:doing_nothing), pen_for(:current(oldest + 5))]
    + List.filled_by(5, index => pen_for(:kept(oldest + index)))
  expect Set.of(pens.map(pen => "{pen.dashes}")).size == 7
  expect Set.of(pens.map(pen => "{pen.mark}")).size == 7
}
