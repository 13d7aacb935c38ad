import ./samples { fitting, hour, may }

test "positions are needed from the season's earliest undisputed fitting, or else a week before" {
  disputed = [fitting("C1", "A", -9000), fitting("C1", "B", -8000)]
  others = disputed[..] + [fitting("C2", "C", -7000, 0), fitting("C2", "D", 5)]
  expect needed_from(each([], others), may()) == hour(-168)
  expect needed_from(others + [fitting("C3", "E", -200), fitting("C4", "F", -300, 1)], may())
    == hour(-300)

  dated = Fitting { ..fitting("C1", "A", 0), fitted: :on(samples.date("2026-04-01")) }
  expect needed_from([dated], may()) == hour(-30 * 24 + 36)
}
