test "a widest run that goes behind the tee is drawn at both edges of the map" {
  widest = Opening { strength: 24, run: Run { start: 1438, size: 5 } }
  expect widest_cells(widest) == "M1438 0.5h5" + "M-2 0.5h5"
}
