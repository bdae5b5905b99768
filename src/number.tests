test "numbers start again from 1 after 999" {
  serials = [0, 1, 998, 999, 1000, 1998, 1999, 250_000]
  expect serials.map(serial => number_of(serial)) == [999, 1, 998, 999, 1, 999, 1, 250]
}
