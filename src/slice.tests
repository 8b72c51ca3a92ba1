import ./afternoon
import ./kitchen

test "a stuck piece gapes exactly where its lower stripe had set" {
  cake = kitchen.cook(afternoon.parse("2:00 begin\n2:15 hurry"), 1).cake
  piece = Piece { lowest: 1, highest: 2 }
  for x in 0..width {
    found = runs(cake, piece, x, true)
    expect found.sum(run => run.to - run.from) == 20
    expect (found[0].sag > 0.0) == (cake.beds[2].heights[x] is not none)
    expect found[found.size - 1].sag == 0.0
  }
}

test "a curl starts at its hinge, and stays clear of the kitchen" {
  stripe = each(0..9)
  curl = curl_of(Piece { lowest: stripe, highest: stripe }, each(25, 60, 100))
  top = F64((stripe + 1) * ladle_depth)
  expect curl.place(curl.hinge, top)
    == (F64(page_x(curl.hinge)), F64(page_y(curl.clearance)) - 4.0 * top)
  expect F64(page_y(ceiling)) <= curl.place(width, top).1 < curl.place(0, top).1
}
