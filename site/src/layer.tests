const half_out: Drifts = [fastest_drift; sector_count]
const half_in: Drifts = [-fastest_drift; sector_count]
const still: Drifts = [0; sector_count]

test "a cell takes only what fits, and only that counts as poured" {
  var layer = Layer()
  layer.pour(5, 7, 700_000)
  layer.pour(5, 7, 700_000)
  expect layer.cells[cell(5, 7)] == 1_000_000 and layer.poured == 1_000_000
}

test "ice drifts into the cell that faces it in the next lane" {
  var layer = Layer()
  layer.pour(5, 250, 65_536)
  layer.trade(6, 10, half_out)
  expect layer.cells[cell(6, 4)] == 32_768 + 80
  expect layer.cells[cell(5, 250)] == 32_768 - 80
}

test "neighbors mix a little with no drift" {
  var layer = Layer()
  layer.pour(6, 0, 65_536)
  layer.trade(6, 0, still)
  expect layer.cells[cell(5, 0)] == 80
}

test "a full cell takes no more" {
  var layer = Layer()
  layer.pour(5, 0, 500_000)
  layer.pour(6, 0, 999_990)
  layer.trade(6, 0, half_out)
  expect (layer.cells[cell(5, 0)], layer.cells[cell(6, 0)]) == (499_990, 1_000_000)
}

test "ice falls from the inner edge and escapes from the outer one" {
  var layer = Layer()
  layer.pour(0, 0, 65_536)
  layer.pour(lane_count - 1, 0, 131_072)
  layer.trade(0, 0, half_in)
  layer.trade(lane_count, 0, half_out)
  expect (layer.fallen, layer.escaped, layer.cells.sum()) == (32_848, 65_696, 98_064)
}
