import ./samples { reasons_for, scan, step, timed }

test "an item is matched up to the tolerance, and not a gram beyond" {
  expect reasons_for([400], [each(385, 400, 415)]) == [:item(0)]
  expect reasons_for([400], [each(384, 416, -400)]) == [:unexplained]
}

test "two items may be set down together, wherever they were scanned" {
  expect reasons_for([400, 900, 250], [655, 900]) == [:pair(0, 2), :item(1)]
}

test "the simpler reason wins, and then the closer" {
  expect reasons_for([400, 250, 660], [650]) == [:item(2)]
  expect reasons_for([400, 410], [408, 399]) == [:item(1), :item(0)]
  expect reasons_for([65], [55, 55]) == [:item(0), :bag]
  expect reasons_for([12], [1, 11]) == [:no_change, :item(0)]
}

test "of two reasons that are as likely, a put-back wins over a scan, and then the earlier" {
  expect reasons_for([400], [-400, 400]) == [:lifted(1), :put_back(0)]
  expect reasons_for([], [-395, -405, 400]) == [:lifted(2), :unexplained, :put_back(0)]
  expect reasons_for([405, 395], [400]) == [:item(0)]
  expect reasons_for([100, 200, 300, 400], [500]) == [:pair(0, 3)]
}

test "a weightless item, such as a voucher, explains nothing" {
  expect reasons_for([0, 400], [3, 400]) == [:no_change, :item(1)]
}

test "a bag doesn't take the scan of the item that follows it" {
  expect timed([scan(1500, 60)], [step(0, 58), step(3000, 60)]) == [:bag, :item(0)]
}
