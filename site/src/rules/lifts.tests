import ./days { Day }
import ./samples { answers, day_of, moved, reasons_for, scan, step, timed }

test "a fall is a lift only if it's put back, and only once" {
  expect reasons_for([], [-400]) == [:unexplained]
  expect reasons_for([], [-400, 420]) == [:unexplained, :unexplained]
  expect reasons_for([], [-400, 405, 400]) == [:lifted(1), :put_back(0), :unexplained]
  expect reasons_for([250], [-400, 250, 400]) == [:lifted(2), :item(0), :put_back(0)]
}

test "a lift is good for the whole five minutes" {
  expect timed([], [step(0, -400), step(300_500, 400)]) == [:lifted(1), :put_back(0)]
}

test "a scan stops a put-back from the fall's beginning to the rise's settling, both included" {
  steps: List<Step> = [step(10_000, -400), step(20_000, 400)]
  expect timed([scan(each(10_000, 20_500), each(385, 415))], steps) == [:unexplained, :item(0)]
  expect timed([scan(each(9999, 20_501), 400)], steps) == [:lifted(1), :put_back(0)]
}

test "only one item that fits, is unused and is in time stops a put-back" {
  (fall, rise) = (step(0, -400), step(20_000, 400))
  lift: List<Reason> = [:lifted(1), :put_back(0)]
  expect timed([scan(1000, each(384, 416))], [fall, rise]) == lift
  expect timed([scan(1000, 150), scan(1000, 250)], [fall, rise]) == lift
  expect timed([scan(0, 400)], [fall, step(300_001, 400)]) == lift
  expect timed([scan(1000, 400)], [fall, step(2000, 400), rise])
    == [:lifted(2), :item(0), :put_back(0)]
}

test "a fall that follows a new item's scan can still be put back" {
  expect timed([scan(1000, 400)], [step(0, -400), step(2000, -400), step(4000, 400)])
    == [:unexplained, :lifted(2), :put_back(1)]
}

fn tin_swapped(peas_scanned: Str) -> Day {
  day_of([
    "00,weight,0",
    "01,scan,400,Beans",
    "02,weight,400",
    "10,weight,0",
    "11,alarm",
    "{peas_scanned},scan,405,Peas",
    "22,weight,400",
    "60,weight,400",
  ])
}

test "a tin that's scanned and bagged doesn't put back one that went to the trolley" {
  day = tin_swapped("20")
  expect day.traces[0].reasons == [:item(0), moved([(0, 400)]), :item(1)]
  expect day.traces[0].spare_scans() == []
  expect answers(day) == [(:moved, :stays)]
}

test "a scan from before the fall doesn't stop a put-back" {
  day = tin_swapped("09")
  expect day.traces[0].reasons == [:item(0), :lifted(2), :put_back(1)]
  expect answers(day) == [(:lift, :helps(11_500))]
}
