import ./days { Day }
import ./matching
import ./samples { answers, day_of, moved, reasons_for, scan, step, steps_in, stretches, timed }
import ./sessions { Scan }

fn packed(scans: List<Int>, extra: Extra = :nothing) -> Reason { :load(Load { scans, extra }) }

test "a load is matched up to the tolerance, and uses up its items" {
  expect reasons_for([400, 900, 250], [each(1535, 1565), 900]) == [packed([0, 1, 2]), :unexplained]
  expect reasons_for([400, 900, 250], [each(1534, 1566), 900]) == [:unexplained, :item(1)]
  expect reasons_for([400], [each(440, 470), 400]) == [packed([0], :bag), :unexplained]
  expect reasons_for([400], [each(439, 471, 510)]) == [:unexplained]
}

test "a waiting item breaks a run, and a used one doesn't" {
  expect reasons_for([400, 9000, 900, 250], [1550]) == [:unexplained]
  expect reasons_for([400, 9000, 900], [1355]) == [:unexplained]
  expect reasons_for([400, 9000, 900, 250], [9000, 1550]) == [:item(1), packed([0, 2, 3])]
}

test "a load's scans are from five minutes before its rise to its settling" {
  rise: List<Step> = [step(300_001, 1550)]
  expect timed([scan(1, 400), scan(9, 900), scan(300_501, 250)], rise) == [packed([0, 1, 2])]
  expect timed([scan(0, 400), scan(9, 900), scan(300_501, 250)], rise) == [:unexplained]
  expect timed([scan(1, 400), scan(9, 900), scan(300_502, 250)], rise) == [:unexplained]
}

test "an item, a pair or a put-back wins over a load, even with a late scan" {
  three: List<Scan> = [scan(0, 400), scan(0, 900), scan(0, 250)]
  expect timed(three + [scan(2500, 1565)], [step(0, 1550)]) == [:item(3)]
  expect timed(three + [scan(2500, 665)], [step(0, 1550)]) == [:pair(1, 3)]
  expect reasons_for([400, 900, 250], [-1565, 1550]) == [:lifted(1), :put_back(0)]
}

test "of several loads, the most items win, then the closest, the simplest and the earliest" {
  expect reasons_for([400, 900, 250, 15], [1550]) == [packed([0, 1, 2, 3])]
  expect reasons_for([400, 900, 250, 405], [1553]) == [packed([1, 2, 3])]
  expect reasons_for([400, 900, 250, 455], [1605]) == [packed([1, 2, 3])]
  expect reasons_for([400, 900, 250, 400], [1550]) == [packed([0, 1, 2])]
}

fn nine_tins(grams: Int) -> List<Reason> {
  scans = List.filled_by(9, tin => "{tin + 1},scan,400,Tin")
  weights: List<Str> = ["00,weight,0", "12,weight,{grams}", "20,weight,{grams}"]
  day_of(scans.map(line => line[..]) + weights).traces[0].reasons
}

test "a load has at most eight items" {
  expect nine_tins(3200) == [:load(Load { scans: [0, 1, 2, 3, 4, 5, 6, 7], extra: :nothing })]
  expect nine_tins(3600) == [:unexplained]
}

fn armful(grams: Int, between: [Str] = []) -> Day {
  day_of(
    ["01,scan,400,Beans", "02,scan,410,Peas"] + between + [
      "03,scan,390,Soup",
      "00,weight,0",
      "04,weight,{grams}",
      "20,weight,1605",
      "30,weight,1605",
      "04.2,alarm",
    ]
  )
}

test "an armful is a load, whose items explain nothing else" {
  day = armful(1205)
  expect steps_in(day.traces[0])
    == [(1205, :load(Load { scans: [0, 1, 2], extra: :nothing })), (400, :unexplained)]
  expect day.traces[0].off_by(0) == 5 and answers(day) == [(:packed, :helps(300))]
  expect armful(1216).traces[0].reasons[0] == :unexplained
  expect armful(1205, between: ["02.5,scan,9240,Water"]).traces[0].reasons[0] == :unexplained
}

fn bag_filled(scans: [Str]) -> Day {
  day_of(scans + ["00,weight,0", "03,weight,455", "30,weight,455", "03.2,alarm"])
}

test "a bag that's filled in the hand is a load, unless one item fits or its scan is late" {
  day = bag_filled(["01,scan,400,Beans"])
  expect day.traces[0].reasons == [:load(Load { scans: [0], extra: :bag })]
  expect answers(day) == [(:packed, :stays)]
  expect bag_filled(["01,scan,400,Beans", "02,scan,460,Peas"]).traces[0].reasons == [:item(1)]
  expect bag_filled(["03.5,scan,400,Beans"]).traces[0].reasons == [:unexplained]
}

test "three new tins are a load, and not one tin with two that went to the trolley" {
  scans = ["01", "03", "20", "21", "22"].map(second => "{second},scan,400,Tin")
  weights: List<Str> = [
    "00,weight,0", "02,weight,400", "04,weight,800", "10,weight,0",
    "24,weight,1200", "40,weight,1200",
  ]
  expect day_of(scans.map(line => line[..]) + weights).traces[0].reasons[2..]
    == [moved([(0, 400), (1, 400)]), :load(Load { scans: [2, 3, 4], extra: :nothing })]
}

test "a load can bring one fall back, and only once" {
  expect reasons_for([250], [-400, each(635, 665)]) == [:lifted(1), packed([0], :fall(0))]
  expect reasons_for([250], [-400, each(634, 666)]) == [:unexplained, :unexplained]
  expect reasons_for([250, 250], [-400, 650, each(400, 650)])
    == [:lifted(1), packed([0], :fall(0)), :unexplained]
  expect reasons_for([250], [-400, 400, 650]) == [:lifted(1), :put_back(0), :unexplained]
}

test "a load can't bring back two falls, a fall and a bag, or a fall that's suspect or too old" {
  expect reasons_for([250], [-400, -700, each(1100, 1350)])[2] == :unexplained
  expect reasons_for([250], [-400, 705])[1] == :unexplained
  expect reasons_for([250], [900, each(-400, -900), each(650, 1150)])[2] == :unexplained
  expect timed([scan(9000, 250)], [step(0, -400), step(300_500, 650)])[1] == packed([0], :fall(0))
  expect timed([scan(9000, 250)], [step(0, -400), step(300_501, 650)])[1] == :unexplained
}

test "of two loads that are as likely, one with a fall comes before a bag, and after a run alone" {
  expect reasons_for([400], [-55, 455])[1] == packed([0], :fall(0))
  expect reasons_for([400, 900, 250, 600], [-200, 1750])[1] == packed([1, 2, 3])
  expect reasons_for([250], [-395, -405, 650])[2] == packed([0], :fall(0))
}

test "a bag that's lifted and topped up comes back in a load" {
  day = day_of([
    "02,scan,400,Beans",
    "04,scan,250,Butter",
    "00,weight,0",
    "01,weight,55",
    "03,weight,455",
    "05,weight,0",
    "07,weight,705",
    "20,weight,0",
    "30,weight,0",
    "06,alarm",
    "08.5,alarm",
  ])
  expect day.traces[0].reasons[..4]
    == [:bag, :item(0), :lifted(3), :load(Load { scans: [1], extra: :fall(2) })]
  expect day.traces[0].reasons[4..] == [moved([(0, 55), (1, 400), (3, 250)])]
  expect answers(day) == [(:lift, :helps(1500))]
  expect day.calls[0].alarms() == [samples.nine + 6000, samples.nine + 8500]
}

test "a fall beside an unscanned weight doesn't come back in a load" {
  day = day_of([
    "01,scan,400,Beans",
    "22,scan,250,Butter",
    "00,weight,0",
    "02,weight,400",
    "04,weight,1300",
    "20,weight,900",
    "24,weight,1550",
    "40,weight,1550",
    "05.5,alarm",
    "21,alarm",
  ])
  expect day.traces[0].reasons == [:item(0), :unexplained, :suspect_fall, :unexplained]
  expect answers(day) == [(:unexplained, :stays), (:unexplained, :stays)]
}

// A slow model, which lists every choice and calls none of the search's code.
fn expected_load(evidence: Evidence, found: [Reason], at: Int) -> Reason {
  rise = evidence.steps[at]
  waiting = List.filled_by(evidence.scans.size, scan => scan).filter(scan => {
    rise.from - 300_000 <= evidence.scans[scan].at <= rise.to
      and not found[..at].any(reason => reason.uses(scan))
  })

  // Each extra has its weight, and its turn in a tie.
  var extras: List<(Extra, Int, Int)> = [(:nothing, 0, 0), (:bag, 55, 2)]
  for index, fall in evidence.steps[..at] {
    is_away =
      found[index] is :unexplained | :moved(_) or (found[index] is :lifted(back) and back >= at)
    if fall.grams < 0 and is_away and rise.from - fall.to <= 300_000 {
      extras.push((:fall(index), -fall.grams, 1))
    }
  }

  var best = Reason.unexplained, best_rank = (0, 0, 0)
  for run in stretches(waiting).filter(run => run.size <= 8) {
    for (extra, grams, turn) in extras {
      off = (rise.grams - grams - run.sum(scan => evidence.scans[scan].grams)).abs()
      if off <= 15 and (run.size >= 3 or grams > 0) and (-run.size, off, turn) < best_rank {
        best = :load(Load { scans: run, extra })
        best_rank = (-run.size, off, turn)
      }
    }
  }

  best
}

test "loads agree with a slow model" (seed: u32) {
  set_time_limit(120s)
  evidence = samples.made_up_packing(seed)
  found = matching.explain(evidence)
  for at, reason in found {
    if evidence.steps[at].grams > 0 and reason is :unexplained | :load(_) {
      expect reason == expected_load(evidence, found, at)
    }
  }
}
