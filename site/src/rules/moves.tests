import ../wording
import ./matching
import ./samples { answers, day_of, moved, reasons_for, steps_in, stretches, two_shoppers }

// For each move, the rises whose parcels it took.
fn taken(scanned: [Int], changes: [Int], first_weight: Int = 5000) -> List<List<Int>> {
  reasons_for(scanned, changes, first_weight).filter_map(reason => {
    if reason is :moved(parcels) { parcels.map(parcel => parcel.step) } else { none }
  })
}

test "a move is within tolerance of what its rises weighed, and not of what was scanned" {
  expect reasons_for([400], [410, each(-395, -425)])[1] == :moved([Parcel { step: 0, grams: 410 }])
  expect reasons_for([400], [410, each(-394, -426)])[1] == :unexplained
}

test "goods that go to the trolley aren't held against the next item" {
  day = day_of([
    "01,scan,400,Beans",
    "03,scan,1000,Rice",
    "12,scan,300,Cheese",
    "00,weight,0",
    "02,weight,400",
    "04,weight,1400",
    "08,weight,0",
    "13,weight,500",
    "13.4,weight,300",
    "30,weight,300",
    "09.5,alarm",
    "13.3,alarm",
  ])
  expect day.traces[0].reasons == [:item(0), :item(1), moved([(0, 400), (1, 1000)]), :item(2)]
  expect answers(day) == [(:moved, :stays), (:settling, :helps(600))]
}

test "an item, a pair, a bag and a load each leave one parcel, which moves whole" {
  (scanned, rises) = ([400, 900, 250, 2000, 3000, 7000], [400, 1150, 55, 12_000])
  expect taken(scanned, rises + [-13_605]) == [[0, 1, 2, 3]]
  expect taken(scanned, rises + [each(-900, -2000)]) == []
}

test "a put-back and a knock leave no parcel, and a load's parcel leaves out its lift" {
  expect taken([400, 900], [400, -400, 400, 9, 900, -1309], first_weight: 0) == [[0, 4]]
  expect reasons_for([250], [-700, 955, -255])[2] == :moved([Parcel { step: 1, grams: 255 }])
  expect taken([250], [-700, 950, -950]) == []
}

test "a parcel moves only once, and only after it has arrived" {
  expect taken([400], [400, -400, -400]) == [[0]]
  expect taken([400, 900], [-1300, 400, 900]) == []
}

fn three_falls(first: Int) -> List<Reason> {
  day = day_of([
    "01,scan,400,Beans",
    "03,scan,1000,Rice",
    "05,scan,250,Butter",
    "00,weight,2000",
    "02,weight,2400",
    "04,weight,3400",
    "06,weight,3650",
    "10,weight,{first}",
    "20,weight,2000",
    "30,weight,1600",
    "40,weight,1600",
  ])
  day.traces[0].reasons[3..]
}

test "parcels move together only once nothing is between them" {
  expect three_falls(2650) == [moved([(1, 1000)]), moved([(0, 400), (2, 250)]), :unexplained]
  expect three_falls(3000)[0] == :unexplained
}

test "a shopper can't move the last one's goods" {
  day = day_of(two_shoppers + ["00,weight,0", "02,weight,400", "41,weight,0"])
  expect day.traces.map(steps_in) == [[(400, :item(0))], [(-400, :unexplained)]]
}

test "of several moves, the closest fit wins, and then the earliest, and the shortest" {
  expect taken([400, 410], [400, 410, -406]) == [[1]]
  expect taken([400, 250, 660], [400, 250, 660, -654]) == [[0, 1]]
  expect taken([400, 250, 660], [400, 250, 660, -655]) == [[0, 1]]
  expect taken([400, 20], [400, 20, -410]) == [[0]]
}

test "a fall is never a move while an unexplained weight is on the scale" {
  expect reasons_for([400], [400, 900, -400])[2] == :suspect_fall
  expect reasons_for([400], [400, 405, -400])[2] == :taken_off(1)
  expect taken([400], [400, 900, -900, -400]) == [[0]]
}

test "a fall is no move if the next rise is unexplained, which leaves its parcel for a later fall" {
  expect reasons_for([400], [400, -400, each(16, 900)])[1] == :unexplained
  expect reasons_for([400], [400, -400, 900, -900, -400])[4]
    == :moved([Parcel { step: 0, grams: 400 }])
}

test "a move's next rise isn't a knock or another fall, and anything that explains it will do" {
  expect taken([400], [400, -400, each(15, 0, -15, -700), 900]) == []
  expect taken([400, 250], [400, -400, each(250, 55, 305), 900]) == [[0]]
  expect taken([400], [400, -700, -400, 700, 900]) == [[0]]
  expect taken([400, 12], [400, -400, 11, 900]) == [[0]]
}

test "goods that come back in a bag, or too late for a put-back, weren't moved" {
  lifted: List<Str> = [
    "01,scan,400,Beans", "00,weight,0", "02,weight,400", "10,weight,0", "10.8,alarm",
  ]
  bagged: List<Str> = ["14,weight,455", "30,weight,455"]
  late: List<Str> = ["400,weight,400", "430,weight,400"]
  day = day_of(lifted + each(bagged, ["12,weight,5"] + bagged, late))
  expect day.traces[0].reasons.filter(reason => reason is not :no_change)
    == [:item(0), :unexplained, :unexplained]
  expect answers(day) == [(:unexplained, :stays)]
}

const beans_and_butter: List<Str> = [
  "01,scan,400,Beans", "04,scan,250,Butter", "00,weight,0", "02,weight,400",
  "05,weight,650",
]

test "two lifts that come back as one weren't moved" {
  weights: List<Str> = ["20,weight,400", "22,weight,0", "26,weight,650", "40,weight,650"]
  day = day_of(beans_and_butter + weights, alarms: ["20.8", "27"])
  expect steps_in(day.traces[0])[2..]
    == [(-250, :unexplained), (-400, :unexplained), (650, :unexplained)]
  expect (day.needless_count(), day.calls.size) == (0, 2)
}

test "a lift that comes back in two parts wasn't moved" {
  weights: List<Str> = ["20,weight,0", "24,weight,400", "26,weight,650", "40,weight,650"]
  day = day_of(beans_and_butter + weights, alarms: ["21"])
  expect steps_in(day.traces[0])[2..]
    == [(-650, :unexplained), (400, :unexplained), (250, :unexplained)]
  expect (day.needless_count(), day.calls.size) == (0, 1)
}

test "a move stands if the next rise is explained, whatever comes after that" {
  day = day_of([
    "01,scan,400,Beans",
    "13,scan,250,Butter",
    "00,weight,0",
    "02,weight,400",
    "10,weight,0",
    "14,weight,250",
    "18,weight,1150",
    "30,weight,1150",
    "10.8,alarm",
  ])
  expect day.traces[0].reasons == [:item(0), moved([(0, 400)]), :item(1), :unexplained]
  expect answers(day) == [(:moved, :stays)]
}

test "a move stands if the unexplained rise that follows it is the next shopper's" {
  weights: List<Str> = ["00,weight,0", "02,weight,400", "08,weight,0", "41,weight,700"]
  expect day_of(two_shoppers + weights).traces.map(trace => trace.reasons)
    == [[:item(0), moved([(0, 400)])], [:unexplained]]
}

test "a fall that empties the scale for good leaves no parcels" {
  expect taken([400], [400, -700, -400], first_weight: each(285, 315)) == []
  expect taken([400], [400, -700, -400], first_weight: each(284, 316)) == [[0]]

  // That goes for a move, a weight that's taken off and a suspect fall too.
  expect taken([400, 900], [400, 900, -900, -400], first_weight: -400) == [[1]]
  expect taken([400], [400, 900, -900, -400], first_weight: -400) == []
  expect taken([400], [400, 900, -1300, -400], first_weight: 0) == []
}

test "a move that empties the scale during a lift leaves no parcel for what's put back" {
  weights: List<Str> = [
    "10,weight,250", "12,weight,0", "14,weight,400", "30,weight,0", "40,weight,0",
  ]
  day = day_of(beans_and_butter + weights, alarms: ["31"])
  expect day.traces[0].reasons[2..] == [:lifted(4), moved([(1, 250)]), :put_back(2), :unexplained]
  expect wording.story(day.traces[0], day.calls[0].verdict)
    .starts_with("400 g left the scale, and wasn’t seen to come back.")
}

test "a lift, a knock or a rise that settles at 0 g leaves the parcels there" {
  expect taken([400], [400, -400, 400, -400], first_weight: 0) == [[0]]
  expect taken([400], [400, -10, -400], first_weight: -380) == [[0]]
  expect taken([400, 900], [400, 900, -1300], first_weight: -1300) == [[0, 1]]
}

// The model lists every choice, and calls none of the search's code.
test "moves agree with a slow model" (seed: u32) {
  set_time_limit(120s)
  evidence = samples.made_up_packing(seed)
  found = matching.explain(evidence)
  rises = List
    .filled_by(found.size, at => at)
    .filter(at => evidence.steps[at].grams > 0 and found[at] is not :no_change)
  var parcels = List<Parcel>()
  for at, step in evidence.steps {
    reason = found[at]
    if step.grams < 0 and reason is :unexplained | :moved(_) {
      rows = stretches(parcels).map(row => ((step.grams + row.sum(each => each.grams)).abs(), row))
      next_rise = rises.first_where(rise => rise > at).map(rise => found[rise])
      if rows.sorted_by(((off, _)) => off).first() is some((off, row))
          and off <= 15
          and next_rise is not some(:unexplained) {
        expect reason == :moved(row)
        parcels.retain(parcel => not row.has(parcel))
      } else {
        expect reason == :unexplained
      }
    }

    if step.grams < -15 and reason is not :lifted(_) and step.settled.abs() <= 15 { parcels = [] }
    if reason is :item(_) | :pair(_, _) | :bag | :load(_) {
      lift = found.find(:lifted(at))
      parcels.push(Parcel {
        step: at,
        grams: step.grams + (lift.map(fall => evidence.steps[fall].grams) else 0),
      })
    }
  }
}
