import ./sessions { Scan }
import ./settings { Settings }
import ./settling { Step }

// Everything is scanned before anything is set down. The tolerance is 15 g, and a bag is 55 g.
fn reasons(scanned: [Int], changes: [Int], first_weight: Int = 5000) -> List<Reason> {
  steps = List.filled_by(changes.size, at => {
    Step { from: 0, to: 0, grams: changes[at], settled: first_weight + changes[..at + 1].sum() }
  })

  scans = scanned.map(grams => Scan { at: 0, grams, name: "Item" })
  Evidence { steps, scans, settings: Settings {} }.explain()
}

// For each move, the rises whose parcels it took.
fn taken(scanned: [Int], changes: [Int], first_weight: Int = 5000) -> List<List<Int>> {
  reasons(scanned, changes, first_weight).filter_map(reason => {
    if reason is :moved(parcels) { parcels.map(parcel => parcel.step) } else { none }
  })
}

test "a move is within tolerance of what its rises weighed, and not of what was scanned" {
  expect reasons([400], [410, each(-395, -425)])[1] == :moved([Parcel { step: 0, grams: 410 }])
  expect reasons([400], [410, each(-394, -426)])[1] == :unexplained
}

test "an item, a pair, a bag and a load each leave one parcel, which moves whole" {
  (scanned, rises) = ([400, 900, 250, 2000, 3000, 7000], [400, 1150, 55, 12_000])
  expect taken(scanned, rises + [-13_605]) == [[0, 1, 2, 3]]
  expect taken(scanned, rises + [each(-900, -2000)]) == []
}

test "a put-back and a knock leave none, and a load's parcel leaves out its lift" {
  expect taken([400, 900], [400, -400, 400, 9, 900, -1309], first_weight: 0) == [[0, 4]]
  expect reasons([250], [-700, 955, -255])[2] == :moved([Parcel { step: 1, grams: 255 }])
  expect taken([250], [-700, 950, -950]) == []
}

test "a parcel moves only once, and only after it has arrived" {
  expect taken([400], [400, -400, -400]) == [[0]]
  expect taken([400, 900], [-1300, 400, 900]) == []
}

test "the closest fit wins, and then the earliest, and the shortest" {
  expect taken([400, 410], [400, 410, -406]) == [[1]]
  expect taken([400, 250, 660], [400, 250, 660, -654]) == [[0, 1]]
  expect taken([400, 250, 660], [400, 250, 660, -655]) == [[0, 1]]
  expect taken([400, 20], [400, 20, -410]) == [[0]]
}

test "a fall is never a move while an unexplained weight is on the scale" {
  expect reasons([400], [400, 900, -400])[2] == :suspect_fall
  expect reasons([400], [400, 405, -400])[2] == :taken_off(1)
  expect taken([400], [400, 900, -900, -400]) == [[0]]
}

test "nor if the next rise is unexplained, which leaves its parcel for a later fall" {
  expect reasons([400], [400, -400, each(16, 900)])[1] == :unexplained
  expect reasons([400], [400, -400, 900, -900, -400])[4] == :moved([Parcel { step: 0, grams: 400 }])
}

test "a knock or another fall isn't that rise, and anything that explains a rise is" {
  expect taken([400], [400, -400, each(15, 0, -15, -700), 900]) == []
  expect taken([400, 250], [400, -400, each(250, 55, 305), 900]) == [[0]]
  expect taken([400], [400, -700, -400, 700, 900]) == [[0]]
  expect taken([400, 12], [400, -400, 11, 900]) == [[0]]
}

test "a fall that empties the scale for good leaves no parcels" {
  expect taken([400], [400, -700, -400], first_weight: each(285, 315)) == []
  expect taken([400], [400, -700, -400], first_weight: each(284, 316)) == [[0]]

  // That goes for a move, a weight that's taken off and a suspect fall too.
  expect taken([400, 900], [400, 900, -900, -400], first_weight: -400) == [[1]]
  expect taken([400], [400, 900, -900, -400], first_weight: -400) == []
  expect taken([400], [400, 900, -1300, -400], first_weight: 0) == []
}

test "a lift, a knock or a rise that settles at 0 g leaves them there" {
  expect taken([400], [400, -400, 400, -400], first_weight: 0) == [[0]]
  expect taken([400], [400, -10, -400], first_weight: -380) == [[0]]
  expect taken([400, 900], [400, 900, -1300], first_weight: -1300) == [[0, 1]]
}
