import ./samples { answers, day_of, reasons_for, step, steps_in, timed }

test "a fall takes off an unexplained weight up to the tolerance, and is suspect a gram beyond" {
  expect reasons_for([], [400, each(-385, -400, -415)]) == [:unexplained, :taken_off(0)]
  expect reasons_for([], [400, -415, 415]) == [:unexplained, :taken_off(0), :unexplained]
  expect reasons_for([], [400, -416, 416]) == [:unexplained, :suspect_fall, :unexplained]
  expect reasons_for([], [400, -384, 384]) == [:unexplained, :suspect_fall, :unexplained]
}

test "a fall that's a gram too far from the unexplained weight takes nothing off" {
  rise: List<Str> = ["00,weight,1000", "02,weight,1400"]
  again: List<Str> = ["30,weight,1400", "50,weight,1400"]
  near = day_of(rise + ["06,weight,985"] + again)
  far = day_of(rise + ["06,weight,984"] + again)
  expect near.traces[0].reasons == [:unexplained, :taken_off(0), :unexplained]
  expect far.traces[0].reasons == [:unexplained, :suspect_fall, :unexplained]
}

test "the latest weight that fits is taken off, and not the closest, and each only once" {
  expect reasons_for([], [400, 410, 900, -400, -400, -400])[3..]
    == [:taken_off(1), :taken_off(0), :suspect_fall]
}

test "a weight is taken off however long it lay there" {
  expect timed([], [step(0, 400), step(3_600_000, -400)]) == [:unexplained, :taken_off(0)]
}

test "a knock takes nothing off" {
  expect reasons_for([], [20, -15, -16]) == [:unexplained, :no_change, :taken_off(0)]
}

test "a weight that was explained is lifted, and not taken off" {
  expect reasons_for([400], [400, -400, 400]) == [:item(0), :lifted(2), :put_back(1)]
  expect reasons_for([], [55, -55, 55]) == [:bag, :lifted(2), :put_back(1)]
}

test "unscanned goods aren't excused on a second try" {
  day = day_of([
    "00,weight,0",
    "02,weight,1200",
    "03.5,alarm",
    "06,weight,0",
    "30,weight,1500",
    "30.3,alarm",
    "30.4,weight,1200",
    "50,weight,1200",
  ])
  expect steps_in(day.traces[0])
    == [(1200, :unexplained), (-1200, :taken_off(0)), (1200, :unexplained)]
  expect answers(day) == [(:unexplained, :stays), (:unexplained, :stays)]
}

test "goods that are scanned before their second try use up that scan" {
  day = day_of([
    "00,weight,0",
    "02,weight,400",
    "03.5,alarm",
    "06,weight,0",
    "08,scan,405,Beans",
    "10,weight,400",
    "30,weight,800",
    "31.5,alarm",
    "50,weight,800",
  ])
  expect steps_in(day.traces[0])
    == [(400, :unexplained), (-400, :taken_off(0)), (400, :item(0)), (400, :unexplained)]
  expect answers(day) == [(:unexplained, :stays), (:unexplained, :stays)]
}

test "scanned goods can be lifted once an unscanned tin like them has been taken off" {
  day = day_of([
    "00,weight,0",
    "01,scan,400,Beans",
    "02,weight,400",
    "05,weight,800",
    "08,weight,400",
    "30,weight,0",
    "31,alarm",
    "33,weight,400",
    "50,weight,400",
  ])
  expect day.traces[0].reasons == [:item(0), :unexplained, :taken_off(1), :lifted(4), :put_back(3)]
  expect answers(day) == [(:lift, :helps(2500))]
}

test "unscanned goods that come off together and go back aren't a lift" {
  day = day_of([
    "00,weight,0",
    "02,weight,400",
    "03.5,alarm",
    "04,weight,1100",
    "20,weight,0",
    "35,weight,1400",
    "35.3,alarm",
    "35.4,weight,1100",
    "60,weight,1100",
  ])
  expect day.traces[0].reasons.map(reason => reason.is_unexplained()) == [true, true, true, true]
  expect answers(day) == [(:unexplained, :stays), (:unexplained, :stays)]
}

test "a part of some unscanned goods that comes off and goes back isn't a lift" {
  day = day_of([
    "00,weight,0",
    "02,weight,1100",
    "03.5,alarm",
    "20,weight,700",
    "21,alarm",
    "23,weight,1100",
    "60,weight,1100",
  ])
  expect day.traces[0].reasons.map(reason => reason.is_unexplained()) == [true, true, true]
  expect answers(day) == [(:unexplained, :stays), (:unexplained, :stays)]
  expect day.calls[1].verdict.step == 1
}

test "what goes on after a suspect fall is matched afresh" {
  expect reasons_for([400], [900, -400, 400]) == [:unexplained, :suspect_fall, :item(0)]
}

test "what was lifted before an unexplained weight came can still be put back" {
  expect reasons_for([], [-400, 900, 400]) == [:lifted(2), :unexplained, :put_back(0)]
}

test "a scale that settles within tolerance of 0 g has nothing left to take off" {
  changes = [400, 700, -1100, -400, 400]
  expect reasons_for([], changes, first_weight: each(-15, 0, 15))[2..]
    == [:suspect_fall, :lifted(4), :put_back(3)]
  expect reasons_for([], changes, first_weight: each(-16, 16))[2..]
    == [:suspect_fall, :taken_off(0), :unexplained]
}

test "any later step can empty the scale, but a rise doesn't empty it of itself" {
  expect reasons_for([], [400, -400, 400], first_weight: -400)
    == [:unexplained, :taken_off(0), :unexplained]
  expect reasons_for([250], [400, 250, -400, 400], first_weight: -650)
    == [:unexplained, :item(0), :lifted(3), :put_back(2)]
}

test "once the scale has been emptied, a fall can be a lift again" {
  day = day_of([
    "00,weight,0",
    "02,weight,400",
    "03.5,alarm",
    "04,weight,1100",
    "06,weight,0",
    "20,scan,250,Butter",
    "21,weight,250",
    "30,weight,0",
    "31,alarm",
    "33,weight,250",
    "60,weight,250",
  ])
  expect day.traces[0].reasons[3..] == [:item(0), :lifted(5), :put_back(4)]
  expect answers(day) == [(:unexplained, :stays), (:lift, :helps(2500))]
}
