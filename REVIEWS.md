# Reviews

## 2027-01-08, of b1c294a

Two bugs were found. Neither breaks one of SPEC.md's three rules.

All of this was tried on the built page, in Chromium:

- 450 generated recordings, half with other settings, against a separate model of README.md's rules. Every step, match, cause, wait, repeat and legend agreed.
- About fifty recordings by hand: ties, the gaps that README.md names, odd names, other encodings, midnight, and the same log twice.
- Downloading a day and opening it again, also sorted by kind of line and with no sessions marked. The headline was the same each time.
- The keys, the alarm table's sorting, filter and pages across recordings, damaged saved settings, a phone's width, and twelve-hour files.

Cases use the default settings unless they say otherwise. Times are seconds after 09:00:00, and "400 at 2" is the line `09:00:02, weight, 400`.

### Bugs

**1. Two lifts that come back as one are said to have gone to the trolley.**

- Input: beans of 400 g are scanned at 1, and butter of 250 g at 4. Weights: 0 at 0, 400 at 2, 650 at 5, 400 at 20, 0 at 22, 650 at 26, 650 at 40. Alarms at 20.8 and 27.
- Right answer: the falls at 20 and 22 stay unexplained, so the first call doesn't look needless. README.md's Limits say so of "two lifts that come back as one", as did the ticket on packing. A move is a fall that never comes back, and these are back within six seconds.
- The page: both falls are "Moved to the trolley", and only the rise is unexplained. The first call looks needless, and says "250 g left the scale for good" and "The goods don’t come back. The lane needs to allow them to be moved to the trolley."
- One lift that comes back in two parts is a move too. Use 0 at 20, 400 at 24 and 650 at 26, with an alarm at 21.

**2. A day with no sessions marked can freeze the page for five minutes.**

- Input: a file of twelve hours at ten readings a second, with ±3 g of noise, about 350 shoppers of 3 to 25 items, and no `start` or `end`. "Settled for" is 0.1 s, and "Settled within" is ±0 g. Those are the ends of their sliders, and outlast a reload.
- Right answer: a minute at most, as README.md says of such a file. With its sessions marked, it opens in 1.4 s at these settings.
- The page: it took 297 s to open, and didn't respond meanwhile. It opens in 3 s at the default settings, and sliding to these then froze it for 258 s. With ±6 g of noise, sliding only "Settled for" to 0.1 s took 83 s.

### For the owner to decide

These follow README.md's rules, but could mislead the team. "The beans" are 400 g scanned at 1, with weights 0 at 0, 600 at 2 and 400 at 2.4, and an alarm at 2.3.

1. **A repeat can begin a call, which the ticket on repeats doesn't allow.** Add to the beans 1300 at 4, 1300 at 30 and an alarm at 5. That's two calls, where the ticket gives one. It's README.md's open question, and the safer answer.
2. **That exception misses goods that never settle.** Add to the beans 1300 at 4, 1330 at 4.3, 1290 at 4.6, 1320 at 4.9, 1300 at 5.2, an alarm at 5, `start` at 0 and `end` at 5.5. The one call is "avoided by waiting", with 900 g unscanned on the scale.
3. **A call is avoided whatever its repeats were for.** Add to the beans a bag, 455 at 4 and at 30, and an alarm at 5. The page says that 0.6 s was enough, though waiting never excuses a bag. It says the same if the lane sounds every three seconds for a minute over a still scale.
4. **Unscanned goods are forgotten after one alarm.** Weights: 0 at 0, 900 at 2, 1500 at 21, 1300 at 21.4, 1300 at 40. A scan of 400 g at 20. Alarms at 3 and 21.3. The second is avoided by waiting, with the 900 g still there.
5. **Goods that arrive before a session's first settled weight make no step.** In the last case, move the 900 to 0.3, and leave out the first alarm. Nothing is unexplained, and the call is avoided by waiting.
6. **A late scan beats a load that was scanned in time.** Scans of 400, 250 and 350 g at 1, 2 and 3, and rice of 1000 g at 5.5. Weights: 0 at 0, 1000 at 4, 2000 at 7, 2000 at 30. Alarm at 4.8. The armful is taken for the rice, and the rice for the armful. So the call is "Scan arrived late" and avoided, where "Packed together" wouldn't be. The ticket on packing puts loads last, but README.md also says that an explanation which needs no late scan wins.
7. **A hand that rests on an item for half a second spoils the next call.** A scan of 400 g at 1, and one of 250 g at 20. Weights: 0 at 0, 500 at 2, 400 at 2.6, 800 at 21, 650 at 21.3, 650 at 40. Alarm at 21.2. It's "Unexplained weight", and the +500 g is said to be "still on the scale", though the scale holds just what was scanned.
8. **A log that crosses midnight isn't always refused.** If the last weight is at 23:59:59, an alarm at 00:00:00.2 and an `end` at 00:00:20 are taken for the day's first events, with no warning. That happens only when each is the first line of its kind.
9. **Whatever follows `alarm` on a line is ignored.** So `09:00:20, alarm, cleared` counts as a call.

The limits that the owner has accepted are as README.md gives them: bags and drift without limit, an item that's heavier by a bag's weight, and a scan that's never taken back.
