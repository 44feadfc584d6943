# Reviews

## 2027-01-08, of b1c294a

Two bugs were found. Neither breaks one of SPEC.md's three rules.

All of this was tried on the built page, in Chromium:

- 450 generated recordings, half with other settings, against a separate model of README.md's rules. Every step, match, cause, wait, repeat and legend agreed.
- About fifty recordings by hand: ties, the gaps that README.md names, odd names, other encodings, midnight, and the same log twice.
- Downloading a day and opening it again, also sorted by kind of line and with no sessions marked. The headline was the same each time.
- The keys, the alarm table's sorting, filter and pages across recordings, damaged saved settings, a phone's width, and twelve-hour files.

Cases use the default settings unless they say otherwise. Times are seconds after 09:00:00, and "400 at 2" is the line `09:00:02, weight, 400`.

### Bugs

**1. Two lifts that come back as one are said to have gone to the trolley.**

- Input: beans of 400 g are scanned at 1, and butter of 250 g at 4. Weights: 0 at 0, 400 at 2, 650 at 5, 400 at 20, 0 at 22, 650 at 26, 650 at 40. Alarms at 20.8 and 27.
- Right answer: the falls at 20 and 22 stay unexplained, so the first call doesn't look needless. README.md's Limits say so of "two lifts that come back as one", as did the ticket on packing. A move is a fall that never comes back, and these are back within six seconds.
- The page: both falls are "Moved to the trolley", and only the rise is unexplained. The first call looks needless, and says "250 g left the scale for good" and "The goods don’t come back. The lane needs to allow them to be moved to the trolley."
- One lift that comes back in two parts is a move too. Use 0 at 20, 400 at 24 and 650 at 26, with an alarm at 21.

**2. A day with no sessions marked can freeze the page for five minutes.**

- Input: a file of twelve hours at ten readings a second, with ±3 g of noise, about 350 shoppers of 3 to 25 items, and no `start` or `end`. "Settled for" is 0.1 s, and "Settled within" is ±0 g. Those are the ends of their sliders, and outlast a reload.
- Right answer: a minute at most, as README.md says of such a file. With its sessions marked, it opens in 1.4 s at these settings.
- The page: it took 297 s to open, and didn't respond meanwhile. It opens in 3 s at the default settings, and sliding to these then froze it for 258 s. With ±6 g of noise, sliding only "Settled for" to 0.1 s took 83 s.

### For the owner to decide

These follow README.md's rules, but could mislead the team. "The beans" are 400 g scanned at 1, with weights 0 at 0, 600 at 2 and 400 at 2.4, and an alarm at 2.3.

1. **A repeat can begin a call, which the ticket on repeats doesn't allow.** Add to the beans 1300 at 4, 1300 at 30 and an alarm at 5. That's two calls, where the ticket gives one. It's README.md's open question, and the safer answer.
2. **That exception misses goods that never settle.** Add to the beans 1300 at 4, 1330 at 4.3, 1290 at 4.6, 1320 at 4.9, 1300 at 5.2, an alarm at 5, `start` at 0 and `end` at 5.5. The one call is "avoided by waiting", with 900 g unscanned on the scale.
3. **A call is avoided whatever its repeats were for.** Add to the beans a bag, 455 at 4 and at 30, and an alarm at 5. The page says that 0.6 s was enough, though waiting never excuses a bag. It says the same if the lane sounds every three seconds for a minute over a still scale.
4. **Unscanned goods are forgotten after one alarm.** Weights: 0 at 0, 900 at 2, 1500 at 21, 1300 at 21.4, 1300 at 40. A scan of 400 g at 20. Alarms at 3 and 21.3. The second is avoided by waiting, with the 900 g still there.
5. **Goods that arrive before a session's first settled weight make no step.** In the last case, move the 900 to 0.3, and leave out the first alarm. Nothing is unexplained, and the call is avoided by waiting.
6. **A late scan beats a load that was scanned in time.** Scans of 400, 250 and 350 g at 1, 2 and 3, and rice of 1000 g at 5.5. Weights: 0 at 0, 1000 at 4, 2000 at 7, 2000 at 30. Alarm at 4.8. The armful is taken for the rice, and the rice for the armful. So the call is "Scan arrived late" and avoided, where "Packed together" wouldn't be. The ticket on packing puts loads last, but README.md also says that an explanation which needs no late scan wins.
7. **A hand that rests on an item for half a second spoils the next call.** A scan of 400 g at 1, and one of 250 g at 20. Weights: 0 at 0, 500 at 2, 400 at 2.6, 800 at 21, 650 at 21.3, 650 at 40. Alarm at 21.2. It's "Unexplained weight", and the +500 g is said to be "still on the scale", though the scale holds just what was scanned.
8. **A log that crosses midnight isn't always refused.** If the last weight is at 23:59:59, an alarm at 00:00:00.2 and an `end` at 00:00:20 are taken for the day's first events, with no warning. That happens only when each is the first line of its kind.
9. **Whatever follows `alarm` on a line is ignored.** So `09:00:20, alarm, cleared` counts as a call.

The limits that the owner has accepted are as README.md gives them: bags and drift without limit, an item that's heavier by a bag's weight, and a scan that's never taken back.

## 2027-01-08, second review, of 024aa30

One small bug was found, and none in the analysis. The code is as the review above found it, so its two bugs are still open. Cases are written as they are there.

This review looked where that one didn't, on the built page in Chromium:

- About 11,000 random clicks, keys, settings, window sizes and recordings. Nothing panicked. The headline, legend, strip and causes always agreed, and so did the sum of the steps.
- All 55 calls of the opening day: the zoom, a click on the trace, and the weight read out against the download.
- That day as another lane might log it. Adding 20 g, taking off 300 g, rounding to 5 g or moving it 27 hours changed no count. Whole seconds and a till with another clock did, as below.
- Pinching, dragging out of the trace, the Back button, two tabs, and storage that's full or blocked.
- Pasting from the clipboard as a spreadsheet fills it, dropping files, and about thirty recordings by hand.
- A 94 MB file of 24 hours, which opened in 5 s. A day of 63,000 alarms took 1 s, or 28 s with no sessions marked.
- The tests as JavaScript, which passed. That leaves out the 56 that can't run so.

### Bug

**1. A file that's dropped below the last panel isn't taken.**

- Input: in a window of 2560 × 1300, open a recording with one step, such as weights 0 at 0, 400 at 2 and 400 at 30, a scan of 400 g at 1 and an alarm at 2.3. Drop a file on the gray background at the window's foot. On the opening day, use a window 2000 high.
- Right answer: the dialog opens. README.md says that a file that's dropped on the page brings it up, and it does when dropped higher.
- The page: no dialog opens, and the drop is left to the browser. Headless Chromium did nothing with it. A desktop browser wasn't tried.

The earlier review's first bug also has a commoner input: an item is lifted, put in a bag and set down again. Scan 400 g at 1, with weights 0 at 0, 400 at 2, 0 at 10, 455 at 14 and 455 at 30, and an alarm at 10.8. The page says that it "left the scale for good". It says the same of a lift that's back after five minutes.

### For the owner to decide

None of these breaks a rule in README.md, but each could mislead the team, and the page gives no warning of any but the last.

1. **Times in whole seconds spoil the whole answer.** Download the opening day, and cut the fraction from each time. The headline goes from 46 of 55 needless to 6 of 55, with 49 "Unexplained weight". Only the last reading of each second counts, and it holds long enough to look settled. README.md doesn't say how fine the times must be.
2. **The till's clock has to agree with the scale's.** Move that day's scans and alarms two seconds earlier, and 27 calls look needless, 26 of them "Item already matched". One second later, and waiting avoids 9 in place of 14. A tenth can be enough: scan 400 g at 1, with weights 0 at 0, 400 at 2, 1300 at 8.1 and 1300 at 30, and an alarm at 8. That call for an unscanned 900 g looks needless, and the lane "seems to be stricter".
3. **Of two files dropped together, only the first is read.** Split that day into its weights and the rest, and drop both on the dialog. It closes, and the page says "No attendant was called in this recording." Joined in one file, they give the right headline.
4. **A second paste is added to the first.** The dialog keeps a recording that has been traced. Open it again and paste one from later in the day, and both are traced as one. The earlier text is still in the field, with the cursor at its end.
5. **The near miss isn't named if the shopper then puts it right.** Scan beans of 400 g at 1. Weights: 0 at 0, 420 at 2, 0 at 8, 400 at 15, 400 at 30. Alarm at 3. The page says "No scan was left over from the five minutes before", though the beans were waiting and 20 g off. With water of 9240 g scanned too, it names that as the closest, "8,820 g off".
6. **Two new items are taken for a put-back, and their scans then excuse unscanned goods.** Scans of 800 g at 1, and of 400 g at 12 and 13. Weights: 0 at 0, 800 at 2, 0 at 10, 800 at 14, 1200 at 40, 1600 at 45, 1600 at 60. Alarms at 10.8 and 41. If the 800 g went to the trolley, both rises of 400 g are unscanned, yet both calls look needless. The rule against this covers only one new item.
7. **Two honest moves are "Unexplained weight".** One is a full bag on a scale that creeps: four scanned tins of 400 g each settle at 395 g and gain 5 g a second later, and then all 1600 g come off. In the other, the scale was emptied during a lift. Scan 400 g at 1 and 250 g at 4, with weights 0 at 0, 400 at 2, 650 at 5, 250 at 10, 0 at 12, 400 at 14, 0 at 30 and 0 at 40, and an alarm at 31.
8. **"Item already matched" can be avoided by waiting, for a reason that isn't given.** Scans of 250 g at 1 and 400 g at 3.9. Weights: 0 at 0, 400 at 2, 650 at 2.6, 650 at 30. Alarm at 3.3. The page names the 250 g and says that 0.6 s was enough, but the wait is for the other item's late scan.
9. **An item that's named by three digits has the whole file refused.** `09:00:01, scan, 1030, 101` is told to give a weight and then a name, with tabs too. A name of four digits is read.
