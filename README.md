# Bagging Scale Trace

A web page that explains a self-checkout's "unexpected item" alarms. It takes a day of scale readings, scans and alarms, finds where the scale settled, and matches each step in weight to what was scanned. Then it says which calls for an attendant look needless, and how many a slightly longer wait would have avoided.

It's written in Stet, whose pages are experimental, and has only been tried in Chromium. It has no server, and a recording never leaves the browser.

    stet run --watch                   # serves the page, and prints its address
    stet prove --thorough              # proves the rules
    stet test --thorough --scripts     # runs the tests, which need Chromium and Python
    stet release                       # writes the site to site/dist

## Using it

The page opens on a simulated day. **Open a recording** takes your own, pasted or as a file, and **Download** saves the one that's open. A file that's dropped anywhere on the page brings up that dialog.

Files that are dropped on the dialog together, such as the scale's log and the till's, open as one recording, under a title that names them. It's as if their lines were joined in the order given, and a file that's dropped while others are still being read joins them. If one can't be read or has a bad line, nothing opens, and the message names that file, and the line by its number there.

- Click an alarm, in the day's strip, on the trace or in the table, to zoom into it. N and P go to the next and the previous one, and Escape shows the whole session. In the alarm table, Escape clears the search or closes the filter instead, and the alarm stays chosen.
- Wherever the page counts, numbers, lists or steps through alarms, it goes by calls, so an alarm and its repeats have one number. A recording opens at the session with the most calls.
- A call's explanation says how many more times it sounded, and when it last did. The trace shows each repeat at its own time, more lightly and with no number. Clicking one zooms into its call's first alarm.
- Drag the trace to pan it. Pinch, hold Ctrl and scroll, or use the buttons to zoom. Point at it to read a weight.
- With the focus on the trace, the arrow keys pan it, + and − zoom, and the comma and period keys go through its readings.
- A load's parts and the goods in a move are listed in the steps table and in the alarm's explanation, with repeats counted. A move is off by its difference from what its parcels weighed going on.
- Slide **If the lane waited longer** to see what each extra tenth of a second would buy.
- Set **How steps are matched** to suit your scale and your bags. Those four settings outlast a reload, and nothing else does.

A recording has an event on each line, with commas or tabs between its parts:

    09:30:00.0, start
    09:30:00.0, weight, 0
    09:30:02.0, scan, 1065, Whole milk
    09:30:03.0, weight, 1480
    09:30:03.2, alarm
    09:30:03.4, weight, 1068
    09:30:12.0, end

Weights are whole grams, with no comma or unit. So `scan,1,030,Milk` and `scan,1,030 g,Milk` are refused, though a name such as "500 g Penne" is fine. Each weight holds until the next, so a gap in the log looks like a still scale. Lines of one kind must be in order of time, and after midnight the hours go on from 24. So a recording is refused at its first line that's more than twelve hours before its first weight. With no `start` or `end`, the recording is one session. Scans or alarms between two shoppers get a session of their own. A scan at the very moment of a `start` is the new shopper's. Any other scan, or an alarm, at the moment of an `end` belongs to the one who's leaving. Other ties go by the order of the lines.

With times in whole seconds a moving scale can look settled, so the counts may be wrong. If every weight's time is a whole second, and "Settled for" is 1.0 s or less, a notice by the headline says so, and suggests setting it above a second. The notice changes no count and no setting.

A weight holds across any `start` or `end`. Every session starts with the last weight recorded before it, unless one is recorded at that very moment. So a log that's silent between shoppers needs a weight at each `start`, or the last shopper's goods will seem to be on the scale still.

Open a long recording as a file, and mark its sessions. Twelve hours at ten readings a second then open in about two seconds. Pasting them takes about half a minute. As one session they take a minute at most. A busy lane with a noisy scale took about 3 seconds with the default settings, and under 10 with "Settled for" at 0.1 s and "Settled within" at ±0 g, where nearly every reading is a step.

## How it decides

The brief leaves these choices open. Its explanations are likely ones, since anything that weighs as much as a bag looks like a bag.

- **Settled** means that for 0.5 s the readings stay within ±4 g of some one weight. That weight is the median of five moments in the half second if it serves, and otherwise the nearest whole gram to it that does. It lasts until a reading strays from it. A **step** is the change from one settled weight to the next.
- **Stillness before a session begins** counts toward its first settled weight, if the half second reaches into the session. That weight is shown from the session's beginning, and earlier movements make no steps in it. It comes from the session's own first half second if that's still, and otherwise from no further back than it has to.
- A step is **explained** if it's within ±15 g of no change, one scanned item, a weight that was lifted off, two scanned items, or an empty bag of 55 g, or else if it's a load or a move, as below. A fall counts as a lift only once it has come back. A scan or a lift is good for five minutes, and a scan may come up to two seconds late.
- An unexplained rise is **on the scale** until it's taken off, or a later step of its session settles within tolerance of 0 g.
- A fall within tolerance of an unexplained weight that's on the scale is that weight being **taken off**, however long it lay there. If several fit it's the latest. A fall within tolerance of no change is still a knock or drift, and takes nothing off. The weight and its fall both stay unexplained, and count so for alarms.
- **A fall that begins while an unexplained weight is on the scale is never a lift or a move,** whether or not it takes that weight off. What goes on next is matched afresh, so some honest lifts are unexplained. An alarm that's blamed on a fall which took nothing off says that an unexplained weight was on the scale.
- The scale can't tell which of two equal weights was picked up. So lifting a scanned tin while an unscanned one lies there counts as taking off the unscanned one.
- A rise doesn't put a fall back if it fits one unused item that was scanned from that fall's beginning to the rise's settling, both included. Here too a scan is good for five minutes.
- Steps are matched in order. An explanation that needs no late scan wins, then the simpler, then the closer.
- An item is **waiting** if it's unused, and was scanned from five minutes before a rise begins to its settling. A late scan doesn't count. A **run** is one to eight waiting items, in order of scanning, with no other waiting item between them.
- A rise that no other explanation fits is a **load** if it's within tolerance of a run of three or more, a run and one empty bag, or a run and one fall that could be put back. That fall becomes a lift, which the load brings back. A load uses up all of its items.
- Of several loads, the one with the most items wins, then the closest. Any other tie goes to a run alone, then one with a fall, then one with a bag, and after that to the earliest run and the earliest fall.
- Each rise that's an item, two items, a bag or a load leaves a **parcel** on the scale. It weighs what that step did, less any fall that the step brought back. A session starts with none.
- A fall that would be unexplained, and never comes back, is a **move** to the trolley if it's within tolerance of one or more parcels that are still there, with no other between them in order of arrival. Falls are taken in order. The closest fit wins, and those parcels are gone. A tie goes to the fit that begins with the earliest parcel, and then to the one with fewer.
- **A fall is never a move if the next rise in its session is unexplained,** however much later that is, since the scale can't tell what came back. A knock or drift doesn't count as that rise. The fall stays unexplained, and counts so for alarms, and an alarm that's blamed on it names the rise.
- Any fall that never comes back, and settles within tolerance of 0 g, leaves no parcels, unless it's only a knock.
- An alarm is a **repeat** if it comes at most three seconds after the alarm before it in the same session, or at the same moment. It belongs to the same **call** as that one, so a chain of repeats is one call, however long it lasts. The three seconds are a guess, since a recording doesn't say which alarms are repeats.
- A call has the time, the cause, the explanation and the wait of its first alarm, by the rules below.
- **An alarm that would be "Unexplained weight" never joins a call that looks needless.** It begins a new call, however soon it comes. It does join a call that's already "Unexplained weight" or "No settled change". So a setting can change the number of calls, though not which alarm is chosen.
- An **alarm** is blamed on a step that was under way, or settled in the ten seconds before it, or on a lift that wasn't yet back. An unexplained step comes first, then a bag from the last three seconds, then the latest. Drift, in which the scale never leaves tolerance of its old weight, comes last. Where that would give "Item already matched" and a lift isn't yet back, the blame goes to that lift, or the latest of several.
- An alarm that's blamed on a load is "Packed together", and one on a move is "Moved to the trolley". For blame and for waiting, here and below, **a move and a load with an empty bag count as a bag**. Any other load counts as two items.
- **The first alarm since an unexplained rise began** is "Unexplained weight", however late, if that rise is still on the scale. Alarms at the same moment are all the first, and a repeat counts as an alarm. The latest unexplained step that qualifies, by this rule or the one above, takes the blame, and the explanation says when it settled. Any other that's over ten seconds old is taken to have been dealt with. Each session is judged alone, so a weight isn't held against the next shopper.
- An alarm **looks needless** if the step that it's blamed on is explained. Once the scale has moved and doesn't settle again, only an unexplained step can be blamed.
- **Waiting** avoids an alarm if by then the scale has held still, the scan is in, and whatever was lifted is back. That goes for a step that begins during the wait too, unless it's only drift. So waiting is no use if a bag, an unexplained step or a movement that never settles begins meanwhile. This assumes a lane which would then match as this page does. Waiting never excuses a bag.

## Limits

- **Bags and drift have no limit,** since a scale can't tell them from goods of that weight. Any number of unscanned things of 40 to 70 g are bags, and any number of rises of up to 15 g are drift. So a right call for such goods looks needless.
- **A repeat may have had a cause of its own,** such as a bag that's set down just after an item. It's still part of that call, and is avoided if the call is.
- **A scan is never taken back to suit a later step.** After scans of 400 g and 420 g, a step of 411 g takes the second, and leaves one of 432 g unexplained. So a needless call can look right.
- **An item that's over its weight by a bag's looks like one in a bag.** So a right call for goods that are 40 to 70 g heavier than what was scanned looks needless.
- **An honest move is unexplained if unscanned goods go on next,** or anything else that isn't explained. So a needless call can look right.
- **Items or parcels that aren't next to each other stay unexplained,** and so do two lifts that come back as one. Two items alone are still matched wherever they were scanned.
- **The till's clock must agree with the scale's.** The page doesn't notice if it doesn't.
- **Whatever follows `alarm` on a line is ignored.** So `alarm, cleared` counts as an alarm.
- **A name that's only three digits, with or without a g, needs quotes,** as in `scan, 512, "101"`.
- **`scan,1,030 g Milk`, with no comma before the name, is read as one gram,** since it looks just like a name such as "500 g Penne".
- **If the first weight is after midnight, a line from before midnight can be put at the end of the day.**

## The rules, and what's proved

These are proved for every recording and every setting, from the lines that were read to the headline's counts. They use the words of "How it decides". The claims are in site/src/rules, mostly on the types `Session`, `Trace` and `Day`, which the page can't make or change for itself.

**The proofs are about steps in weight, one session at a time, and not about the goods themselves.** So they don't promise that unscanned goods are noticed. Those aren't "unexplained" if they weigh the same as a bag, drift, an unused scan or an earlier fall. They make no step at all if they arrive before the session's first settled weight, or after its last. And goods that come back can still count as moved to the trolley, if the next rise is something else that's explained, or if they pass for that.

Sessions and settled weights:

- Each scan and each alarm is in exactly one session, and falls within its times. Every `start` begins a session.
- **A weight holds until the next, across any `start` or `end`.** That leaves out the very moment at which a session ends, since a weight recorded then may belong to what follows.
- A settled weight is the one that the rule gives. The scale stays close to it for long enough, and it lasts until a reading strays or the session ends. Stillness before a session counts toward its first.
- Settled weights are in order, and none overlaps another or is missed. With the default settings, a reading is part of a settled weight if the session's next half second, from that reading on, varies by 8 g at most. If such a half second reaches into a session from before, the session is settled from its beginning.
- A step runs from the end of one settled weight to the start of the next, and weighs their difference.
- **A session's steps add up exactly to its last settled weight minus its first,** in grams.

Matching:

- **Each scanned item explains at most one added weight.**
- **A step with no explanation within tolerance stays unexplained.** Any other step is within tolerance of what explains it.
- **Each fall comes back at most once,** in a put-back or a load.
- No scan or lift counts that's over five minutes old. Nor does a scan that's over two seconds late, or late at all for a load.
- **A rise never puts a fall back if it fits an unused item that was scanned since that fall began.** The scan has to be from the five minutes before the rise, or during it.
- Apart from that, a step is always explained if a knock or a bag fits it, or an item, a pair or a lift that's in time and unused. It gets the likeliest of them.
- A rise is a load only if none of those fits, even one with a late scan. It's then the load with the most items, and the closest of those. A rise that some load fits is never left unexplained. A load's bag or fall is always lighter than the whole rise.
- A fall that no rise brings back is a move just when it fits neighboring parcels that are still there, unless it's a knock, an unexplained weight is on the scale, or the next rise is unexplained. It takes the closest fit.
- **No fall is excused as a move when the next thing to go on the scale in that session is unexplained.**
- **Only goods that were accounted for going on are excused as moved, and each at most once.**
- **Nothing that's picked up while an unexplained weight is on the scale is excused as a lift or a move,** and nothing is put back from such a fall. Unless it's a knock, that fall is unexplained too, and takes off the latest unexplained weight that it fits, if any does. What goes on next may still match a scan, or some earlier fall.
- The "closest scan left over" for an unexplained weight is from the five minutes before it or during it, and is never within tolerance of it.

Calls:

- **Every alarm belongs to exactly one call, and no call spans two sessions.** Calls are in order, and numbered without gaps.
- Each repeat comes at most three seconds after the alarm before it. An alarm that comes so soon in the same session begins a new call only if it's "Unexplained weight" and the call before it looks needless.
- A call's blamed step, its cause and whether it looks needless are what the rules give for its first alarm.
- No alarm, first or repeat, is in a needless call if it comes during an unexplained step or in the ten seconds after one.
- **The first alarm after an unexplained weight arrives is never in a needless call while that weight is on the scale.** It arrives when its rise begins. Later alarms may look needless with the weight still there.
- The headline counts each call once, and its needless calls are just those that look needless. **The legend's three counts add up to all the calls.**

Waiting is worked out for a call's first alarm alone. So "avoided" doesn't promise that its repeats would have been, even one at a bag or at a scale that never settles again. Here a move, or a load with an empty bag, counts as a bag.

- Waiting is said to help just when it would by the rule, and the wait is the shortest that would, to the millisecond.
- No bag or unexplained step begins during such a wait. When it ends every lift is back, and the scale isn't moving, apart from drift.
- When a wait is said to meet a bag, an unexplained step or a scale that never settles, it does.
- The avoided calls are just those that the chosen wait is long enough for. A longer wait never avoids fewer, nor more than look needless.

The proofs show that the page keeps these rules, and not that a real lane would behave as it assumes. They don't rule out a panic, or a very slow answer. They need a recording to be in order of time, which is checked as the page runs wherever it isn't proved.

The rest is only tested:

- Reading and writing a recording's text, which lines are refused, and that every dropped file is read.
- When the notice about whole seconds shows, and how long a day takes to open.
- Where sessions end, which stretches without a `start` are sessions, which session gets an event at the very moment of a `start` or `end`, and how far back a session's first weight comes from.
- Which of two equally likely explanations, loads or moves wins, and how far off the table says a step is.
- That every scan left over is listed, and that the "closest scan left over" is the closest.
- The counts for each cause, which session a recording opens at, finding the chosen alarm's call, and rounding a wait up to a tenth of a second.
- All that the page words and draws, including that the headline and the legend show the proved counts.

The tests use cases worked out by hand, generated ones, slow models of loads, moves and calls, and twelve simulated days whose true causes are known, as far as a scale could tell them. Scripts in test/ drop files all over the built page, and time a noisy day. slow/every_setting.py times such days at the ends of every slider, and takes some minutes, so it's run by hand. No recording from a real lane has been tried.

## The code

In site/src, rules/ has the analysis, with its longer lemmas in rules/proofs, simulation/ makes up a day, and drawing/ turns a session into pixels. None of those has any of the page's state, which is in desk.stet and camera.stet. The views are in views/, each beside its styles and tests.

The page uses Stet's look, data_table, code_view, gestures, uploads, icons, dialog, tabs, tooltips and shortcuts. Of extra/zoomable it takes only the buttons. That part magnifies a picture both ways, and the trace has to stretch time alone, refit its weight axis and keep its text the same size. extra/panes was left because the page scrolls as one, and has nothing to resize.
