# Bagging Scale Trace

This web page explains a self-checkout's "unexpected item" alarms, for a team that wants fewer false ones. It takes a day of scale readings, scans and alarms, finds where the scale settled, and matches each step in weight to what was scanned. Then it says which calls for an attendant look needless, and how many a slightly longer wait would have avoided.

It has no server, and a recording never leaves the browser. It's written in Stet, whose pages are experimental, and has only been tried in Chromium.

## Trace a recording

Run this in the project's folder, and open the address that it prints:

    stet run --watch

The page opens on a simulated day. Click **Open a recording**, paste these lines, and click **Trace it**:

    09:30:00.0, start
    09:30:00.0, weight, 0
    09:30:02.0, scan, 1065, Whole milk
    09:30:03.0, weight, 1480
    09:30:03.2, alarm
    09:30:03.4, weight, 1068
    09:30:12.0, end

The milk bounced as it was set down, and the lane called an attendant before the scale was still. So the page answers:

> 1 of 1 call for an attendant looks needless. Waiting 1.0 s longer would have avoided 1.

The table shows one step of +1,068 g, which is the milk, off by +3 g. Click **Next alarm** to zoom in. The call is "Item still settling", and under "Would waiting have avoided it?" the page says "Yes, 0.7 s was enough."

## What's proved, and what's only tested

These are proved for every recording and every setting, from the lines that were read to the headline's counts:

- Each scanned item explains at most one added weight.
- A session's steps add up exactly to its last settled weight minus its first, in grams.
- A step with no explanation within tolerance stays unexplained. Any other step is within tolerance of what explains it.
- No alarm is in a needless call if it comes during an unexplained step, or in the ten seconds after one.
- The headline counts each call once, and a longer wait never avoids fewer calls, nor more than look needless.

**The proofs are about steps in weight, and not about the goods themselves,** so they don't promise that unscanned goods are noticed. Anything that weighs as much as a bag looks like a bag.

Reading a recording's text is only tested. So are most ties, the page's speed, and all that it words and draws. No recording from a real lane has been tried. [The checks in full](#the-checks-in-full) has the rest of both lists.

## Using the page

- Click an alarm, in the day's strip, on the trace or in the table, to zoom into it. N and P go to the next and the previous one, and Escape shows the whole session. In the alarm table, Escape clears the search or closes the filter instead, and the alarm stays chosen.
- Wherever the page counts, numbers, lists or steps through alarms, it goes by calls, so an alarm and its repeats have one number. A recording opens at the session with the most calls.
- A call's explanation says how many more times it sounded, and when it last did. The trace shows each repeat at its own time, more lightly and with no number. Clicking one zooms into its call's first alarm.
- Drag the trace to pan it, and point at it to read a weight. Pinch, hold Ctrl and scroll, or use the buttons to zoom. With the focus on it, the arrow keys pan, + and − zoom, and the comma and period keys go through its readings.
- The steps table and the explanation list a load's parts and the goods in a move, with repeats counted. A move is off by its difference from what its parcels weighed going on.
- Slide **If the lane waited longer** to see what each extra tenth of a second would buy.
- Set **How steps are matched** to suit your scale and your bags. Those four settings outlast a reload, and nothing else does.
- **Download** saves the recording that's open.

## Recordings

**Lines.** A recording has an event on each line, with commas or tabs between its parts. Weights are whole grams, with no comma or unit. So `scan,1,030,Milk` and `scan,1,030 g,Milk` are refused, though a name such as "500 g Penne" is fine.

**Times.** Lines of one kind must be in order of time, and after midnight the hours go on from 24. So a recording is refused at its first line that's more than twelve hours before its first weight. With times in whole seconds a moving scale can look settled, so the counts may be wrong. If every weight's time is a whole second, and "Settled for" is 1.0 s or less, a notice by the headline says so, and suggests setting it above a second. The notice changes no count and no setting.

**Files.** A file that's dropped anywhere on the page brings up the dialog. Files that are dropped on the dialog together, such as the scale's log and the till's, open as one recording, under a title that names them. It's as if their lines were joined in the order given, and a file that's dropped while others are still being read joins them. If one can't be read or has a bad line, nothing opens, and the message names that file, and the line by its number there.

**Long days.** Open a long recording as a file, and mark its sessions. Twelve hours at ten readings a second then open in about two seconds, where pasting them takes about half a minute. As one session they take a minute at most. A busy lane with a noisy scale took about 3 seconds with the default settings, and under 10 with "Settled for" at 0.1 s and "Settled within" at ±0 g, where nearly every reading is a step.

## How it decides

SPEC.md leaves these choices open. The figures here are the default settings, in which the tolerance is ±15 g.

### Sessions

- A **session** is one shopper's, from a `start` to the next `end` or `start`. A recording with neither is one session, and scans or alarms between two shoppers get a session of their own. Each session is judged alone, so a weight isn't held against the next shopper.
- A scan at the very moment of a `start` is the new shopper's. Any other scan, or an alarm, at the moment of an `end` belongs to the one who's leaving. Other ties go by the order of the lines.
- Each weight holds until the next, across any `start` or `end`, so a gap in the log looks like a still scale. A session starts with the last weight recorded before it, unless one is recorded at that very moment. So a log that's silent between shoppers needs a weight at each `start`, or the last shopper's goods will seem to be on the scale still.

### Settled weights and steps

- The scale has **settled** if for 0.5 s its readings stay within ±4 g of some one weight. That weight is the median of five moments in the half second if it serves, and otherwise the nearest whole gram to it that does. It lasts until a reading strays from it.
- Stillness before a session counts toward its first settled weight, if the half second reaches into the session. That weight is shown from the session's beginning, and earlier movements make no steps in it. It comes from the session's own first half second if that's still, and otherwise from no further back than it has to.
- A **step** is the rise or fall from one settled weight to the next. One that's within tolerance of no change is a **knock**, or **drift** if the scale never left tolerance of its old weight.

### Items, bags and lifts

- Steps are matched in order. A step is **explained** if it's within tolerance of no change, one scanned item, a weight that was lifted off, two scanned items or an empty bag of 55 g. Of those, one that needs no late scan wins, then the simpler, then the closer. Failing those, it may be a load or a move.
- A scan or a lift is good for five minutes, and a scan may come up to two seconds late.
- A fall counts as a **lift** only once it has come back, which it does at most once. A rise doesn't put a fall back if it fits one unused item that was scanned from that fall's beginning to the rise's settling, both included. Here too a scan is good for five minutes.

### Loads

- An item is **waiting** if it's unused, and was scanned from five minutes before a rise begins to its settling, so a late scan doesn't count. A **run** is one to eight waiting items, in order of scanning, with no other waiting item between them.
- A rise that nothing above fits, even with a late scan, is a **load** if it's within tolerance of a run of three or more, a run and one empty bag, or a run and one fall that could be put back. The bag or fall has to be lighter than the whole rise. A load uses up all of its items, and makes its fall a lift.
- Of several loads, the one with the most items wins, then the closest. Any other tie goes to a run alone, then one with a fall, then one with a bag, and after that to the earliest run and the earliest fall.

### Moves to the trolley

- Each rise that's an item, two items, a bag or a load leaves a **parcel** on the scale. It weighs what that step did, less any fall that the step brought back. A session starts with none. Any fall that never comes back, and settles within tolerance of 0 g, leaves none, unless it's only a knock.
- A fall that would be unexplained, and never comes back, is a **move** if it's within tolerance of one or more parcels that are still there, with no other between them in order of arrival. Falls are taken in order. The closest fit wins, and those parcels are gone. A tie goes to the fit that begins with the earliest parcel, and then to the one with fewer.
- A fall is never a move if the next rise in its session is unexplained, however much later that is, since the scale can't tell what came back. A knock or drift doesn't count as that rise. The fall stays unexplained, and counts so for alarms, and an alarm that's blamed on it names the rise.

### Unexplained weights

- An unexplained rise is **on the scale** until it's taken off, or a later step of its session settles within tolerance of 0 g. A fall within tolerance of it **takes it off**, however long it lay there, and if several fit it's the latest. A knock or drift takes nothing off.
- A fall that begins while such a weight is on the scale is never a lift or a move, whether or not it takes that weight off. The weight and the fall both stay unexplained, and count so for alarms. An alarm that's blamed on a fall which took nothing off says that an unexplained weight was on the scale.
- What goes on next is matched afresh, to a scan or some earlier fall, so some honest lifts are unexplained. The scale can't tell two equal weights apart, so lifting a scanned tin while an unscanned one lies there counts as taking off the unscanned one.

### Blame

For blame and for waiting, a move and a load with an empty bag count as a bag. Any other load counts as two items.

- An alarm is blamed on a step that was under way, or settled in the ten seconds before it, or on a lift that wasn't yet back. The first alarm since an unexplained rise began is "Unexplained weight" however late it comes, if that rise is still on the scale. Alarms at the same moment are all the first, and a repeat counts as an alarm. Any other unexplained step that's over ten seconds old is taken to have been dealt with.
- The latest unexplained step that qualifies takes the blame, and the explanation says when it settled. Next comes a bag from the last three seconds, then the latest step, and drift comes last. Where that would give "Item already matched" and a lift isn't yet back, the blame goes to that lift, or the latest of several. Once the scale has moved and doesn't settle again, only an unexplained step can be blamed.
- An alarm **looks needless** if the step that it's blamed on is explained. One on a load is "Packed together", and one on a move is "Moved to the trolley".

### Calls

- An alarm is a **repeat** if it comes at most three seconds after the alarm before it in the same session, or at the same moment. A chain of repeats is one **call**, however long it lasts, which has the time, the cause, the explanation and the wait of its first alarm. The three seconds are a guess, since a recording doesn't say which alarms are repeats.
- An alarm that would be "Unexplained weight" never joins a call that looks needless. It begins a new call, however soon it comes. It does join a call that's already "Unexplained weight" or "No settled change". So a setting can change the number of calls, though not which alarm is chosen.

### Waiting

- Waiting **avoids** an alarm if by then the scale has held still, the scan is in, and whatever was lifted is back. That goes for a step that begins during the wait too, unless it's only drift. This assumes a lane which would then match as this page does.
- Waiting never excuses a bag. Nor is it any use if a bag, an unexplained step or a movement that never settles begins meanwhile.

## Limits

A right call can look needless:

- **Bags and drift have no limit,** since a scale can't tell them from goods of that weight. Any number of unscanned things of 40 to 70 g are bags, and any number of rises of up to 15 g are drift.
- **An item that's 40 to 70 g heavier than what was scanned looks like one in a bag.**
- **Unscanned goods also pass for an unused scan or an earlier fall** of their weight. They make no step at all if they arrive before the session's first settled weight, or after its last.
- **Goods that come back can still count as moved,** if the next rise is something else that's explained, or if they pass for that.
- **A repeat may have had a cause of its own,** such as a bag that's set down just after an item, or a scale that never settles again. It's still part of that call, and is avoided if the call is.

A needless call can look right:

- **A scan is never taken back to suit a later step.** After scans of 400 g and 420 g, a step of 411 g takes the second, and leaves one of 432 g unexplained.
- **An honest move is unexplained if unscanned goods go on next,** or anything else that isn't explained.
- **Items or parcels that aren't next to each other stay unexplained,** and so do two lifts that come back as one. Two items alone are still matched wherever they were scanned.

A recording can be misread or refused:

- **The till's clock must agree with the scale's.** The page doesn't notice if it doesn't.
- **Whatever follows `alarm` on a line is ignored.** So `alarm, cleared` counts as an alarm.
- **A name that's only three digits, with or without a g, needs quotes,** as in `scan, 512, "101"`.
- **`scan,1,030 g Milk`, with no comma before the name, is read as one gram,** since it looks just like a name such as "500 g Penne".
- **If the first weight is after midnight, a line from before midnight can be put at the end of the day.**

## The checks in full

    stet prove --thorough              # proves the rules
    stet test --thorough --scripts     # runs the tests, which need Chromium and Python

The proofs show that the page keeps its rules, one session at a time, and not that a real lane would behave as it assumes. They don't rule out a panic, or a very slow answer. They need a recording to be in order of time, which is checked as the page runs wherever it isn't proved.

### Also proved

- **Sessions.** Each scan and each alarm is in exactly one session, and falls within its times. Every `start` begins a session. A weight holds until the next, except at the very moment that a session ends.
- **Settled weights** are the ones that the rule gives, in order, and none overlaps another or is missed. Each step runs from one to the next, and weighs their difference.
- **Items, bags and lifts.** A step gets the likeliest explanation that the rules allow, if there is one. No scan or lift counts that's too old or too late, no fall comes back twice, and no new item passes for a put-back.
- **Loads.** Failing those, a rise that some load fits gets the one with the most items, and the closest of those.
- **Moves.** A fall is a move just when the rules allow, and takes the closest fit. Only goods that were accounted for going on are moved, each at most once, and never when the next rise is unexplained.
- **Unexplained weights.** Nothing that's picked up while one is on the scale is excused as a lift or a move, and a fall takes off the latest that it fits. The first alarm since its rise began is never in a needless call while it's there, though later ones may be. Its "closest scan left over" is from the five minutes before it or during it, and is never within tolerance of it.
- **Calls.** Every alarm is in exactly one call, as the rules say, and no call spans two sessions. Calls are in order, and numbered without gaps. A call's blamed step, its cause and whether it looks needless are what the rules give for its first alarm.
- **Waiting** is said to help that first alarm just when it would, and the wait is the shortest that would, to the millisecond. No bag or unexplained step begins during it. When it ends every lift is back, and the scale is still, apart from drift. When a wait is said to meet a bag, an unexplained step or a scale that never settles, it does.
- **Counts.** The needless calls are just those that look needless, and the avoided ones just those that the wait is long enough for. The legend's three counts add up to all the calls.

### Only tested

- Reading and writing a recording's text, which lines are refused, and that every dropped file is read.
- When the notice about whole seconds shows, and how long a day takes to open.
- Where sessions end, which stretches without a `start` are sessions, which session gets an event at the very moment of a `start` or `end`, and how far back a session's first weight comes from.
- Which of two equally likely explanations, loads or moves wins, and how far off the table says a step is.
- That every scan left over is listed, and that the "closest scan left over" is the closest.
- The counts for each cause, which session a recording opens at, finding the chosen alarm's call, and rounding a wait up to a tenth of a second.
- All that the page words and draws, including that the headline and the legend show the proved counts.

The tests use cases worked out by hand, generated ones, slow models of loads, moves and calls, and twelve simulated days whose true causes are known, as far as a scale could tell them. Scripts in test/ drop files all over the built page, and time a noisy day. slow/every_setting.py times such days at the ends of every slider, and takes some minutes, so it's run by hand.

## The code

`stet release` writes the site to site/dist. In site/src, rules/ has the analysis, simulation/ makes up a day, and drawing/ turns a session into pixels. None of those has any of the page's state, which is in desk.stet and camera.stet. The views are in views/, each beside its styles and tests.

In rules/, a day goes through recording, sessions, settling, matching, tracing, verdicts and days, in that order. Matching gives each step one of the `reasons` from the `evidence`, by the searches in simple, lifts, taking_off, loads and moves. A rule's tests are beside its module, and their shared helpers are in samples.tests.

The claims are mostly on the types `Session`, `Trace` and `Day`, which the page can't make or change for itself. Their spec functions are kept apart from the code, so that one slip can't change both, and the longer lemmas are in rules/proofs.

The page uses Stet's look, data_table, code_view, gestures, uploads, icons, dialog, tabs, tooltips and shortcuts. Of extra/zoomable it takes only the buttons. That part magnifies a picture both ways, and the trace has to stretch time alone, refit its weight axis and keep its text the same size. extra/panes was left because the page scrolls as one, and has nothing to resize.
