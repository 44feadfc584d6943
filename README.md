# Bagging Scale Trace

A web page that explains a self-checkout's "unexpected item" alarms. It takes a day of scale readings, scans and alarms, finds where the scale settled, and matches each step in weight to what was scanned. Then it says which calls for an attendant look needless, and how many a slightly longer wait would have avoided.

It's written in Stet, whose pages are experimental, and has only been tried in Chromium. It has no server, and a recording never leaves the browser.

    stet run --watch                   # serves the page, and prints its address
    stet prove --thorough              # proves the rules
    stet test --thorough --scripts     # runs the tests, which need Chromium
    stet release                       # writes the site to site/dist

## Using it

The page opens on a simulated day. **Open a recording** takes your own, pasted or as a file, and **Download** saves the one that's open.

- Click an alarm, in the day's strip, on the trace or in the table, to zoom into it. N and P go to the next and the previous one, and Escape shows the whole session.
- Drag the trace to pan it. Pinch, hold Ctrl and scroll, or use the buttons to zoom.
- Slide **If the lane waited longer** to see what each extra tenth of a second would buy.
- Set **How steps are matched** to suit your scale and your bags. Those four settings outlast a reload, and nothing else does.

A recording has an event on each line, with commas or tabs between its parts:

    09:30:00.0, start
    09:30:00.0, weight, 0
    09:30:02.0, scan, 1065, Whole milk
    09:30:03.0, weight, 1480
    09:30:03.2, alarm
    09:30:03.4, weight, 1068
    09:30:12.0, end

Weights are whole grams, and each holds until the next, so a gap in the log looks like a still scale. Lines of one kind must be in order of time, and after midnight the hours go on from 24. With no `start` or `end`, the recording is one session. Scans or alarms between two shoppers get a session of their own. One at the very moment of a `start` or `end` goes by the order of the lines.

A weight holds across any `start` or `end`. Every session starts with the last weight recorded before it, unless one is recorded at that very moment. So a log that's silent between shoppers needs a weight at each `start`, or the last shopper's goods will seem to be on the scale still.

## How it decides

The brief leaves these choices open. Its explanations are likely ones, since anything that weighs as much as a bag looks like a bag.

- **Settled** means within ±4 g of one weight for 0.5 s of the session. A **step** is the change from one settled weight to the next.
- A step is **explained** if it's within ±15 g of no change, one scanned item, a weight that was lifted off, two scanned items, or an empty bag of 55 g. A fall counts as a lift only once it has come back. A scan or a lift is good for five minutes, and a scan may come up to two seconds late.
- A fall within tolerance of an earlier unexplained added weight in its session is that weight being **taken off**, however long it lay there. If several fit it's the latest, and each is taken off once at most. A fall within tolerance of no change is still a knock or drift, and takes nothing off. Taking off is never a lift, so what goes on next is matched afresh. The weight and its fall both stay unexplained, and count so for alarms.
- The scale can't tell which of two equal weights was picked up. So lifting a scanned tin while an unscanned one lies there counts as taking off the unscanned one. And two unexplained weights that come off in one fall match neither, so that fall can still be a lift.
- Steps are matched in order, and a scan is never taken back to suit a later step. An explanation that needs no late scan wins, then the simpler, then the closer.
- An **alarm** is blamed on a step that was under way, or settled in the ten seconds before it, or on a lift that wasn't yet back. An unexplained step comes first, then a bag from the last three seconds, then the latest. An older unexplained step is taken to have been dealt with.
- **Waiting** avoids an alarm if by then the scale has held still, the scan is in, and whatever was lifted is back. That goes for a step that begins during the wait too, unless it's only drift. So waiting is no use if a bag, an unexplained step or a movement that never settles begins meanwhile. This assumes a lane which would then match as this page does. Waiting never excuses a bag.

## The rules, and what's proved

These are claims on the type `Trace`, in site/src/rules/tracing.stet, and are proved for every session and every setting:

- **Each scanned item explains at most one added weight.**
- **A session's steps add up exactly to its last settled weight minus its first,** in grams.
- **A step with no explanation within tolerance stays unexplained.** Any other step is within tolerance of what explains it, and each lift is paired with just one later put-back.
- An added weight is never left unexplained while an item within tolerance of it, scanned in the five minutes before, explains nothing.
- **Taking an unexplained weight off is never a lift, and nothing is put back from that fall.** A fall takes a weight off just when the rule above says so: the latest that fits, each once at most, and never by a knock. What goes on next may still match a scan, or some other fall.

It's also proved that an alarm isn't called needless during an unexplained step or in the ten seconds after one, and that no unexplained step begins during a wait that's said to help. In both, taking an unexplained weight off is an unexplained step.

The rest is only tested: reading a recording, dividing it into sessions, carrying a weight from one to the next, finding the settled weights, finding pairs, bags and lifts, choosing among explanations, the cause and the length of the wait for each alarm, and all that the page counts and draws. The tests use cases worked out by hand, generated ones, and twelve simulated days whose true causes are known, as far as a scale could tell them. No recording from a real lane has been tried.

## The code

In site/src, rules/ has the analysis, simulation/ makes up a day, and drawing/ turns a session into pixels. None of those has any of the page's state, which is in desk.stet and camera.stet. The views are in views/, each beside its styles and tests.

The page uses Stet's look, data_table, code_view, gestures, uploads, icons, dialog, tabs, tooltips and shortcuts. Of extra/zoomable it takes only the buttons. That part magnifies a picture both ways, and the trace has to stretch time alone, refit its weight axis and keep its text the same size. extra/panes was left because the page scrolls as one, and has nothing to resize.
