#!/usr/bin/env -S python3 -B
"""No slider's end makes a day with no sessions take over a minute. Run it after `stet build`:

    SITE=site/tmp/site slow/every_setting.py
"""
import itertools
import pathlib
import sys

sys.path.append(str(pathlib.Path(__file__).parent.parent / "test"))
from browser import open_tab
from noisy_lane import open_day, within_a_minute

ENDS = {
    "Settled for": [100, 2000],
    "Settled within": [0, 4, 20],
    "Tolerance": [15, 0, 60],
    "Empty bag": [5, 300],
}

for noise, alarm_gap in [(3, None), (6, 3)]:
    with open_tab(1400, 900) as tab:
        open_day(tab, noise, alarm_gap)
        now = {}
        for values in itertools.product(*ENDS.values()):
            for label, value in zip(ENDS, values):
                if now.get(label) != value:
                    now[label] = value
                    with within_a_minute(f"sliding to {now}"):
                        tab.slide(label, value)
