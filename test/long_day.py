#!/usr/bin/env -S python3 -B
"""A day opens within a minute at the settings that make nearly every reading a step."""
from browser import open_tab
from noisy_lane import open_day

with open_tab(1400, 900) as tab:
    tab.slide("Settled for", 100)
    tab.slide("Settled within", 0)
    open_day(tab, noise=3)
    steps = tab.texts(".balance small")[2].split()[2]
    assert int(steps.replace(",", "")) > 350_000, steps
