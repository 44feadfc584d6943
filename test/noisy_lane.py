"""Makes up twelve hours at ten readings a second, with no sessions marked, and times the page."""
import contextlib
import random
import signal
import time

TICKS, SHOPPERS = 432_000, 350


def make_day(noise, alarm_gap):
    """Each shopper has 3 to 25 items, of which a few aren't scanned, or aren't bagged."""
    dice, lines, tick = random.Random(1), [], 0

    def note(event):
        minutes, tenths = divmod(tick, 600)
        lines.append(f"{8 + minutes // 60}:{minutes % 60:02}:{tenths / 10:04.1f},{event}")

    def weigh(grams, count=1):
        nonlocal tick
        for _ in range(count):
            note(f"weight,{grams + dice.randint(-noise, noise)}")
            if alarm_gap and tick % (alarm_gap * 10) == 0:
                note("alarm")
            tick += 1

    def ring(before, after):
        for swing in range(5):
            weigh(after + int((after - before) * 0.3 * (-0.6) ** swing))

    for shopper in range(1, SHOPPERS + 1):
        load = 0
        for _ in range(dice.randint(3, 25)):
            grams, luck = dice.randint(80, 2000), dice.random()
            if luck > 0.03:
                note(f"scan,{grams},Item")
            weigh(load, 12)
            if luck < 0.98:
                ring(load, load + grams)
                load += grams
            if luck < 0.13:
                note("alarm")
            weigh(load, dice.randint(10, 25))
        ring(load, 0)
        weigh(0, max(TICKS * shopper // SHOPPERS - tick, 10))
    return "\n".join(lines)


@contextlib.contextmanager
def within_a_minute(what):
    def give_up(*_):
        raise TimeoutError(f"{what} took over a minute")

    signal.signal(signal.SIGALRM, give_up)
    signal.alarm(60)
    began = time.monotonic()
    yield
    signal.alarm(0)
    print(f"{what} took {time.monotonic() - began:.1f} s", flush=True)


def open_day(tab, noise, alarm_gap=None):
    """With an `alarm_gap`, the lane also sounds all day long, that many seconds apart."""
    name = f"noise {noise}.csv"
    tab.add_file(name, make_day(noise, alarm_gap))
    tab.click("Open a recording")
    box = tab.box("dialog h2")
    with within_a_minute(f"opening {name}"):
        tab.drop(box["x"], box["y"], [name])
        assert tab.becomes_true(lambda: tab.texts(".headline p")[0] == f"{name} · 1 session", 60)
