#!/usr/bin/env -S python3 -B
"""No dropped file is lost without a word, wherever and whenever it lands."""
from browser import open_tab

WIDTH, HEIGHT = 2560, 1600
lost = []


def expect_title(tab, title, what):
    if not tab.becomes_true(lambda: tab.texts(".headline p")[0] == f"{title} · 1 session", 10):
        lost.append(what)
    if tab.texts("dialog"):
        tab.click("Cancel")


with open_tab(WIDTH, HEIGHT) as tab:
    # The dialog's corners, edges and middle, and the backdrop round it.
    for across, down in [(x, y) for x in [0.01, 0.5, 0.99] for y in [0.02, 0.5, 0.98]] + [(-1, -1)]:
        name = f"{across} by {down}.csv"
        tab.add_file(name, "09:00:00, weight, 0")
        tab.click("Open a recording")
        box = tab.box("dialog")
        tab.drop(box["x"] + across * box["width"], box["y"] + down * box["height"], [name])
        expect_title(tab, name, f"a drop at {across} by {down} of the dialog")

    # The second of these comes while the first is being read.
    tab.click("Open a recording")
    tab.run("""[['one.csv', '09:00:00, weight, 0'], ['two.csv', '09:00:01, weight, 0']]
      .forEach(([name, text]) => {
        const dataTransfer = new DataTransfer();
        dataTransfer.items.add(new File([text], name));
        const drop = new DragEvent('drop', { dataTransfer, bubbles: true, cancelable: true });
        document.querySelector('dialog h2').dispatchEvent(drop);
      })""")
    expect_title(tab, "one.csv + two.csv", "a drop that another followed at once")

    for x, y in [(x, y) for x in [1, WIDTH // 2, WIDTH - 1] for y in [1, HEIGHT // 2, HEIGHT - 1]]:
        tab.drop(x, y, [name])
        if tab.becomes_true(lambda: tab.texts("dialog"), 10):
            tab.click("Cancel")
        else:
            lost.append(f"a drop at {x}, {y} of the window")

assert not lost, "These were lost:\n" + "\n".join(lost)
