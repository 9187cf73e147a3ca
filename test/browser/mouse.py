"""Works the page with a real mouse, which hits whatever is at a place on the screen."""


def css(selector):
    """A target for an element that has no label. controls.js finds both kinds."""
    return {"css": selector}


def on_target(tab, target, function):
    return tab.run(f"target => steps.find(target).then({function})", target)


def resize(tab, width, height):
    tab.call(
        "Emulation.setDeviceMetricsOverride", width=width, height=height, deviceScaleFactor=1, mobile=False
    )
    tab.do("nextFrame")


def middle(tab, target):
    box = on_target(tab, target, "it => it.getBoundingClientRect().toJSON()")
    return box["x"] + box["width"] / 2, box["y"] + box["height"] / 2


def click_at(tab, x, y, count=1):
    """`count` is 2 for the second click of a double click."""
    for step in ["mousePressed", "mouseReleased"]:
        tab.call("Input.dispatchMouseEvent", type=step, x=x, y=y, button="left", clickCount=count)
    tab.do("nextFrame")


def click(tab, target, count=1):
    on_target(tab, target, "it => it.scrollIntoView({ block: 'center', behavior: 'instant' })")
    click_at(tab, *middle(tab, target), count)


def offer_table(tab, rows):
    tab.do("click", "Paste a table")
    on_target(tab, css("dialog textarea"), "it => it.select()")
    tab.call("Input.insertText", text=rows.replace(" / ", "\n"))
    tab.do("nextFrame")


def use_table(tab, rows, button="Use as measurement"):
    offer_table(tab, rows)
    tab.do("click", button)


def switches(tab):
    """Whether each filter in the list is on."""
    return tab.run("() => [...document.querySelectorAll('#filters .switch input')].map(it => it.checked)")
