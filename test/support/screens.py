"""A tour of every screen, with each thing that it can show."""
from .letters import BORROWED_FROM_THURSDAY, LONG_WEDNESDAY, USUAL_START, WET_FRIDAY, WET_THURSDAY

TAKE_BACK = [".desk .actions .quiet", ".mail .actions .quiet"]
SEAL = ".actions .seal"


def tour(tab):
    """Yields each screen's name while the tab is showing it."""
    tab.begin("wet")
    yield "an empty desk"
    tab.press(".desk .actions .quiet")
    yield "her first letter"
    tab.press("header .lamp")
    yield "her first letter under the lamp"
    tab.press("header .quiet:has(+ .lamp)")
    yield "the codebook"

    tab.begin("wet", USUAL_START + [WET_THURSDAY], WET_FRIDAY)
    tab.press(SEAL)
    yield "her Saturday letter"
    for scene in ["the meeting", "the dig", "the homecoming"]:
        tab.press(SEAL)
        yield scene
    tab.press(SEAL)
    yield "the question before burning"
    tab.press("dialog button:not(.danger)", ".saturday .actions .quiet", *TAKE_BACK)
    yield "a full desk"
    tab.press("header .lamp")
    yield "a full desk under the lamp"
    tab.press("header .lamp", *TAKE_BACK, ".offers summary")
    tab.write(BORROWED_FROM_THURSDAY)
    yield "a desk that warns of a later letter"
    tab.press(SEAL)
    yield "her letter about the flood"
    tab.press(SEAL)
    yield "a letter that has come back short"

    tab.begin("worst", USUAL_START[:2])
    tab.write(LONG_WEDNESDAY)
    yield "a very long message"
    tab.ask("localStorage.setItem", "letters-under-the-lamp", "[1]")
    tab.call("Page.navigate", url=tab.address)
    tab.press("#week-first")
    yield "the notice of a damaged save"
