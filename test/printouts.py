#!/usr/bin/env python3
"""Prints diagrams to PDF in Chromium, since a scene isn't split into sheets of paper."""
import base64, re, tempfile, time
from built_server import add_copy, call, serving, warn
from chromium import signed_in_tab

PAPERS = [(8.27, 11.69), (8.5, 11), (11.69, 8.27), (11, 8.5)]  # A4 and Letter, each way up
DIAGRAM = ".diagram:not(.measuring)"

# Gives all that's drawn over a box, apart from the diagram itself and what it's in.
COVERING = """
  const boxes = [...document.querySelectorAll('.box')].map(box => box.getBoundingClientRect())
  const svg = document.querySelector('.zoomable-picture > svg')
  const meet = (a, b) => a.left < b.right && b.left < a.right && a.top < b.bottom && b.top < a.bottom
  return [...document.querySelectorAll('body *')]
    .filter(it => !it.contains(svg) && !svg.contains(it) && it.checkVisibility({visibilityProperty: true}))
    .filter(it => boxes.some(box => meet(box, it.getBoundingClientRect())))
    .map(it => it.outerHTML.slice(0, 80))
"""


def check_nothing_is_covered(tab):
    tab.send("Emulation.setEmulatedMedia", media="print")
    tab.evaluate("document.body.style.width = '7.5in'")
    covering = tab.evaluate(f"(() => {{{COVERING}}})()")
    assert covering == [], covering
    assert tab.evaluate("[...document.querySelectorAll('.diagram button')].some(it => it.checkVisibility())") is False
    tab.evaluate("document.body.style.width = ''")
    tab.send("Emulation.setEmulatedMedia", media="")


def sheets(tab, width, height):
    """Each box is a link, so this gives the ids of the tables that each sheet links to."""
    pdf = base64.b64decode(tab.send("Page.printToPDF", paperWidth=width, paperHeight=height)["data"]).decode("latin-1")
    objects = dict(re.findall(r"(\d+) 0 obj\n(.*?)endobj", pdf, re.S))
    pages = [body for body in objects.values() if body.startswith("<</Type /Page\n")]
    links = [re.findall(r"\d+(?= 0 R)", "".join(re.findall(r"/Annots \[.*?\]", page, re.S))) for page in pages]
    return [{id for link in sheet for id in re.findall(r"/tables/(\w+)\)", objects[link])} for sheet in links]


def check_printout(tab, is_on_first_sheet):
    """No box is covered, and they're all on one sheet, so that none is cut in two."""
    check_nothing_is_covered(tab)
    ids = set(tab.evaluate("[...document.querySelectorAll('.box')].map(box => box.dataset.table)"))

    # The screen's other links would be taken for boxes.
    tab.evaluate("document.querySelectorAll('main a:not(.box)').forEach(it => it.removeAttribute('href'))")
    for paper in PAPERS:
        printed = sheets(tab, *paper)
        assert (printed if is_on_first_sheet else list(filter(None, printed))) == [ids], (paper, list(map(len, printed)))


def check_each_screen(tab, table_id, warning):
    for path in ["/diagram", f"/tables/{table_id}", f"/warnings/{warning}"]:
        tab.visit(path, DIAGRAM)
        check_printout(tab, path == "/diagram")


def check_with_message_and_tip(tab, held_back_id):
    tab.visit(f"/tables/{held_back_id}/rebuild", "input[name=first]")
    for name in ["first", "last"]:
        field = f"document.querySelector('input[name={name}]')"
        tab.evaluate(f"{field}.value = '2026-02-10'; {field}.dispatchEvent(new Event('input', {{bubbles: true}}))")
    tab.click("Record rebuild")
    tab.wait_for(".waiting")
    tab.evaluate("document.querySelector('nav a[href=\"/diagram\"]').click()")
    tab.wait_for(DIAGRAM)
    x, y = tab.evaluate("(it => [it.x + 9, it.y + 9])(document.querySelector('.box').getBoundingClientRect())")
    tab.send("Input.dispatchMouseEvent", type="mouseMoved", x=x, y=y)
    time.sleep(1.5)
    assert "Still bad in" in tab.evaluate("document.body.innerText")
    check_printout(tab, True)


with tempfile.TemporaryDirectory() as folder, serving(folder), signed_in_tab() as tab:
    raw, _ = add_copy("Raw"), add_copy("Other")
    _, daily = add_copy("Staging", raw), add_copy("Daily", raw)
    window = {"row": 0, "source_id": daily, "draw": {"rolling": 7}}
    weekly = call("tables/add", table={"name": "Weekly", "inputs": [window]})
    warning = warn(raw, "2026-02-10", "2026-02-12")
    check_each_screen(tab, weekly, warning)

    for number in range(20):
        add_copy(f"Copy {number}", daily)
    check_each_screen(tab, daily, warning)
    check_with_message_and_tip(tab, daily)

    # It's now wide too, and opens zoomed in on a phone.
    chain = [weekly]
    for number in range(12):
        chain.append(add_copy(f"Link {number}", chain[-1]))
    tab.send("Emulation.setDeviceMetricsOverride", width=390, height=800, deviceScaleFactor=1, mobile=True)
    check_each_screen(tab, daily, warning)

    # One that's too tall for a sheet begins on the first, and runs on.
    for id in reversed(chain[1:]):
        call("tables/remove", id=id, seen=call("tables/details", id=id))
    for number in range(20, 50):
        add_copy(f"Copy {number}", daily)
    tab.visit("/diagram", DIAGRAM)
    check_nothing_is_covered(tab)
    for paper in PAPERS:
        printed = sheets(tab, *paper)
        assert len(printed) > 1 and printed[0] and len(set().union(*printed)) == 55, (paper, list(map(len, printed)))
