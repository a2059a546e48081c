#!/usr/bin/env python3
"""Prints diagrams to PDF in Chromium, since a scene isn't split into sheets of paper."""
import base64, re, tempfile
from built_server import add_copy, call, serving, warn
from chromium import signed_in_tab

PAPERS = {"A4": (8.27, 11.69), "Letter": (8.5, 11)}
DIAGRAM = ".diagram:not(.measuring)"

# Gives all that's drawn over a box, apart from the diagram itself and what it's in.
COVERING = """
  const boxes = [...document.querySelectorAll('.box')].map(box => box.getBoundingClientRect())
  const svg = document.querySelector('.zoomable-picture > svg')
  const meet = (a, b) => a.left < b.right && b.left < a.right && a.top < b.bottom && b.top < a.bottom
  return [...document.querySelectorAll('body *')]
    .filter(it => !it.contains(svg) && !svg.contains(it) && it.checkVisibility({visibilityProperty: true}))
    .filter(it => boxes.some(box => meet(box, it.getBoundingClientRect())))
    .map(it => it.outerHTML.slice(0, 80))
"""


def check_nothing_is_covered(tab):
    tab.send("Emulation.setEmulatedMedia", media="print")
    covering = tab.evaluate(f"(() => {{{COVERING}}})()")
    assert covering == [], covering
    assert tab.evaluate("[...document.querySelectorAll('.diagram button')].some(it => it.checkVisibility())") is False
    tab.send("Emulation.setEmulatedMedia", media="")


def sheets(tab, width, height):
    """Each box is a link, so this gives the ids of the tables that each sheet links to."""
    pdf = base64.b64decode(tab.send("Page.printToPDF", paperWidth=width, paperHeight=height)["data"]).decode("latin-1")
    objects = dict(re.findall(r"(\d+) 0 obj\n(.*?)endobj", pdf, re.S))
    pages = [body for body in objects.values() if body.startswith("<</Type /Page\n")]
    links = [re.findall(r"\d+(?= 0 R)", "".join(re.findall(r"/Annots \[.*?\]", page, re.S))) for page in pages]
    return [{id for link in sheet for id in re.findall(r"/tables/(\w+)\)", objects[link])} for sheet in links]


def all_ids():
    return {table["id"] for table in call("board/current")["tables"]}


with tempfile.TemporaryDirectory() as folder, serving(folder), signed_in_tab() as tab:
    raw, _ = add_copy("Raw"), add_copy("Other")
    _, daily = add_copy("Staging", raw), add_copy("Daily", raw)
    window = {"row": 0, "source_id": daily, "draw": {"rolling": 7}}
    weekly = call("tables/add", table={"name": "Weekly", "inputs": [window]})
    warning = warn(raw, "2026-02-10", "2026-02-12")
    tab.visit(f"/tables/{weekly}", DIAGRAM)
    check_nothing_is_covered(tab)

    for number in range(20):
        add_copy(f"Copy {number}", daily)
    tab.visit("/diagram", DIAGRAM)
    for size in PAPERS.values():
        assert sheets(tab, *size) == [all_ids()]
