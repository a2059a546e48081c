#!/usr/bin/env python3
"""Fills the built server with a large board and a long history, and checks that it still answers."""
import datetime, tempfile, time
from built_server import call, serving, warn

CHAINS, CHAIN_LENGTH, WARNINGS = 60, 5, 300
DRAWS = ["daily", {"rolling": 7}, "monthly", "daily"]


def add_chain(number):
    ids = []
    for step in range(CHAIN_LENGTH):
        inputs = [{"row": 0, "source_id": ids[-1], "draw": DRAWS[step - 1]}] if ids else []
        ids.append(call("tables/add", table={"name": f"t{number}.{step}", "inputs": inputs}))
    return ids


def check_large_board():
    chains = [add_chain(number) for number in range(CHAINS)]
    for count in range(WARNINGS):
        chain = chains[count % CHAINS]
        day = str(datetime.date(2020, 1, 1) + datetime.timedelta(count))
        seen = [warn(chain[0], day, day)]
        for table_id in chain:
            call("rebuilds/record", table_id=table_id, seen=seen, first="2020-01-01", last="9999-12-31")

    warn(chains[0][0], "2000-01-01", "2024-12-31")
    started = time.monotonic()
    tables = call("board/current")["tables"]
    print(f"the board took {time.monotonic() - started:.3f} s")
    bad = [span["last"] - span["first"] + 1 for table in tables for span in table["bad"]]
    assert bad == [9132, 9132, 9132 + 6, 9132 + 31, 9132 + 31], bad

    # Every table keeps its days when the chain is cut off from its source, and that's removed.
    source, copy = chains[0][:2]
    saved = call("tables/details", id=copy)
    call("tables/update", id=copy, change={"was": saved, "now": saved | {"inputs": []}})
    call("following/set_followed", table_id=source, is_followed=True)
    call("tables/remove", id=source, seen=call("tables/details", id=source))
    board = call("board/current")
    spans = [span for table in board["removed"] + board["tables"] for span in table["bad"]]
    assert [span["last"] - span["first"] + 1 for span in spans] == bad, spans


def check_large_backfill():
    """Clears a source and six layers of 50 tables, on top of that history."""
    source = call("tables/add", table={"name": "source"})
    layer = [source] * 50
    for depth in range(6):
        inputs = [[{"row": 0, "source_id": source_id, "draw": "daily"}] for source_id in layer]
        layer = [call("tables/add", table={"name": f"l{depth}.{i}", "inputs": it}) for i, it in enumerate(inputs)]

    warning = warn(source, "2026-02-10", "2026-02-10")
    started = time.monotonic()
    number = call("backfills/record", choices=bad_days_of(warning))
    assert len(call("activity/backfill", number=number)) == 301
    seconds = time.monotonic() - started
    print(f"the backfill took {seconds:.3f} s")
    assert seconds < 3 and not bad_days_of(warning)
    newest = call("activity/page", table_id=None, cursor="")["happenings"]
    assert [it["number"] for it in newest[:2]] == [number, warning], newest
    return number


def check_large_take_back(backfill):
    """Takes back every part of that backfill, with its source last."""
    warning = backfill - 1
    started = time.monotonic()
    for count, part in enumerate(reversed(call("activity/backfill", number=backfill))):
        if count in (0, 50, 300):
            assert len(bad_days_of(warning)) == count
        call("take_backs/record", number=part["number"], reason="Job failed")
    print(f"each take-back took {(time.monotonic() - started) / 301:.3f} s")
    assert len(bad_days_of(warning)) == 301
    parts = call("activity/backfill", number=backfill)
    assert all(part["taken_back_by"] and part["backfill"]["taken_back_count"] == 301 for part in parts)


def bad_days_of(warning):
    return {
        table["id"]: {"days": cause["days"], "seen": [warning]}
        for table in call("board/current")["tables"]
        for cause in table["causes"]
        if cause["warning"] == warning
    }


def all_that_is_shown(backfill):
    return call("board/current"), call("activity/backfill", number=backfill), call("activity/page", table_id=None, cursor="")


with tempfile.TemporaryDirectory() as folder:
    with serving(folder):
        check_large_board()
        backfill = check_large_backfill()
        check_large_take_back(backfill)
        shown = all_that_is_shown(backfill)
    with serving(folder):
        assert all_that_is_shown(backfill) == shown
