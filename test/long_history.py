#!/usr/bin/env python3
"""Reopens a long history with one new link, and times the board and the backfill that clears it.

Its arguments are the number of tables that are built from Daily, and the number of warnings.
"""
import datetime, sys, tempfile, time
from built_server import add_copy, call, serving, timed_call, warn
from chromium import signed_in_tab

TABLES, WARNINGS = map(int, sys.argv[1:] or [100, 400])
EPOCH, LAST_DAY = datetime.date(1970, 1, 1), datetime.date(2026, 12, 29)
DATES = [LAST_DAY - datetime.timedelta(2 * count) for count in reversed(range(WARNINGS))]
SPANS = [{"first": (date - EPOCH).days, "last": (date - EPOCH).days} for date in DATES]


def within(limit, name, **arguments):
    reply, seconds = timed_call(name, **arguments)
    print(f"{name} took {seconds:.2f} s", flush=True)
    assert seconds < limit
    return reply


def bad_tables(limit):
    return [table for table in within(limit, "board/current")["tables"] if table["bad"]]


def replay_seconds():
    """The list of warnings replays the whole history, and its reply is small."""
    return min(timed_call("impact/list")[1] for _ in range(5))


def check_replay(when, at_first):
    """However many days are bad, a replay costs about what it did when they were all cleared in turn."""
    seconds = replay_seconds()
    print(f"{when}, a replay took {seconds / at_first:.1f} times as long", flush=True)
    assert seconds < 8 * at_first


def move(table_id, source_id, draw="daily", is_correction=False):
    saved = call("tables/details", id=table_id)
    change = {"was": saved, "now": saved | {"inputs": [{"row": 0, "source_id": source_id, "draw": draw}]}}
    within(5, "tables/update", id=table_id, change=change, is_correction=is_correction)


def make_history():
    """Returns the ids of Raw and Daily, and the numbers of the warnings."""
    raw = add_copy("Raw")
    daily = add_copy("Daily", raw)
    ids = [raw, daily] + [add_copy(f"T{number}", daily) for number in range(TABLES)]
    warnings = []
    for date, span in zip(DATES, SPANS):
        warnings.append(warn(raw, str(date), str(date)))
        call("backfills/record", choices={id: {"days": [span], "seen": warnings[-1:]} for id in ids})

    assert not bad_tables(1)
    return raw, daily, warnings


def backfill_all_but(staging, warnings):
    tables = [table for table in bad_tables(2) if table["id"] != staging]
    within(5, "backfills/record", choices={it["id"]: {"days": it["bad"], "seen": warnings} for it in tables})


def backfill_by_the_form():
    with signed_in_tab() as tab:
        started = time.monotonic()
        tab.visit("/rebuilds/backfill", ".rows")
        tab.click("Tick all")
        tab.wait_for(".forecast")
        tab.click("Record backfill")
        tab.wait_for(".parts")
        in_all = time.monotonic() - started
        calls = tab.evaluate("performance.getEntriesByType('resource').map(it => [it.name, it.duration])")
        [seconds] = [ms / 1000 for address, ms in calls if "backfills/record" in address]

    print(f"the form took {in_all:.2f} s in all, and its call {seconds:.2f} s", flush=True)
    assert seconds < 5 and in_all < 30


def rebuild_and_take_back(staging, warnings):
    days = {"first": str(DATES[0]), "last": str(DATES[-1])}
    assert within(5, "rebuilds/record", table_id=staging, seen=warnings, **days)["cleared"] == SPANS
    assert len(bad_tables(2)) == TABLES + 1
    take_back_latest(staging)


def take_back_latest(table_id):
    rebuild = call("activity/page", table_id=table_id, cursor="")["happenings"][0]["number"]
    within(5, "take_backs/record", number=rebuild, reason="Job failed")


def move_and_correct(staging, daily):
    """Every bad day of every table has then come by a removed link, and so is kept."""
    take_back_latest(staging)
    move(daily, add_copy("Copy", staging))
    move(daily, add_copy("Other"), is_correction=True)
    assert [table["bad"] for table in bad_tables(2)] == [SPANS] * (TABLES + 3)


with tempfile.TemporaryDirectory() as folder:
    with serving(folder):
        raw, daily, warnings = make_history()
        at_first = replay_seconds()
        staging = add_copy("Staging", raw)
        move(daily, staging)
        assert [table["bad"] for table in bad_tables(2)] == [SPANS] * (TABLES + 2)
        check_replay("with every warning reopened", at_first)

        for draw in [{"rolling": 7}, "monthly", "daily"]:
            move(daily, staging, draw, is_correction=True)
            check_replay(f"with a link that's {draw}", at_first)

        backfill_all_but(staging, warnings)
        check_replay("after a backfill that was all held back", at_first)
        rebuild_and_take_back(staging, warnings)
        check_replay("after a take-back", at_first)
        backfill_by_the_form()
        assert not bad_tables(1)
        check_replay("after the last backfill", at_first)
    with serving(folder):
        assert not bad_tables(1)
        move_and_correct(staging, daily)
