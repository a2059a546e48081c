#!/usr/bin/env python3
"""Reopens a long history with one new link, and times the board and the backfill that clears it.

Its arguments are the number of tables that are built from Daily, and the number of warnings.
"""
import datetime, sys, tempfile
from built_server import add_copy, call, daily_from, serving, timed_call, warn

TABLES, WARNINGS = map(int, sys.argv[1:] or [100, 400])
EPOCH, LAST_DAY = datetime.date(1970, 1, 1), datetime.date(2026, 12, 29)
DATES = [LAST_DAY - datetime.timedelta(2 * count) for count in reversed(range(WARNINGS))]
SPANS = [{"first": (date - EPOCH).days, "last": (date - EPOCH).days} for date in DATES]


def within(limit, name, **arguments):
    reply, seconds = timed_call(name, **arguments)
    print(f"{name} took {seconds:.2f} s", flush=True)
    assert seconds < limit
    return reply


def bad_tables(limit):
    return [table for table in within(limit, "board/current")["tables"] if table["bad"]]


def move(table_id, source_id, is_correction=False):
    saved = call("tables/details", id=table_id)
    change = {"was": saved, "now": saved | {"inputs": daily_from(source_id)}}
    within(5, "tables/update", id=table_id, change=change, is_correction=is_correction)


def reopen_history():
    """Returns Staging's id, and the numbers of the warnings."""
    raw = add_copy("Raw")
    daily = add_copy("Daily", raw)
    ids = [raw, daily] + [add_copy(f"T{number}", daily) for number in range(TABLES)]
    warnings = []
    for date, span in zip(DATES, SPANS):
        warnings.append(warn(raw, str(date), str(date)))
        call("backfills/record", choices={id: {"days": [span], "seen": warnings[-1:]} for id in ids})

    assert not bad_tables(1)
    staging = add_copy("Staging", raw)
    move(daily, staging)
    assert [table["bad"] for table in bad_tables(2)] == [SPANS] * (TABLES + 2)
    return staging, warnings


def backfill_all(warnings):
    choices = {table["id"]: {"days": table["bad"], "seen": warnings} for table in bad_tables(2)}
    within(5, "backfills/record", choices=choices)
    assert not bad_tables(1)


def rebuild_alone(staging, warnings):
    days = {"first": str(DATES[0]), "last": str(DATES[-1])}
    assert within(5, "rebuilds/record", table_id=staging, seen=warnings, **days)["cleared"] == SPANS
    assert len(bad_tables(2)) == TABLES + 1


with tempfile.TemporaryDirectory() as folder:
    with serving(folder):
        staging, warnings = reopen_history()
        rebuild_alone(staging, warnings)
        rebuild = call("activity/page", table_id=staging, cursor="")["happenings"][0]["number"]
        within(5, "take_backs/record", number=rebuild, reason="Job failed")
        backfill_all(warnings)
    with serving(folder):
        assert not bad_tables(1)
