#!/usr/bin/env python3
"""Runs the built server on real sockets and files, with the largest input that each route allows.

It starts in an empty folder, with the program's path in PROGRAM and a free port in PORT.
"""
import json
from collections import Counter
from concurrent.futures import ThreadPoolExecutor
from datetime import date, datetime, timedelta, timezone

from client import add_logger, add_station, call, export, log_in, pair, post, start, upload

MAX_TIPS = 20_000
MAX_STATIONS = 2_000
MAX_STRETCHES = 20_000
MAX_OUTAGES = 1_000


def fullest_day():
    """Every 4.5 seconds of the 25 hours in which London's clocks went back."""
    nine_am = datetime(2025, 10, 25, 8, tzinfo=timezone.utc)
    return [nine_am + timedelta(seconds=4.5 * i) for i in range(MAX_TIPS)]


def as_in_london(tip):
    """That day's local time, with an offset only in the two hours that look alike."""
    change, hour = datetime(2025, 10, 26, 1, tzinfo=timezone.utc), timedelta(hours=1)
    if change - hour <= tip < change + hour:
        return tip
    return (tip + hour if tip < change else tip).replace(tzinfo=None)


def send_fullest_day(admin):
    logger = add_logger(admin, "kew", "Europe/London")
    tips = fullest_day()
    with ThreadPoolExecutor(3) as pool:
        assert sum(pool.map(lambda _: upload(logger, tips), range(3))) == MAX_TIPS
    assert post(logger, tips)["duplicates"] == MAX_TIPS

    # These notes bring the file close to its 2 MB.
    assert upload(logger, map(as_in_london, tips), clock="local", note="n" * 72) == 0

    # So do these counts, each of which is checked.
    for rows, columns in [(MAX_TIPS, 34), (1, 285_000)]:
        ones, headings = ",".join(["1"] * columns), ",".join(["tips"] * columns)
        assert upload(logger, tips[:rows], note=ones, headings=headings) == 0

    assert post(logger, [tips[0] + timedelta(seconds=1)], 409)["error"] == "too_many_tips"


def check_fullest_day(admin):
    hours = export(admin, "hourly", "kew", "2025-10-26", "2025-10-26")
    assert [int(hour["tenths_mm"]) for hour in hours] == [800 * 1_000] * 25


def check_longest_sheets(admin):
    logger = add_logger(admin, "boston", "America/New_York", "1970-01-02")
    first_tip = datetime(1970, 1, 1, 20, tzinfo=timezone.utc)
    assert upload(logger, [first_tip + timedelta(days=i) for i in range(MAX_TIPS)]) == MAX_TIPS

    first = date(1990, 1, 1)
    last = first + timedelta(days=9_999)
    by_date = Counter()
    for hour in export(admin, "hourly", "boston", first, last):
        by_date[hour["date"]] += int(hour["tenths_mm"])
    days = export(admin, "daily", "boston", first, last)
    assert by_date == {day["date"]: int(day["tenths_mm"]) for day in days}
    assert len(days) == 10_000 and set(by_date.values()) == {1_000}
    assert Counter(day["hours"] for day in days) == {"23": 28, "24": 9_945, "25": 27}

    # No one record is long enough for this. It ends before the other stations' begin.
    for digit in "0123456789":
        add_station(admin, digit * 40, first_date="1900-01-01")
    last = date(1900, 1, 1) + timedelta(days=24_999)
    assert len(export(admin, "daily", "", "1900-01-01", last)) == 250_000


def fill_with_gaps(admin, code, first):
    """Reports every other hour, and marks a faulty minute in the first 1,000 of those."""
    logger = add_logger(admin, code, "UTC")

    def report(i, status=200):
        begins = first + timedelta(hours=2 * i)
        return post(logger, [], status, pair(begins, begins + timedelta(hours=1)))

    def mark(i, status=201):
        begins = first + timedelta(hours=2 * i)
        outage = {**pair(begins, begins + timedelta(minutes=1)), "reason": "r" * 200}
        return json.loads(call("POST", f"/stations/{code}/outages", admin, outage, status).text)

    with ThreadPoolExecutor(16) as pool:
        list(pool.map(report, range(MAX_STRETCHES)))
        list(pool.map(mark, range(MAX_OUTAGES)))
    assert report(MAX_STRETCHES, 409)["error"] == "too_many_stretches"
    assert mark(MAX_OUTAGES, 409)["error"] == "too_many_outages"
    return logger


def check_most_gaps(admin):
    first = datetime(2020, 1, 1, 9, tzinfo=timezone.utc)
    logger = fill_with_gaps(admin, "gappy", first)
    assert len(json.loads(call("GET", "/stations/gappy/outages", admin).text)["outages"]) == MAX_OUTAGES

    def complete_hours(kind, code="gappy"):
        rows = export(admin, kind, code, "2020-01-01", "2025-12-31")
        return sum(int(row["complete_hours"]) for row in rows)

    assert complete_hours("daily") == complete_hours("hourly") == MAX_STRETCHES - MAX_OUTAGES

    # The largest change: one period joins them all, and brings a tip for each gap.
    tips = [first + timedelta(hours=2 * i + 1) for i in range(MAX_TIPS)]
    whole = pair(first, first + timedelta(hours=2 * MAX_STRETCHES))
    assert post(logger, tips, period=whole)["added"] == MAX_TIPS
    assert complete_hours("daily") == 2 * MAX_STRETCHES - MAX_OUTAGES

    fill_with_gaps(admin, "spare", first)
    call("DELETE", "/stations/spare", admin, status=204)
    add_station(admin, "spare")
    assert complete_hours("daily", "spare") == 0


def check_largest_network(admin):
    existing = len(json.loads(call("GET", "/stations", admin).text)["stations"])
    with ThreadPoolExecutor(16) as pool:
        list(pool.map(lambda i: add_station(admin, f"s{i}"), range(existing, MAX_STATIONS)))
    add_station(admin, "one-too-many", status=409)
    assert call("GET", "/", admin).text.count('<th scope="row">') == MAX_STATIONS
    assert "EventSource" in call("GET", "/live.js", {}).text


server = start()
try:
    admin = log_in()
    send_fullest_day(admin)

    # The tips are really on the disk.
    server.kill()
    server.wait()
    server = start()
    check_fullest_day(admin)

    check_longest_sheets(admin)
    check_most_gaps(admin)
    check_largest_network(admin)
    server.terminate()
    assert server.wait(15) == 0, "the server didn't stop cleanly"
finally:
    server.kill()
