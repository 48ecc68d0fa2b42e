#!/usr/bin/env python3
"""Runs the built server on real sockets and files, with the largest input that each route allows.

It starts in an empty folder, with the program's path in PROGRAM and a free port in PORT.
"""
import json
from collections import Counter
from concurrent.futures import ThreadPoolExecutor
from datetime import date, datetime, timedelta, timezone

from client import add_logger, add_station, call, export, log_in, post, start, upload

MAX_TIPS = 20_000
MAX_STATIONS = 2_000


def fullest_day():
    """Every 4.5 seconds of the 25 hours in which London's clocks went back."""
    nine_am = datetime(2025, 10, 25, 8, tzinfo=timezone.utc)
    return [nine_am + timedelta(seconds=4.5 * i) for i in range(MAX_TIPS)]


def send_fullest_day(admin):
    logger = add_logger(admin, "kew", "Europe/London")
    tips = fullest_day()
    with ThreadPoolExecutor(3) as pool:
        assert sum(pool.map(lambda _: upload(logger, tips), range(3))) == MAX_TIPS
    assert post(logger, tips)["duplicates"] == MAX_TIPS
    assert post(logger, [tips[0] + timedelta(seconds=1)], 409)["error"] == "too_many_tips"


def check_fullest_day(admin):
    hours = export(admin, "hourly", "kew", "2025-10-26", "2025-10-26")
    assert [int(hour["tenths_mm"]) for hour in hours] == [800 * 1_000] * 25


def check_longest_sheets(admin):
    logger = add_logger(admin, "boston", "America/New_York", "1970-01-02")
    first_tip = datetime(1970, 1, 1, 20, tzinfo=timezone.utc)
    assert upload(logger, [first_tip + timedelta(days=i) for i in range(MAX_TIPS)]) == MAX_TIPS

    first = date(1990, 1, 1)
    last = first + timedelta(days=9_999)
    by_date = Counter()
    for hour in export(admin, "hourly", "boston", first, last):
        by_date[hour["date"]] += int(hour["tenths_mm"])
    days = export(admin, "daily", "boston", first, last)
    assert by_date == {day["date"]: int(day["tenths_mm"]) for day in days}
    assert len(days) == 10_000 and set(by_date.values()) == {1_000}
    assert Counter(day["hours"] for day in days) == {"23": 28, "24": 9_945, "25": 27}

    # No one record is long enough for this. It ends before the other stations' begin.
    for digit in "0123456789":
        add_station(admin, digit * 40, first_date="1900-01-01")
    last = date(1900, 1, 1) + timedelta(days=24_999)
    assert len(export(admin, "daily", "", "1900-01-01", last)) == 250_000


def check_largest_network(admin):
    existing = len(json.loads(call("GET", "/stations", admin).text)["stations"])
    with ThreadPoolExecutor(16) as pool:
        list(pool.map(lambda i: add_station(admin, f"s{i}"), range(existing, MAX_STATIONS)))
    add_station(admin, "one-too-many", status=409)
    assert call("GET", "/", admin).text.count('<th scope="row">') == MAX_STATIONS
    assert "EventSource" in call("GET", "/live.js", {}).text


server = start()
try:
    admin = log_in()
    send_fullest_day(admin)

    # The tips are really on the disk.
    server.kill()
    server.wait()
    server = start()
    check_fullest_day(admin)

    check_longest_sheets(admin)
    check_largest_network(admin)
    server.terminate()
    assert server.wait(15) == 0, "the server didn't stop cleanly"
finally:
    server.kill()
