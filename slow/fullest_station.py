#!/usr/bin/env python3
"""Fills a station with its 10 million tips, which takes too long for the gate.

Run `stet build` first, and then this from the project's top.
"""
import os
import socket
import sys
import tempfile
from datetime import datetime, timedelta, timezone
from pathlib import Path

sys.path.insert(0, str(Path(__file__).resolve().parent.parent / "test"))
from client import add_logger, export, log_in, post, start, upload

DAYS = 500
TIPS_A_DAY = 20_000
FIRST_START = datetime(2020, 1, 1, 9, tzinfo=timezone.utc)


def tips_on(day, count=TIPS_A_DAY):
    return [FIRST_START + timedelta(days=day, seconds=4 * i) for i in range(count)]


def fill(logger):
    for day in range(DAYS - 1):
        assert upload(logger, tips_on(day)) == TIPS_A_DAY
    assert upload(logger, tips_on(DAYS - 1, TIPS_A_DAY - 1)) == TIPS_A_DAY - 1


def check_limit(admin, logger):
    # There's room for one more, and these are on a day that has none, so only the station is full.
    [one, another] = tips_on(DAYS, 2)
    assert post(logger, [one, another], 409)["error"] == "too_many_tips"
    assert post(logger, [another])["added"] == 1
    assert post(logger, [one], 409)["error"] == "too_many_tips"
    assert post(logger, [another])["duplicates"] == 1
    assert post(add_logger(admin, "wick", "UTC"), [one])["added"] == 1


def check_totals(admin):
    days = export(admin, "daily", "kew", "2020-01-02", (FIRST_START + timedelta(DAYS + 1)).date())
    assert [int(day["tips"]) for day in days] == [TIPS_A_DAY] * (DAYS - 1) + [TIPS_A_DAY - 1, 1]


def free_port():
    with socket.create_server(("127.0.0.1", 0)) as listener:
        return listener.getsockname()[1]


os.environ["PROGRAM"] = str(Path("tmp/main").resolve())
os.environ["PORT"] = str(free_port())
with tempfile.TemporaryDirectory() as folder:
    os.chdir(folder)
    os.environ["DATA"] = "data"
    server = start()
    try:
        admin = log_in()
        logger = add_logger(admin, "kew", "UTC")
        fill(logger)

        # The count has to come from the disk.
        server.kill()
        server.wait()
        server = start()
        admin = log_in()
        check_limit(admin, logger)
        check_totals(admin)
        print("passed")
    finally:
        server.kill()
        server.wait()
