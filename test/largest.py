#!/usr/bin/env python3
"""Runs the built server on real sockets and files, with the largest input that each route allows.

It starts in an empty folder, with the program's path in PROGRAM and a free port in PORT.
"""
import csv
import http.client
import io
import json
import os
import subprocess
import time
from collections import Counter
from concurrent.futures import ThreadPoolExecutor
from datetime import date, datetime, timedelta, timezone

MAX_TIPS = 20_000
MAX_STATIONS = 2_000


def start():
    settings = {**os.environ, "ADMIN_NAME": "admin", "ADMIN_PASSWORD": "admin password"}
    with open("server.log", "ab") as log:
        server = subprocess.Popen(
            [os.environ["PROGRAM"]], env=settings, stdout=subprocess.PIPE, stderr=log
        )
    assert server.stdout.readline().startswith(b"ready"), "the server didn't start"
    return server


def call(method, path, headers, body=None, status=200):
    if isinstance(body, dict):
        body, headers = json.dumps(body), {**headers, "content-type": "application/json"}
    connection = http.client.HTTPConnection("127.0.0.1", int(os.environ["PORT"]), timeout=130)
    began = time.monotonic()
    connection.request(method, path, body, headers)
    response = connection.getresponse()
    response.text = response.read().decode()
    connection.close()
    if (seconds := time.monotonic() - began) > 0.1:
        print(f"{seconds:.2f} s: {method} {path}")
    assert response.status == status, (method, path, response.status, response.text[:300])
    return response


def log_in():
    response = call("POST", "/login", {}, {"name": "admin", "password": "admin password"})
    return {"cookie": response.getheader("set-cookie").split(";")[0]}


def add_station(admin, code, zone="UTC", status=201):
    station = {"code": code, "name": "n" * 200, "time_zone": zone, "bucket_tenths_mm": 1_000}
    call("POST", "/stations", admin, station, status)


def add_logger(admin, code, zone):
    add_station(admin, code, zone)
    made = call("POST", f"/stations/{code}/keys", admin, {"label": "logger"}, 201)
    return {"authorization": "Bearer " + json.loads(made.text)["key"]}


def upload(logger, moments):
    rows = "".join(f"{moment.isoformat()},3.1\r\n" for moment in moments)
    body = (
        '--edge\r\nContent-Disposition: form-data; name="file"; filename="tips.csv"\r\n\r\n'
        f"timestamp,volts\r\n{rows}\r\n--edge--\r\n"
    )
    headers = {**logger, "content-type": "multipart/form-data; boundary=edge"}
    return json.loads(call("POST", "/uploads", headers, body).text)["added"]


def post(logger, moments, status=200):
    body = {"tips": [moment.isoformat() for moment in moments]}
    return json.loads(call("POST", "/tips", logger, body, status).text)


def export(admin, kind, station, first, last):
    path = f"/exports/{kind}.csv?station={station}&from={first}&to={last}"
    return list(csv.DictReader(io.StringIO(call("GET", path, admin).text)))


def fullest_day():
    """Every 4.5 seconds of the 25 hours in which London's clocks went back."""
    nine_am = datetime(2025, 10, 25, 8, tzinfo=timezone.utc)
    return [nine_am + timedelta(seconds=4.5 * i) for i in range(MAX_TIPS)]


def send_fullest_day(admin):
    logger = add_logger(admin, "kew", "Europe/London")
    tips = fullest_day()
    with ThreadPoolExecutor(3) as pool:
        assert sum(pool.map(lambda _: upload(logger, tips), range(3))) == MAX_TIPS
    assert post(logger, tips)["duplicates"] == MAX_TIPS
    assert post(logger, [tips[0] + timedelta(seconds=1)], 409)["error"] == "too_many_tips"


def check_fullest_day(admin):
    hours = export(admin, "hourly", "kew", "2025-10-26", "2025-10-26")
    assert [int(hour["tenths_mm"]) for hour in hours] == [800 * 1_000] * 25


def check_longest_sheets(admin):
    logger = add_logger(admin, "boston", "America/New_York")
    first_tip = datetime(1970, 1, 1, 20, tzinfo=timezone.utc)
    assert upload(logger, [first_tip + timedelta(days=i) for i in range(MAX_TIPS)]) == MAX_TIPS

    first = date(1990, 1, 1)
    last = first + timedelta(days=9_999)
    by_date = Counter()
    for hour in export(admin, "hourly", "boston", first, last):
        by_date[hour["date"]] += int(hour["tenths_mm"])
    days = export(admin, "daily", "boston", first, last)
    assert by_date == {day["date"]: int(day["tenths_mm"]) for day in days}
    assert len(days) == 10_000 and set(by_date.values()) == {1_000}
    assert Counter(day["hours"] for day in days) == {"23": 28, "24": 9_945, "25": 27}

    assert upload(add_logger(admin, "x" * 40, "UTC"), [first_tip.replace(year=1000)]) == 1
    last = date(1100, 1, 1) + timedelta(days=249_999)
    assert len(export(admin, "daily", "x" * 40, "1100-01-01", last)) == 250_000


def check_largest_network(admin):
    existing = len(json.loads(call("GET", "/stations", admin).text)["stations"])
    with ThreadPoolExecutor(16) as pool:
        list(pool.map(lambda i: add_station(admin, f"s{i}"), range(existing, MAX_STATIONS)))
    add_station(admin, "one-too-many", status=409)
    assert call("GET", "/", admin).text.count('<th scope="row">') == MAX_STATIONS
    assert "EventSource" in call("GET", "/live.js", {}).text


server = start()
try:
    admin = log_in()
    send_fullest_day(admin)

    # The tips are really on the disk.
    server.kill()
    server.wait()
    server = start()
    check_fullest_day(admin)

    check_longest_sheets(admin)
    check_largest_network(admin)
    server.terminate()
    assert server.wait(15) == 0, "the server didn't stop cleanly"
finally:
    server.kill()
