"""Starts the built server and calls it, for the scripts here and in slow/.

The program's path is in PROGRAM, and a free port in PORT.
"""
import csv
import http.client
import io
import json
import os
import subprocess
import time


def start():
    settings = {**os.environ, "ADMIN_NAME": "admin", "ADMIN_PASSWORD": "admin password"}
    with open("server.log", "ab") as log:
        server = subprocess.Popen(
            [os.environ["PROGRAM"]], env=settings, stdout=subprocess.PIPE, stderr=log
        )
    assert server.stdout.readline().startswith(b"ready"), "the server didn't start"
    return server


def call(method, path, headers, body=None, status=200):
    if isinstance(body, dict):
        body, headers = json.dumps(body), {**headers, "content-type": "application/json"}
    connection = http.client.HTTPConnection("127.0.0.1", int(os.environ["PORT"]), timeout=130)
    began = time.monotonic()
    connection.request(method, path, body, headers)
    response = connection.getresponse()
    response.text = response.read().decode()
    connection.close()
    if (seconds := time.monotonic() - began) > 0.1:
        print(f"{seconds:.2f} s: {method} {path}")
    assert response.status == status, (method, path, response.status, response.text[:300])
    return response


def log_in():
    response = call("POST", "/login", {}, {"name": "admin", "password": "admin password"})
    return {"cookie": response.getheader("set-cookie").split(";")[0]}


def add_station(admin, code, zone="UTC", first_date="2020-01-01", status=201):
    station = {"code": code, "name": "n" * 200, "time_zone": zone, "bucket_tenths_mm": 1_000}
    call("POST", "/stations", admin, {**station, "first_date": first_date}, status)


def add_logger(admin, code, zone, first_date="2020-01-01"):
    add_station(admin, code, zone, first_date)
    made = call("POST", f"/stations/{code}/keys", admin, {"label": "logger"}, 201)
    return {"authorization": "Bearer " + json.loads(made.text)["key"]}


def upload(logger, moments, clock=None, note="3.1", headings="volts"):
    rows = "".join(f"{moment.isoformat()},{note}\r\n" for moment in moments)
    body = (
        '--edge\r\nContent-Disposition: form-data; name="file"; filename="tips.csv"\r\n\r\n'
        f"timestamp,{headings}\r\n{rows}\r\n--edge--\r\n"
    )
    if clock:
        body = f'--edge\r\nContent-Disposition: form-data; name="clock"\r\n\r\n{clock}\r\n{body}'
    headers = {**logger, "content-type": "multipart/form-data; boundary=edge"}
    return json.loads(call("POST", "/uploads", headers, body).text)["added"]


def pair(begins, ends):
    return {"from": begins.isoformat(), "to": ends.isoformat()}


def post(logger, moments, status=200, period=None):
    body = {"tips": [moment.isoformat() for moment in moments], **(period or {})}
    return json.loads(call("POST", "/tips", logger, body, status).text)


def export(admin, kind, station, first, last):
    path = f"/exports/{kind}.csv?station={station}&from={first}&to={last}"
    return list(csv.DictReader(io.StringIO(call("GET", path, admin).text)))
