#!/usr/bin/env python3
"""Runs the built server at its limits: the largest file, outlooks from 100,000 runs, overload, and
the most and the largest issued outlooks.

Usage: slow/limits.py PROGRAM. It takes a few minutes, and needs 17 GiB of temporary disk space.
"""
import contextlib
import datetime
import hashlib
import http.client
import json
import math
import os
import socket
import subprocess
import sys
import tempfile
import threading
import time
from concurrent.futures import ThreadPoolExecutor

MAX_FILE_BYTES = 16 << 30
MODELS = [f"m{number}" for number in range(100)]
OUTLOOK = "/outlook?first_month=2027-02&last_month=2027-04"
ISSUE = "/issued?first_month=2027-02&last_month=2027-04&name="
UPLOAD = "/runs?model={}&version={}&start={}&first_month={}&last_month={}"


class Client:
    def __init__(self, port):
        self.port, self.headers = port, {"content-type": "application/json"}
        session = self.call("POST", "/login", '{"name":"boss","password":"a long password"}')
        self.headers["authorization"] = "Bearer " + session["token"]

    def connect(self):
        return http.client.HTTPConnection("127.0.0.1", self.port, timeout=300)

    def open(self, method, path, body=None, status=200, size=None, connection=None):
        connection = connection or self.connect()
        length = {"content-length": str(size)} if size else {}
        connection.request(method, path, body, self.headers | length)
        response = connection.getresponse()
        assert response.status == status, (path, response.status, response.read())
        return response

    def call(self, *args, **options):
        return json.load(self.open(*args, **options))


def in_parallel(work, items):
    with ThreadPoolExecutor(16) as pool:
        return list(pool.map(work, items))


def check_largest_file(client):
    path = UPLOAD.format("m0", "v1", "2020-01-01", "2020-01", "2020-06")
    client.open("POST", path, status=413, size=MAX_FILE_BYTES + 1)

    chunk = os.urandom(1 << 20)
    chunks = (chunk for _ in range(MAX_FILE_BYTES // len(chunk)))
    run = client.call("POST", path, chunks, status=201, size=MAX_FILE_BYTES)
    assert run["size"] == MAX_FILE_BYTES

    response, digest = client.open("GET", run["download"]), hashlib.sha256()
    while received := response.read(len(chunk)):
        assert received == chunk
        digest.update(received)
    assert digest.hexdigest() == run["sha256"]

    etag = response.getheader("etag")
    for start in [(4 << 30) + 1, MAX_FILE_BYTES - 1]:
        connection, resume = client.connect(), {"range": f"bytes={start}-", "if-range": etag}
        connection.request("GET", run["download"], headers=client.headers | resume)
        response, offset = connection.getresponse(), start % len(chunk)
        assert (response.status, response.length) == (206, MAX_FILE_BYTES - start)
        assert response.read(len(chunk) - offset) == chunk[offset:]
        while received := response.read(len(chunk)):
            assert received == chunk
        assert response.length == 0
    client.open("DELETE", f"/runs/{run['id']}", status=204)


def upload_thousand_runs(client, model):
    """Uploads 120 forecasts, and hindcasts for each year since 1900 with some to spare."""
    starts = [(2026, day) for day in range(1, 31)]
    starts += [(year, 1) for year in range(1900, 2026)] + [(year, 15) for year in range(1932, 2026)]
    connection = client.connect()
    for month in range(5, 9):
        for year, day in starts:
            first_month = f"{year}-{month:02}"
            start = f"{first_month}-{day:02}"
            path = UPLOAD.format(model, "v1", start, first_month, f"{year + 1}-06")
            client.call("POST", path, b"rain", status=201, connection=connection)


def check_largest_outlook(client):
    in_parallel(lambda model: upload_thousand_runs(client, model), MODELS)
    one_more = UPLOAD.format("m0", "v1", "2020-01-01", "2020-01", "2020-06")
    assert client.call("POST", one_more, b"rain", status=409)["error"] == "too_many_runs"

    outlook = client.call("GET", OUTLOOK)
    assert outlook["years"] == list(range(1901, 2027))
    assert [len(model["forecasts"]) for model in outlook["models"]] == [100] * 100
    excluded = sum(len(model["excluded"]) for model in outlook["models"])
    assert len(outlook["downloads"]) + excluded == 100_000
    assert client.call("POST", ISSUE + "x", status=409)["error"] == "too_large"


def check_most_pages(client):
    ids, start = [], ""
    while start is not None:
        page = client.call("GET", f"/runs?limit=1000&from={start}")
        ids += [run["id"] for run in page["runs"]]
        start = page["next"]
    assert len(ids) == len(set(ids)) == 100_000


def check_most_left_out(client):
    """Each model does without its newest forecast, in an outlook that's then issued."""
    usual = client.call("GET", OUTLOOK)
    doubtful = [model["forecasts"][0]["id"] for model in usual["models"]]
    query = "&min_years=1&from_year=2022&leave_out=" + "%2C".join(doubtful)
    outlook = client.call("GET", OUTLOOK + query)
    assert len(doubtful) == len(outlook["models"]) == 100
    for id, before, after in zip(doubtful, usual["models"], outlook["models"]):
        assert len(after["forecasts"]) == 100
        assert after["forecasts"][0]["id"] == before["forecasts"][1]["id"]
        assert [run["id"] for run in after["excluded"] if run["reason"] == "left_out"] == [id]
    assert not set(doubtful) & {run["id"] for run in outlook["downloads"]}

    path = "/issued/" + client.call("POST", ISSUE + "x" + query, status=201)["id"]
    assert client.call("GET", path)["outlook"] == outlook
    client.open("DELETE", path, status=204)


def check_outlooks_at_once(client):
    """An outlook that can be had alone can also be had while three others are asked for."""
    alone = client.open("GET", OUTLOOK).read()
    with ThreadPoolExecutor(4) as pool:
        for _ in range(10):
            replies = pool.map(lambda _: client.open("GET", OUTLOOK).read(), range(4))
            assert all(reply == alone for reply in replies)


def upload_daily_runs(client, year):
    connection = client.connect()
    for day in range(365):
        start = datetime.date(year, 1, 1) + datetime.timedelta(day)
        for version in ["a" * 64, "b" * 64]:
            path = UPLOAD.format("m" * 64, version, start, f"{start:%Y-%m}", "2200-12")
            client.call("POST", path, b"rain", status=201, connection=connection)


def check_slowest_outlook(client):
    """Each run lasts for centuries, so it's a forecast with 30 hindcasts to choose from a year."""
    client.call("PUT", "/models/" + "m" * 64, '{"run_limit":100}', status=201)
    in_parallel(lambda year: upload_daily_runs(client, year), range(1900, 2027))
    assert client.call("GET", OUTLOOK)["years"] == list(range(1901, 2027))


def check_busy_reply(client):
    """Of more outlooks than a minute has room for, each is whole or gets 429 after that minute."""
    began = time.monotonic()
    alone = client.open("GET", OUTLOOK).read()
    count = 2 * math.ceil(120 / (time.monotonic() - began))  # two minutes' work, two at a time

    def ask(_):
        connection, asked = client.connect(), time.monotonic()
        connection.request("GET", OUTLOOK, headers=client.headers)
        response = connection.getresponse()
        status, body, waited = response.status, response.read(), time.monotonic() - asked
        if status == 200:
            assert body == alone, body[:200]
        else:
            assert (status, json.loads(body)["error"]) == (429, "busy"), (status, body)
            assert waited >= 60, waited
        return status

    with ThreadPoolExecutor(count) as pool:
        statuses = list(pool.map(ask, range(count)))
    assert set(statuses) == {200, 429}, statuses
    assert client.open("GET", OUTLOOK).read() == alone


def upload_series(client, model, version, years):
    """Uploads a run for 1 January of each year, and returns their ids."""
    connection = client.connect()
    paths = (UPLOAD.format(model, version, f"{y}-01-01", f"{y}-01", f"{y}-06") for y in years)
    runs = [client.call("POST", path, path, status=201, connection=connection) for path in paths]
    return [run["id"] for run in runs]


def delete_runs(client, ids):
    def delete_share(first):
        connection = client.connect()
        for run in ids[first::16]:
            client.open("DELETE", f"/runs/{run}", status=204, connection=connection).read()

    in_parallel(delete_share, range(16))


def upload_ordinary_outlook(client):
    for model in MODELS[:90]:
        client.call("PUT", f"/models/{model}", '{"run_limit":1}', status=201)
    in_parallel(lambda model: upload_series(client, model, "v1", range(1997, 2028)), MODELS[:90])


def check_most_issued(client):
    """A thousand outlooks of 1 MB, which all use the same runs."""
    assert len(client.open("GET", OUTLOOK).read()) > 1_000_000
    in_parallel(lambda number: client.call("POST", f"{ISSUE}{number}", status=201), range(1000))
    assert client.call("POST", ISSUE + "x", status=409)["error"] == "too_many_issued"


def check_reading_most_issued(client):
    outlook = client.call("GET", OUTLOOK)
    ids = [summary["id"] for summary in client.call("GET", "/issued")["issued"]]
    runs = [run["id"] for run in outlook["downloads"]]
    assert len(ids) == 1000 and client.call("GET", f"/runs/{runs[0]}")["issued_in"] == ids
    with ThreadPoolExecutor(200) as pool:
        paths = (f"/issued/{id}" for id in ids)
        assert all(pool.map(lambda path: client.call("GET", path)["outlook"] == outlook, paths))

    delete_runs(client, runs)
    for id in ids:
        assert client.call("GET", f"/issued/{id}")["withdrawn"] == runs
        client.open("DELETE", f"/issued/{id}", status=204)
    client.open("GET", f"/runs/{runs[0]}", status=404)


def check_most_downloads(client):
    """50,000 pairs that share no hindcast, all withdrawn, and then all deleted in one step."""
    series = [(model, f"{version:064}") for model in MODELS for version in range(100)]
    for model in MODELS:
        client.call("PUT", f"/models/{model}", '{"run_limit":100}', status=201)
    in_parallel(lambda names: upload_series(client, *names, range(2018, 2028)), series)
    period = "&min_years=5&from_year=2022"
    outlook = client.call("GET", OUTLOOK + period)
    path = "/issued/" + client.call("POST", ISSUE + "x" + period, status=201)["id"]
    runs = [run["id"] for run in outlook["downloads"]]
    assert len(runs) == 60_000

    delete_runs(client, runs)
    issued = client.call("GET", path)
    assert issued["outlook"] == outlook and issued["withdrawn"] == runs
    one_more = UPLOAD.format("m0", "v1", "2020-01-01", "2020-01", "2020-06")
    assert client.call("POST", one_more, b"rain", status=409)["error"] == "too_many_runs"
    client.open("DELETE", path, status=204)
    client.open("GET", f"/runs/{runs[-1]}/file", status=404)
    client.call("POST", one_more, b"rain", status=201)


def check_longest_issued(client):
    """All but one of the forecasts are excluded, each with over a century of missing years."""
    client.call("PUT", "/models/m0", '{"run_limit":100}', status=201)
    upload_series(client, "m0", "v1", range(1900, 2028))
    in_parallel(lambda number: upload_series(client, "m0", f"{number:064}", [2027]), range(99_872))
    outlook = client.open("GET", OUTLOOK).read()
    assert len(outlook) > 80_000_000
    path = "/issued/" + client.call("POST", ISSUE + "x", status=201)["id"]
    ending = outlook + b"}"
    assert all(in_parallel(lambda _: client.open("GET", path).read().endswith(ending), range(16)))


def check_issuing_during_deletions(client):
    """Forecasts come and go so fast that an outlook is always out of date before it's saved."""
    is_over = threading.Event()

    def churn(model):
        while not is_over.is_set():
            path = UPLOAD.format(model, "v1", "2027-01-02", "2027-01", "2027-06")
            run = client.call("POST", path, b"rain", status=201)
            client.open("DELETE", f"/runs/{run['id']}", status=204)

    with ThreadPoolExecutor(32) as pool:
        churners = [pool.submit(churn, model) for model in MODELS[:32]]
        try:
            for number in range(20):
                path = "/issued/" + client.call("POST", f"{ISSUE}{number}", status=201)["id"]
                for run in client.call("GET", path)["outlook"]["downloads"]:
                    if run["start"] == "2027-01-02":
                        assert client.open("GET", run["download"]).read() == b"rain"
                client.open("DELETE", path, status=204)
        finally:
            is_over.set()
        for churner in churners:
            churner.result()


@contextlib.contextmanager
def serve(program, **settings):
    with socket.create_server(("127.0.0.1", 0)) as probe:
        port = probe.getsockname()[1]
    settings |= {"PORT": str(port), "ADMIN_NAME": "boss", "ADMIN_PASSWORD": "a long password"}
    server = subprocess.Popen(
        [program], env=os.environ | settings, stdout=subprocess.PIPE, stderr=subprocess.DEVNULL
    )
    try:
        assert server.stdout.readline(), "the server didn't start"
        yield Client(port)
    finally:
        server.terminate()
        server.wait()


def run_check(check, client):
    began = time.monotonic()
    check(client)
    print(f"{check.__name__} passed in {time.monotonic() - began:.0f} s")


def main(program):
    with tempfile.TemporaryDirectory() as folder:
        with serve(program, DATA=f"{folder}/data") as client:
            for model in MODELS:
                client.call("PUT", f"/models/{model}", '{"run_limit":100}', status=201)
            run_check(check_largest_file, client)
            run_check(check_largest_outlook, client)
            run_check(check_most_pages, client)
            run_check(check_most_left_out, client)

        # The same 100,000 runs on a small server, with more usual limits.
        with serve(program, DATA=f"{folder}/data", STET_MEMORY="512M") as client:
            for model in MODELS:
                client.call("PUT", f"/models/{model}", '{"run_limit":4}')
            run_check(check_outlooks_at_once, client)

        with serve(program, DATA=f"{folder}/daily") as client:
            run_check(check_slowest_outlook, client)
            run_check(check_busy_reply, client)

        with serve(program, DATA=f"{folder}/issued", STET_MEMORY="512M") as client:
            upload_ordinary_outlook(client)
            run_check(check_issuing_during_deletions, client)
            run_check(check_most_issued, client)
        with serve(program, DATA=f"{folder}/issued", STET_MEMORY="512M") as client:
            run_check(check_reading_most_issued, client)

        with serve(program, DATA=f"{folder}/downloads", STET_MEMORY="512M") as client:
            run_check(check_most_downloads, client)

        # GET /outlook can't work this one out in 512 MB either.
        with serve(program, DATA=f"{folder}/longest") as client:
            run_check(check_longest_issued, client)


main(sys.argv[1])
