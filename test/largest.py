#!/usr/bin/env python3
"""Fills stands to their limits on the built server, kills it, and checks the tables afterward."""
import csv
import http.client
import io
import json
import math
import os
import statistics
import subprocess
import time
from concurrent.futures import ThreadPoolExecutor

LOGIN = {"name": "office", "password": "tall timber sale"}
MAX_PLOTS, MAX_TREES, MAX_TREES_PER_PLOT = 10_000, 100_000, 500


def start():
    env = dict(os.environ, OFFICE_NAME=LOGIN["name"], OFFICE_PASSWORD=LOGIN["password"])
    server = subprocess.Popen([os.environ["PROGRAM"]], env=env, stdout=subprocess.PIPE,
                              stderr=open("server.log", "a"))
    assert server.stdout.readline(), "the server didn't start"
    return server


def call(token, method, path, body=None, status=200):
    connection = http.client.HTTPConnection("127.0.0.1", int(os.environ["PORT"]), timeout=60)
    headers = {"Authorization": f"Bearer {token}"} if token else {}
    if body is not None:
        headers["Content-Type"] = "application/json"
        body = json.dumps(body)
    connection.request(method, path, body, headers)
    response = connection.getresponse()
    text = response.read().decode("utf-8-sig")
    connection.close()
    assert response.status == status, f"{method} {path}: {response.status} {text[:200]}"
    return text


def upload(stand, sequence, trees):
    return {"sequence": sequence, "stand": stand, "plot": sequence, "basal_area_factor": 33.61,
            "trees": [{"species": species, "diameter": inches} for species, inches in trees]}


def most_plots():
    """The most plots and trees that a stand may have, with ordinary species and sizes."""
    per_plot = MAX_TREES // MAX_PLOTS
    return [upload("plots", plot, [(f"S{(plot + i) % 7}", (400 + (plot * 37 + i * 911) % 4000) / 100)
                                   for i in range(per_plot)])
            for plot in range(MAX_PLOTS)]


def most_rows():
    """The largest bodies and the longest table: each tree has a longest species of its own."""
    def species(n):
        return "\U0001F332" * 58 + chr(0x20000 + n // 1000) + chr(0x20000 + n % 1000)

    return [upload("rows", MAX_PLOTS + plot, [(species(plot * MAX_TREES_PER_PLOT + i), i + 1)
                                              for i in range(MAX_TREES_PER_PLOT)])
            for plot in range(MAX_TREES // MAX_TREES_PER_PLOT)]


def check_stand(office, uploads):
    stand = uploads[0]["stand"]
    began = time.monotonic()
    table = json.loads(call(office, "GET", f"/stands/{stand}/table"))
    sheet = list(csv.reader(io.StringIO(call(office, "GET", f"/stands/{stand}/table.csv"))))
    print(f"{stand}: {len(table['rows'])} rows, twice, in {time.monotonic() - began:.1f} s")
    assert table["plots"] == len(uploads) and len(sheet) == len(table["rows"]) + 1

    per_plot = [sum(33.61 / (math.pi * (tree["diameter"] / 24) ** 2) for tree in each["trees"])
                for each in uploads]
    error = statistics.stdev(per_plot) / math.sqrt(len(per_plot))
    total = table["rows"][-1]
    assert total["trees_counted"] == MAX_TREES
    assert abs(total["trees_per_acre"] - statistics.mean(per_plot)) < 0.000501
    assert abs(total["trees_per_acre_se"] - error) < 0.000501
    assert abs(total["basal_area_per_acre"] - 33.61 * MAX_TREES / len(uploads)) < 0.000501
    assert float(sheet[-1][4]) == total["trees_per_acre"]
    assert json.loads(call(office, "GET", f"/stands/{stand}/plots?limit=200"))["items"]


server = start()
try:
    office = json.loads(call(None, "POST", "/login", LOGIN))["token"]
    key = json.loads(call(office, "POST", "/devices/t1/key", status=201))["key"]
    stands = [most_plots(), most_rows()]
    with ThreadPoolExecutor(16) as pool:
        for uploads in stands:
            list(pool.map(lambda each: call(key, "POST", "/uploads", each, status=201), uploads))

    server.kill()
    server.wait()
    server = start()
    for uploads in stands:
        call(key, "POST", "/uploads", uploads[-1], status=200)
        one_more = upload(uploads[0]["stand"], 2 * MAX_PLOTS, [("DF", 12)])
        assert "stand_full" in call(key, "POST", "/uploads", one_more, status=409)
        check_stand(office, uploads)

    assert json.loads(call(office, "GET", "/stands?from=" + "z" * 20_000))["items"] == []
    server.terminate()
    assert server.wait(30) == 0, "the server didn't stop cleanly"
finally:
    server.kill()
