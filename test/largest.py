#!/usr/bin/env python3
"""Fills stands, sales and aliases to their limits on the built server, kills it, and checks the tables afterward."""
import csv
import http.client
import io
import json
import math
import os
import statistics
import subprocess
import time
from collections import Counter
from concurrent.futures import ThreadPoolExecutor
from fractions import Fraction

LOGIN = {"name": "office", "password": "tall timber sale"}
MAX_PLOTS, MAX_TREES, MAX_TREES_PER_PLOT = 10_000, 100_000, 500


def start(**settings):
    env = dict(os.environ, OFFICE_NAME=LOGIN["name"], OFFICE_PASSWORD=LOGIN["password"], **settings)
    server = subprocess.Popen([os.environ["PROGRAM"]], env=env, stdout=subprocess.PIPE,
                              stderr=open("server.log", "a"))
    assert server.stdout.readline(), "the server didn't start"
    return server


def call(token, method, path, body=None, status=200):
    connection = http.client.HTTPConnection("127.0.0.1", int(os.environ["PORT"]), timeout=60)
    headers = {"Authorization": f"Bearer {token}"} if token else {}
    if body is not None:
        headers["Content-Type"] = "application/json"
        body = json.dumps(body)
    connection.request(method, path, body, headers)
    response = connection.getresponse()
    text = response.read().decode("utf-8-sig")
    connection.close()
    assert response.status == status, f"{method} {path}: {response.status} {text[:200]}"
    return text


def upload(stand, sequence, trees):
    return {"sequence": sequence, "stand": stand, "plot": sequence, "basal_area_factor": 33.61,
            "trees": [{"species": species, "diameter": inches} for species, inches in trees]}


def most_plots():
    """The most plots and trees that a stand may have, with ordinary species and sizes."""
    per_plot = MAX_TREES // MAX_PLOTS
    return [upload("plots", plot, [(f"S{(plot + i) % 7}", (400 + (plot * 37 + i * 911) % 4000) / 100)
                                   for i in range(per_plot)])
            for plot in range(MAX_PLOTS)]


def long_name(n):
    return "\U0001F332" * 58 + chr(0x20000 + n // 1000) + chr(0x20000 + n % 1000)


def most_rows():
    """The largest bodies and the longest table: each tree has a longest species of its own."""
    return [upload("rows", MAX_PLOTS + plot, [(long_name(plot * MAX_TREES_PER_PLOT + i), i + 1)
                                              for i in range(MAX_TREES_PER_PLOT)])
            for plot in range(MAX_TREES // MAX_TREES_PER_PLOT)]


def most_aliases():
    """The longest list. It makes one species of 101 of those in the longest table."""
    return {"aliases": [{"code": long_name(n * 1000), "species": long_name(1)} for n in range(100)]}


def check_stand(office, uploads):
    stand = uploads[0]["stand"]
    began = time.monotonic()
    table = json.loads(call(office, "GET", f"/stands/{stand}/table"))
    sheet = list(csv.reader(io.StringIO(call(office, "GET", f"/stands/{stand}/table.csv"))))
    print(f"{stand}: {len(table['rows'])} rows, twice, in {time.monotonic() - began:.1f} s")
    assert table["plots"] == len(uploads) and len(sheet) == len(table["rows"]) + 1

    per_plot = [sum(33.61 / (math.pi * (tree["diameter"] / 24) ** 2) for tree in each["trees"])
                for each in uploads]
    error = statistics.stdev(per_plot) / math.sqrt(len(per_plot))
    total = table["rows"][-1]
    assert total["trees_counted"] == MAX_TREES
    assert abs(total["trees_per_acre"] - statistics.mean(per_plot)) < 0.000501
    assert abs(total["trees_per_acre_se"] - error) < 0.000501
    assert abs(total["basal_area_per_acre"] - 33.61 * MAX_TREES / len(uploads)) < 0.000501
    assert float(sheet[-1][4]) == total["trees_per_acre"]
    assert json.loads(call(office, "GET", f"/stands/{stand}/plots?limit=200"))["items"]

    species_of = {each["code"]: each["species"] for each in most_aliases()["aliases"]}
    counts = Counter(species_of.get(tree["species"], tree["species"])
                     for each in uploads for tree in each["trees"])
    assert counts == {row["species"]: row["trees_counted"] for row in table["rows"]
                      if row["species"] and row["diameter_class"] is None}


def most_stands():
    """The most stands that a sale may have, with long names and different numbers of plots, and the
    most plots and trees between them. Returns each stand's acres and uploads."""
    stands, sequence = {}, 3 * MAX_PLOTS
    for n in range(100):
        name, uploads = f"{n:064}", []
        for plot in range(50 + n if n < 99 else 199):
            count = 10 + ((-1) ** plot * (n % 10) if plot < 50 else 0)
            trees = [(f"S{(n + i) % 7}", (400 + (plot * 37 + n * i * 911) % 4000) / 100)
                     for i in range(count)]
            uploads.append(upload(name, sequence, trees))
            sequence += 1
        stands[name] = (Fraction(1_000_000 - n * 9_973, 100), uploads)
    return stands


def put_sale(office, sale, acres_by_stand):
    stands = [{"stand": stand, "acres": float(acres)} for stand, acres in acres_by_stand.items()]
    call(office, "PUT", f"/sales/{sale}", {"stands": stands}, status=201)


def table_and_sheet(office, sale):
    began = time.monotonic()
    both = [call(office, "GET", f"/sales/{sale}/{path}") for path in ["table", "table.csv"]]
    print(f"sale {sale}: table and sheet in {time.monotonic() - began:.1f} s")
    return both


def check_sale_of_one_stand(office, stand):
    put_sale(office, stand, {stand: 10_000})
    call(office, "POST", f"/sales/{stand}/close")
    table, sheet = table_and_sheet(office, stand)
    rows = json.loads(table)["rows"]
    own_rows = json.loads(call(office, "GET", f"/stands/{stand}/table"))["rows"]
    assert len(rows) == len(own_rows) == sheet.count("\n") - 1
    assert all(own.items() <= row.items() for own, row in zip(own_rows, rows))


def check_refusal(office, sale, stands, code):
    put_sale(office, sale, dict.fromkeys(stands, 1))
    for method, path in [("GET", "table"), ("GET", "table.csv"), ("POST", "close")]:
        assert json.loads(call(office, method, f"/sales/{sale}/{path}", status=409))["error"] == code
    assert json.loads(call(office, "GET", f"/sales/{sale}"))["closed_at"] is None


def rounded_root(square):
    """The root of a fraction, to the nearest thousandth."""
    return Fraction((math.isqrt(math.floor(4_000_000 * square)) + 1) // 2, 1000)


def check_weighted_row(row, stands):
    """Basal area has to be exact. With 9,900 degrees of freedom, t is 1.960."""
    def weighted(amount):
        mean = variance = 0
        for acres, uploads in stands.values():
            by_plot = [sum(amount(tree) for tree in each["trees"]
                           if row["species"] in (None, tree["species"])) for each in uploads]
            mean += acres / all_acres * statistics.mean(by_plot)
            variance += (acres / all_acres) ** 2 * statistics.variance(by_plot) / len(by_plot)
        return mean, variance

    all_acres = sum(acres for acres, _ in stands.values())
    mean, variance = weighted(lambda _: Fraction("33.61"))
    assert row["basal_area_per_acre"] == rounded_root(mean ** 2)
    assert row["basal_area_per_acre_se"] == rounded_root(variance)
    assert row["total_basal_area"] == rounded_root((mean * all_acres) ** 2)
    assert row["basal_area_error_percent"] == rounded_root(196 ** 2 * variance / mean ** 2)

    mean, variance = weighted(lambda tree: 33.61 / (math.pi * (tree["diameter"] / 24) ** 2))
    assert abs(row["trees_per_acre"] - mean) < 0.000501
    assert abs(row["trees_per_acre_se"] - math.sqrt(variance)) < 0.000501
    assert abs(row["total_trees"] - mean * all_acres) < 0.501
    assert abs(row["trees_error_percent"] - 196 * math.sqrt(variance) / mean) < 0.000501


def close_widest_sales(office, key):
    """Closes a page of the widest sales, and returns the table and sheet that each has."""
    stands = most_stands()
    with ThreadPoolExecutor(16) as pool:
        list(pool.map(lambda each: call(key, "POST", "/uploads", each, status=201),
                      [each for _, uploads in stands.values() for each in uploads]))

    for n in range(200):
        put_sale(office, f"{n:03}", {stand: acres for stand, (acres, _) in stands.items()})
    reported = table_and_sheet(office, "000")
    table = json.loads(reported[0], parse_float=Fraction)
    assert table["plots"] == MAX_PLOTS and table["rows"][-1]["trees_counted"] == MAX_TREES
    for row in table["rows"]:
        if row["diameter_class"] is None:
            check_weighted_row(row, stands)

    for n in range(200):
        call(office, "POST", f"/sales/{n:03}/close")
    began = time.monotonic()
    listed, cursor = [], ""
    while cursor is not None:  # A page of large items ends before its limit.
        page = json.loads(call(office, "GET", f"/sales?limit=200&from={cursor}"))
        listed, cursor = listed + page["items"], page["next"]
    print(f"{len(listed)} closed sales listed in {time.monotonic() - began:.1f} s")
    assert [sale["sale"] for sale in listed] == [f"{n:03}" for n in range(200)]
    assert all(sale["closed_at"] and not sale["out_of_date"] for sale in listed)
    return reported


server = start()
try:
    office = json.loads(call(None, "POST", "/login", LOGIN))["token"]
    key = json.loads(call(office, "POST", "/devices/t1/key", status=201))["key"]
    stands = [most_plots(), most_rows()]
    with ThreadPoolExecutor(16) as pool:
        for uploads in stands:
            list(pool.map(lambda each: call(key, "POST", "/uploads", each, status=201), uploads))
    call(office, "PUT", "/species/aliases", most_aliases())
    reported = close_widest_sales(office, key)

    server.kill()
    server.wait()
    server = start()
    assert json.loads(call(office, "GET", "/species/aliases")) == most_aliases()
    for uploads in stands:
        call(key, "POST", "/uploads", uploads[-1], status=200)
        one_more = upload(uploads[0]["stand"], 2 * MAX_PLOTS, [("DF", 12)])
        assert "stand_full" in call(key, "POST", "/uploads", one_more, status=409)
        check_stand(office, uploads)
        check_sale_of_one_stand(office, uploads[0]["stand"])

    # A closed sale keeps its table, even once its stands have outgrown a sale's limits and one of
    # its species has become a code.
    call(office, "PUT", "/species/aliases", {"aliases": [{"code": "S0", "species": "S1"}]})
    call(key, "POST", "/uploads", upload("0" * 64, 5 * MAX_PLOTS, [("DF", 12)]), status=201)
    assert json.loads(call(office, "POST", "/sales/000/close"))["out_of_date"]
    assert table_and_sheet(office, "000") == reported

    call(key, "POST", "/uploads", upload("no-trees", 5 * MAX_PLOTS + 1, []), status=201)
    call(key, "POST", "/uploads", upload("one-tree", 5 * MAX_PLOTS + 2, [("DF", 12)]), status=201)
    check_refusal(office, "one-plot-over", ["plots", "no-trees"], "sale_too_large")
    check_refusal(office, "one-tree-over", ["rows", "one-tree"], "sale_too_large")
    check_refusal(office, "both", ["plots", "rows", "uncruised"], "stand_not_cruised")

    assert json.loads(call(office, "GET", "/stands?from=" + "z" * 20_000))["items"] == []
    server.terminate()
    assert server.wait(30) == 0, "the server didn't stop cleanly"

    # A backup that's taken as README.md says has everything.
    subprocess.run(["cp", "-a", "data/.", "backup"], check=True)
    server = start(DATA="backup", DATA_THERE="1")
    assert table_and_sheet(office, "000") == reported
    for uploads in stands:
        call(key, "POST", "/uploads", uploads[-1], status=200)
finally:
    server.kill()
    server.wait()
