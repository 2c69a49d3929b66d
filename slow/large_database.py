#!/usr/bin/env python3
"""Times the lists of a new store, where two others have 8.1 million lines of sales. Everything goes
through the routes, and Postgres keeps its statistics as it likes. It takes about half an hour.

It needs PROGRAM, PORT, URL and the DATABASE_URL of an empty database.
"""
import os
import sys
import time
from concurrent.futures import ThreadPoolExecutor

sys.path.insert(0, os.path.join(os.path.dirname(__file__), "..", "test"))
from harness import add_products, add_store, expect_quick_lists, hours_ago, lines, server


def trade(admin, products, hours, one_in=1):
    _, manager = add_store(admin)
    skus = [f"p{n}" for n in range(products)]
    add_products(manager, skus, price=1)
    stock = lines(skus, 5000, to="shelf")
    manager.call("POST", "/deliveries", {"reference": "1", "at": hours_ago(hours), "lines": stock})
    for ago in range(hours, 0, -1):
        sold = lines(skus[ago % one_in::one_in], 1)
        manager.call("POST", "/sales", {"hour": hours_ago(ago), "customers": 100, "lines": sold})
    return manager


with server() as admin, ThreadPoolExecutor() as pool:
    list(pool.map(lambda size: trade(admin, *size), [(50_000, 112), (521, 4_800)]))
    time.sleep(120)
    manager = trade(admin, products=4_000, hours=672, one_in=27)
    expect_quick_lists(manager)

with server():
    expect_quick_lists(manager)
