#!/usr/bin/env python3
"""Sends a supermarket's upload while its clerks keep restocking, and expects all of it to be saved."""
import time
from concurrent.futures import ThreadPoolExecutor

from harness import hours_ago, store

skus = [f"p{n}" for n in range(30_000)]


def lines(units):
    return [{"sku": sku, "units": units} for sku in skus]


with store(opens=0, closes=24) as manager, ThreadPoolExecutor(16) as pool:
    manager.call("POST", "/products", {"products": [{"sku": sku, "name": sku, "price": 2} for sku in skus]})
    manager.call("POST", "/deliveries", {"reference": "1", "lines": lines(10)})

    upload = pool.submit(manager.timed, "POST", "/sales", {"hour": hours_ago(1), "customers": 9, "lines": lines(1)})
    moves = {}
    while not upload.done():
        sku = skus[-1 - len(moves)]
        moves[sku] = pool.submit(manager.call, "POST", "/moves", {"sku": sku, "units": 4, "to": "shelf"})
        time.sleep(0.5)

    upload.result()
    for sku, move in moves.items():
        move.result()
        assert manager.call("GET", f"/products/{sku}")["stock"] == {"shelf": 3, "back": 6}
