#!/usr/bin/env python3
"""Sends a supermarket's upload while its clerks keep restocking, and expects all of it to be saved."""
import time
from concurrent.futures import ThreadPoolExecutor

from harness import add_products, hours_ago, lines, stock_of, store

skus = [f"p{n}" for n in range(30_000)]

with store(opens=0, closes=24) as manager, ThreadPoolExecutor(16) as pool:
    add_products(manager, skus)
    manager.call("POST", "/deliveries", {"reference": "1", "lines": lines(skus, 10)})

    sales = {"hour": hours_ago(1), "customers": 9, "lines": lines(skus, 1)}
    upload = pool.submit(manager.timed, "POST", "/sales", sales)
    moves = {}
    while not upload.done():
        sku = skus[-1 - len(moves)]
        moves[sku] = pool.submit(manager.call, "POST", "/moves", {"sku": sku, "units": 4, "to": "shelf"})
        time.sleep(0.5)

    upload.result()
    for sku, move in moves.items():
        move.result()
        assert stock_of(manager, sku) == {"shelf": 3, "back": 6}
