#!/usr/bin/env python3
"""Times a store of 30,000 products, with four weeks of sales, which come to half a million lines.
Every product also has a delivery each week, and the last two weeks' lines have baskets.

It needs PROGRAM, PORT, URL and the DATABASE_URL of an empty database.
"""
import os
import random
import sys

sys.path.insert(0, os.path.join(os.path.dirname(__file__), "..", "test"))
from harness import hours_ago, lines, product, store

rng = random.Random(1)
skus = [f"p{n}" for n in range(30_000)]

with store(opens=0, closes=24) as manager:
    products = [product(sku, family=f"f{n // 8}") for n, sku in enumerate(skus)]
    manager.timed("POST", "/products", {"products": products})
    stock = lines(skus, 5000, to="shelf")
    manager.timed("POST", "/deliveries", {"reference": "1", "at": hours_ago(673), "lines": stock})

    for ago in range(672, 0, -1):
        if ago % 168 == 160:
            restock = lines(skus, 6)
            manager.timed("POST", "/deliveries", {"reference": f"w{ago}", "at": hours_ago(ago), "lines": restock})
        sold = {skus[int(len(skus) * rng.random() ** 2)] for _ in range(800)}
        if ago <= 48:
            sold.discard("p0")
        bought = lines(sold, 2, baskets=1) if ago <= 336 else lines(sold, 2)
        upload = {"hour": hours_ago(ago), "customers": 200, "lines": bought}
        (manager.timed if ago % 100 == 1 else manager.call)("POST", "/sales", upload)

    first = manager.timed("GET", "/checklist")["items"][0]
    assert first["sku"] == "p0", first
    finding = {"sku": "p0", "recorded": first["recorded"], "found": {"shelf": 0, "back": 0}}
    manager.timed("POST", "/checks", finding)
    manager.timed("GET", "/lost-sales")
