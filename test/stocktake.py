#!/usr/bin/env python3
"""Sends the longest upload and late delivery for an hour in which every product was counted."""
import os
import subprocess
from datetime import timedelta

from harness import hours_ago, store

MOST = 1_000_000
skus = [f"p{n}" for n in range(50_000)]
hour = hours_ago(1)

# Each count found one on the shelf. They go straight into the database, to save many minutes.
COUNTS = f"""
    insert into stock (store_id, product_id, shelf, back, counted_at)
    select store_id, id, 1, 0, '{hour + timedelta(minutes=40)}' from product;
    insert into movement (store_id, product_id, kind, at, shelf, back, sighting)
    select store_id, product_id, 'count', counted_at, shelf, back, 'empty' from stock
"""

with store(opens=0, closes=24) as manager:
    manager.call("POST", "/products", {"products": [{"sku": sku, "name": sku, "price": 2} for sku in skus]})
    subprocess.run(["psql", "-qc", COUNTS, os.environ["DATABASE_URL"]], check=True)

    sold = [{"sku": sku, "units": MOST} for sku in skus]
    manager.timed("POST", "/sales", {"hour": hour, "customers": 1, "lines": sold})
    assert manager.call("GET", f"/products/{skus[-1]}")["stock"] == {"shelf": 0, "back": 0}

    shelved = [line | {"to": "shelf"} for line in sold]
    manager.timed("POST", "/deliveries", {"reference": "1", "at": hour + timedelta(minutes=50), "lines": shelved})
    assert manager.call("GET", f"/products/{skus[-1]}")["stock"] == {"shelf": 1, "back": 0}
