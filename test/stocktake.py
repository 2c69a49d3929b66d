#!/usr/bin/env python3
"""Sends the longest upload and late deliveries for an hour in which every product was counted."""
from datetime import timedelta

from harness import MOST, add_products, hours_ago, lines, psql, stock_of, store

skus = [f"p{n}" for n in range(50_000)]
hour = hours_ago(1)

# Each count found one on the shelf, and every other one was of the shelf alone. They go straight into
# the database, to save many minutes.
COUNTS = f"""
    insert into stock (store_id, product_id, shelf, back, counted_at, shelf_counted_at)
    select store_id, id, 1, 0, case when sku ~ '[02468]$' then at end, case when sku ~ '[13579]$' then at end
    from product, (select timestamptz '{hour + timedelta(minutes=40)}' as at) counted;
    insert into movement (store_id, product_id, kind, at, shelf, back, sighting)
    select store_id, product_id, 'count', coalesce(counted_at, shelf_counted_at), shelf, back, 'empty' from stock
"""


def last_two_stocks(manager):
    """Gives the shelf and back room of a product that had both counted, and of one that didn't."""
    stocks = [stock_of(manager, sku) for sku in skus[-2:]]
    return [(stock["shelf"], stock["back"]) for stock in stocks]


with store(opens=0, closes=24) as manager:
    add_products(manager, skus)
    psql(COUNTS)

    sold = lines(skus, MOST)
    manager.timed("POST", "/sales", {"hour": hour, "customers": 1, "lines": sold})
    assert last_two_stocks(manager) == [(0, 0), (0, 0)]

    shelved = lines(skus, MOST, to="shelf")
    manager.timed("POST", "/deliveries", {"reference": "1", "at": hour + timedelta(minutes=50), "lines": shelved})
    assert last_two_stocks(manager) == [(1, 0), (1, 0)]

    manager.timed("POST", "/deliveries", {"reference": "2", "at": hour + timedelta(minutes=30), "lines": sold})
    assert last_two_stocks(manager) == [(1, 0), (1, MOST)]
