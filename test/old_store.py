#!/usr/bin/env python3
"""Gives a store ten years of uploads and nightly closures, and uses each route that reads them."""
from harness import add_products, psql, store

# These go straight into the database, since sending them would take many minutes.
PAST = """
    insert into upload (store_id, hour, customers)
    select store.id, date_trunc('hour', now(), 'UTC') - n * interval '1 hour', 100
    from store, generate_series(1, 10 * 365 * 24) n;
    insert into closure (store_id, starts_at, ends_at)
    select store_id, hour, hour + interval '30 minutes'
    from upload where extract(hour from hour) = 3
"""

with store(opens=0, closes=24) as manager:
    psql(PAST)
    add_products(manager, ["jam"])

    manager.timed("GET", "/checklist")
    manager.timed("GET", "/lost-sales")
    finding = {"sku": "jam", "recorded": {"shelf": 0, "back": 0}, "found": {"shelf": 0, "back": 6}}
    assert manager.timed("POST", "/checks", finding)["stock"] == finding["found"]
