#!/usr/bin/env python3
"""Expects a new store's requests to read about as many rows as they do when it's alone, whatever the
other stores are like, and whichever way Postgres plans. Rows are counted, since time is noisy."""
import os
import time

from harness import add_trading_store, freeze_statistics, hours_ago, lines, psql, server

PRODUCTS = 2_000

# The products and the hours of sales of each store that Postgres has statistics for.
OTHERS = {
    "a tiny store": [(3, 20)],
    "a wide store": [(10_000, 2)],
    "an old store": [(2, 20_000)],
    "mixed stores": [(3_000, 3), (50, 400), (5, 5)],
}

# A check in the last whole hour found every fourth product gone.
CHECKS = f"""
    create temporary table gone as
    select store_id, product_id, shelf, timestamptz '{hours_ago(0.5)}' as at from stock
    where store_id = (select max(id) from store) and product_id % 4 = 0;
    insert into movement (store_id, product_id, kind, at, shelf, back, sighting)
    select store_id, product_id, 'count', at, -shelf, 0, 'empty' from gone;
    update stock set shelf = 0, counted_at = '{hours_ago(0.5)}'
    where store_id = (select max(id) from store) and product_id % 4 = 0;
    insert into shelf_check (store_id, product_id, account_id, at, outcome, shelf, back)
    select store_id, product_id, (select max(id) from account), at, 'gone', -shelf, 0 from gone;
    insert into outage (store_id, product_id, starts_at, ends_at, units, customers, price)
    select store_id, product_id, at - interval '9 hours', at, 1, 100, 1 from gone
"""


def add_checked_store(admin, products, hours, one_in=1):
    manager = add_trading_store(admin, products, hours, one_in)
    psql(CHECKS)
    return manager


def work(manager, products):
    """Uses each route that reads a store's products, stock, sales or checks."""
    half = lines([f"p{n}" for n in range(products // 2)], 1)
    manager.call("POST", "/sales", {"hour": hours_ago(1), "customers": 100_000, "lines": half})
    manager.call("POST", "/deliveries", {"reference": str(time.time_ns()), "at": hours_ago(0.25), "lines": half})
    for path in ["/checklist", "/lost-sales", "/checks", "/products", "/products/p1/movements"]:
        manager.call("GET", path)
    recorded = manager.call("POST", "/moves", {"sku": "p0", "units": 1, "to": "shelf"})
    manager.call("POST", "/checks", {"sku": "p0", "recorded": recorded, "found": {"shelf": 0, "back": 6}})


def rows_read():
    """Postgres adds a connection's figures when it closes, so a server's are all in once it has stopped."""
    time.sleep(0.6)
    return int(psql("""
        select (select sum(idx_tup_read) from pg_stat_user_indexes) + sum(seq_tup_read) from pg_stat_user_tables
    """))


def cost_on_a_fresh_server(manager, plans):
    before = rows_read()
    with server(schema=psql("select current_schema()").strip(), options=f"-c plan_cache_mode=force_{plans}_plan"):
        work(manager, PRODUCTS)
    return rows_read() - before


def empty_server():
    """Gives a server whose tables are new, in a schema that psql then uses too."""
    name = f"run_{time.time_ns()}"
    psql(f"create schema {name}")
    os.environ["PGOPTIONS"] = f"-c search_path={name}"
    return server(schema=name)


with empty_server() as admin:
    manager = add_checked_store(admin, PRODUCTS, hours=81, one_in=27)
    freeze_statistics()
alone = cost_on_a_fresh_server(manager, "custom")
assert alone > PRODUCTS, "Postgres isn't counting"

costs = {}
for name, others in OTHERS.items():
    with empty_server() as admin:
        for products, hours in others:
            add_checked_store(admin, products, hours)
        freeze_statistics()
        manager = add_checked_store(admin, PRODUCTS, hours=81, one_in=27)
    for plans in ["custom", "generic"]:
        costs[f"{name}, with {plans} plans"] = cost_on_a_fresh_server(manager, plans)

# A running server keeps the plans that it made while the tables were small.
with empty_server() as admin:
    first = add_checked_store(admin, products=4, hours=20)
    freeze_statistics()
    for _ in range(3):
        work(first, products=4)
    manager = add_checked_store(admin, PRODUCTS, hours=81, one_in=27)
    before = rows_read()
    work(manager, PRODUCTS)
costs["a tiny store, with its plans"] = rows_read() - before

for name, cost in costs.items():
    print(f"beside {name}: {cost / alone:.1f} times the {alone} rows")
assert max(costs.values()) <= 3 * alone
