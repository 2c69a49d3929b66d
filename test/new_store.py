#!/usr/bin/env python3
"""Times the lists of a store that Postgres has no statistics for, beside one that it has."""
from harness import add_trading_store, expect_quick_lists, freeze_statistics, server

with server() as admin:
    add_trading_store(admin, products=10, hours=10_000)
    freeze_statistics()
    manager = add_trading_store(admin, products=4_000, hours=672, one_in=27)

with server():
    expect_quick_lists(manager)
