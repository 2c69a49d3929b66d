#!/usr/bin/env python3
"""Sends the longest lists and the largest figures, and makes every product a suspect at once.

The tests share one store, since it's slow to fill, so each starts from what the one before it left.
"""
from harness import MOST, add_products, hours_ago, lines, stock_of, store

skus = [f"{n:064}" for n in range(50_000)]
emptied, bought_in_bulk, counted_alone = skus[:3]
SOLD = MOST // 4  # In each of three hours, to one customer.


def fill(manager):
    """Every product sells for three hours, and is then silent while the most customers come."""
    add_products(manager, skus, name="Jam", family="jam", price=10**9)
    manager.timed("POST", "/deliveries", {"reference": "1", "at": hours_ago(9), "lines": lines(skus, MOST)})
    for ago in (4, 3, 2):
        manager.timed("POST", "/sales", {"hour": hours_ago(ago), "customers": 1, "lines": lines(skus, SOLD)})
    manager.call("POST", "/sales", {"hour": hours_ago(1), "customers": MOST, "lines": []})


def send_check(manager, sku, recorded, found):
    return manager.timed("POST", "/checks", {"sku": sku, "recorded": recorded, "found": found})["stock"]


def expect_suspects(manager, count, first_50):
    checklist = manager.timed("GET", "/checklist?limit=50")
    assert checklist["suspects"] == count
    assert [item["sku"] for item in checklist["items"]] == first_50
    return checklist["items"][0]


def every_product_is_a_suspect(manager):
    first = expect_suspects(manager, len(skus), skus[:50])
    assert first["recorded"] == stock_of(manager, first["sku"])


def an_empty_shelf_confirms_the_largest_loss(manager):
    found = {"shelf": 0, "back": MOST}
    assert send_check(manager, emptied, stock_of(manager, emptied), found) == found
    report = manager.timed("GET", "/lost-sales")
    assert report["confirmed"]["units"] == SOLD * MOST
    assert len(report["suspected"]["products"]) == 100


def far_fewer_baskets_move_a_product_down_the_list(manager):
    """The last hour with sales is sent again with baskets. The emptied product is no longer a suspect."""
    sold = lines(skus, SOLD, baskets=SOLD)
    sold[skus.index(bought_in_bulk)]["baskets"] = 3
    manager.timed("POST", "/sales", {"hour": hours_ago(2), "customers": MOST, "lines": sold})
    first = expect_suspects(manager, len(skus) - 1, skus[2:52])
    assert first["expected_baskets"] == first["expected_units"]


def a_check_of_the_shelf_alone_finds_the_most(manager):
    """That's refused while the shelf's record is below zero, so a delivery first makes it up."""
    shelved = lines([counted_alone], -stock_of(manager, counted_alone)["shelf"], to="shelf")
    manager.call("POST", "/deliveries", {"reference": "2", "lines": shelved})
    stock = send_check(manager, counted_alone, {"shelf": 0, "back": MOST}, {"shelf": MOST})
    assert stock == {"shelf": MOST, "back": MOST}
    checks = manager.timed("GET", "/checks")["items"]
    assert [(check["sku"], check["back_counted"]) for check in checks] == [(counted_alone, False), (emptied, True)]


def a_late_move_takes_all_that_the_shelf_had(manager):
    send_check(manager, counted_alone, {"shelf": MOST, "back": MOST}, {"shelf": 1})
    at = manager.call("GET", "/checks")["items"][0]["at"]
    move = {"sku": counted_alone, "units": MOST, "to": "back", "at": at}
    assert manager.timed("POST", "/moves", move) == {"shelf": 1, "back": 2 * MOST}


with store(opens=0, closes=24) as manager:
    fill(manager)
    every_product_is_a_suspect(manager)
    an_empty_shelf_confirms_the_largest_loss(manager)
    far_fewer_baskets_move_a_product_down_the_list(manager)
    a_check_of_the_shelf_alone_finds_the_most(manager)
    a_late_move_takes_all_that_the_shelf_had(manager)
