#!/usr/bin/env python3
"""Sends the longest lists and the largest figures, and makes every product a suspect at once."""
from harness import hours_ago, store

MOST = 1_000_000
skus = [f"{n:064}" for n in range(50_000)]


def lines(units, **more):
    return [{"sku": sku, "units": units, **more} for sku in skus]


with store(opens=0, closes=24) as manager:
    products = [{"sku": sku, "name": "Jam", "family": "jam", "price": 10**9} for sku in skus]
    manager.timed("POST", "/products", {"products": products})
    manager.timed("POST", "/deliveries", {"reference": "1", "at": hours_ago(9), "lines": lines(MOST)})
    for ago in (4, 3, 2):
        manager.timed("POST", "/sales", {"hour": hours_ago(ago), "customers": 1, "lines": lines(MOST // 4)})
    manager.call("POST", "/sales", {"hour": hours_ago(1), "customers": MOST, "lines": []})

    checklist = manager.timed("GET", "/checklist?limit=50")
    assert checklist["suspects"] == len(skus)
    assert [item["sku"] for item in checklist["items"]] == skus[:50]

    finding = {"sku": skus[0], "recorded": checklist["items"][0]["recorded"], "found": {"shelf": 0, "back": MOST}}
    assert manager.timed("POST", "/checks", finding)["stock"] == finding["found"]

    report = manager.timed("GET", "/lost-sales")
    assert report["confirmed"]["units"] == MOST // 4 * MOST
    assert len(report["suspected"]["products"]) == 100

    # The last hour with sales is sent again with baskets, and one product's are far fewer.
    sold = lines(MOST // 4, baskets=MOST // 4)
    sold[1]["baskets"] = 3
    manager.timed("POST", "/sales", {"hour": hours_ago(2), "customers": MOST, "lines": sold})
    checklist = manager.timed("GET", "/checklist?limit=50")
    assert checklist["suspects"] == len(skus) - 1
    assert [item["sku"] for item in checklist["items"]] == skus[2:52]
    assert checklist["items"][0]["expected_baskets"] == checklist["items"][0]["expected_units"]

    # A shelf can't be checked alone while its record is below zero, so a delivery first makes that up.
    shelved = {"sku": skus[2], "units": -checklist["items"][0]["recorded"]["shelf"], "to": "shelf"}
    manager.call("POST", "/deliveries", {"reference": "2", "lines": [shelved]})
    finding = {"sku": skus[2], "recorded": {"shelf": 0, "back": MOST}, "found": {"shelf": MOST}}
    assert manager.timed("POST", "/checks", finding)["stock"] == {"shelf": MOST, "back": MOST}
    assert [check["back_counted"] for check in manager.timed("GET", "/checks")["items"]] == [False, True]

    # A late move may take all that the shelf's record had before that check.
    finding = {"sku": skus[2], "recorded": {"shelf": MOST, "back": MOST}, "found": {"shelf": 1}}
    manager.call("POST", "/checks", finding)
    at = manager.call("GET", "/checks")["items"][0]["at"]
    move = {"sku": skus[2], "units": MOST, "to": "back", "at": at}
    assert manager.timed("POST", "/moves", move) == {"shelf": 1, "back": 2 * MOST}
