#!/usr/bin/env python3
"""Simulates three weeks of a store, empties three shelves, and expects the list to find them."""
import random

from harness import THIS_HOUR, hours_ago, lines, product, store

rng = random.Random(1)

# The chance that a customer buys each product, from one in 30 to one in 3,000.
chances = {f"p{n}": 0.033 * 0.01 ** (n / 199) for n in range(200)}
chances |= {"stolen": 0.02, "in-back": 0.015, "apricot": 0.012, "peach": 0.01}
EMPTIED = ["stolen", "in-back", "apricot"]


def buyers(chance, customers):
    return sum(rng.random() < chance for _ in range(customers))


with store(opens=8, closes=20) as manager:
    products = [product(sku, family="jam" if sku in ("apricot", "peach") else None) for sku in chances]
    manager.call("POST", "/products", {"products": products})

    midnight = THIS_HOUR.hour  # Whole days, so that the run is the same at any time of day.
    stock = lines(chances, 5000, to="shelf") + lines(["in-back"], 12, to="back")
    opening = {"reference": "opening", "at": hours_ago(midnight + 21 * 24), "lines": stock}
    manager.call("POST", "/deliveries", opening)

    missed = 0
    for days_ago in range(21, 0, -1):
        for hour in range(8, 20):
            customers = rng.randint(60, 140) * (2 if hour in (12, 17) else 1)
            sold = {sku: buyers(chance, customers) for sku, chance in chances.items()}
            if rng.random() < 0.05:
                continue  # This hour's upload is lost.
            if days_ago <= 3:
                missed += sum(sold[sku] for sku in EMPTIED)
                sold["peach"] += sold["apricot"]
                sold |= dict.fromkeys(EMPTIED, 0)
            manager.call("POST", "/sales", {
                "hour": hours_ago(midnight + days_ago * 24 - hour),
                "customers": customers,
                "lines": [{"sku": sku, "units": units} for sku, units in sold.items()],
            })

    checklist = manager.call("GET", "/checklist")
    top = checklist["items"][:3]
    causes = {item["sku"]: item["hints"][0]["cause"] for item in top}
    assert causes == {"stolen": "missing", "in-back": "in_back", "apricot": "similar_overselling"}, top

    # At under one in a hundred, the 201 healthy products should give two false alarms or so at most.
    assert checklist["suspects"] <= 3 + 3, checklist

    for item in top:
        found = {"shelf": 0, "back": item["recorded"]["back"]}
        finding = {"sku": item["sku"], "recorded": item["recorded"], "found": found}
        assert manager.call("POST", "/checks", finding)["stock"] == found

    estimate = manager.call("GET", "/lost-sales")["confirmed"]["units"]
    print(f"{checklist['suspects']} suspects; {missed} units were lost, and {estimate} estimated")
    assert abs(estimate - missed) <= 3 * missed ** 0.5
