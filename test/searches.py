#!/usr/bin/env python3
"""Gives the built server its hardest searches, which mustn't meet its limits on CPU time or memory."""
from concurrent.futures import ThreadPoolExecutor

from studio import ask, clash, material, new_mold, ok, running, take, torn_cast

# Each is a parent's place on the shelf, and that of a material that can't be taken from it.
CLASHES = [(12, 7), (4, 12), (19, 6), (10, 6), (1, 12), (2, 17), (18, 7), (12, 3), (4, 11), (9, 4),
           (5, 15), (0, 10), (16, 3), (1, 14), (15, 7), (18, 3), (7, 9), (2, 19), (12, 5), (3, 11),
           (4, 10), (8, 4), (4, 19), (11, 0), (5, 8), (11, 3), (10, 1), (16, 2), (18, 2), (2, 15)]
SLOW = 16


def stock_shelf():
    """Eight materials for molds and twelve for casts, each with its shrinkage and its minutes."""
    for old in ok("GET", "/materials")["items"]:
        ok("PATCH", f"/materials/{old['id']}", {"in_stock": False})
    terms = [(-0.05, 122), (-0.02, 84), (-0.01, 30), (0.02, 95), (0.01, 125), (-0.04, 48), (-0.03, 108),
             (16, 30), (-0.04, 116), (-0.01, 51), (-0.01, 117), (-0.1, 148), (-0.07, 135), (-0.07, 17),
             (0.01, 18), (0.05, 143), (-20, 4320), (-0.09, 28), (0.07, 104), (-0.01, 23)]
    shelf = [material("mold" if at < 8 else "cast", *each) for at, each in enumerate(terms)]
    for parent, product in CLASHES:
        clash(shelf[parent], shelf[product])
    return shelf


def cracked_mold(shelf):
    """It's three steps from a 3 m sculpture. That survives, and so does a much larger cast."""
    family = [ok("POST", "/sculptures", {"name": "Troll", "size_mm": 3000})["id"]]
    for step, at in enumerate([0, SLOW, 4, SLOW, 0, SLOW]):
        family.append(take(family[-1], "casts" if step % 2 else "molds", shelf[at]))
    for piece in family[1:-1]:
        ok("PATCH", f"/pieces/{piece}", {"condition": "damaged"})
    return family[3]


def eight_hard_searches_at_once():
    mold = cracked_mold(stock_shelf())
    with ThreadPoolExecutor(8) as pool:
        replies = list(pool.map(lambda _: ask(mold, tolerance_percent=0.1), range(8)))
    for status, plan in replies:
        assert status == 201, (status, plan)
        assert (plan["minutes"], len(plan["steps"])) == (4475, 3), plan["minutes"]


def a_search_that_keeps_all_that_it_may():
    # Each copy is a millionth smaller, so this would take millions of steps.
    rubber, plaster = material("mold", 1, 600), material("cast", -1.01, 240)
    status, answer = ask(torn_cast(new_mold(100_000, rubber), plaster), tolerance_percent=0.1, size_mm=2000)
    assert status == 422, (status, answer)


with running(copies=2):
    a_search_that_keeps_all_that_it_may()
    eight_hard_searches_at_once()
