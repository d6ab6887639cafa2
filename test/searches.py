#!/usr/bin/env python3
"""Gives the built server its hardest searches, which mustn't meet its limits on CPU time or memory."""
import os
import random
from concurrent.futures import ThreadPoolExecutor

from studio import ask, clash, material, new_mold, ok, running, take, torn_cast

RELATIVES = int(os.environ.get("RELATIVES", 2000))
MATERIALS = int(os.environ.get("MATERIALS", 60))

# Each is a parent's place on the shelf, and that of a material that can't be taken from it.
CLASHES = [(12, 7), (4, 12), (19, 6), (10, 6), (1, 12), (2, 17), (18, 7), (12, 3), (4, 11), (9, 4),
           (5, 15), (0, 10), (16, 3), (1, 14), (15, 7), (18, 3), (7, 9), (2, 19), (12, 5), (3, 11),
           (4, 10), (8, 4), (4, 19), (11, 0), (5, 8), (11, 3), (10, 1), (16, 2), (18, 2), (2, 15)]
SLOW = 16


def empty_the_shelf():
    page = ok("GET", "/materials")
    while True:
        for old in page["items"]:
            ok("PATCH", f"/materials/{old['id']}", {"in_stock": False})
        if "next" not in page:
            return
        page = ok("GET", f"/materials?after={page['next']}")


def ask_eight_at_once(piece, **wanted):
    with ThreadPoolExecutor(8) as pool:
        return list(pool.map(lambda _: ask(piece, **wanted), range(8)))


def stock_shelf():
    """Eight materials for molds and twelve for casts, each with its shrinkage and its minutes."""
    terms = [(-0.05, 122), (-0.02, 84), (-0.01, 30), (0.02, 95), (0.01, 125), (-0.04, 48), (-0.03, 108),
             (16, 30), (-0.04, 116), (-0.01, 51), (-0.01, 117), (-0.1, 148), (-0.07, 135), (-0.07, 17),
             (0.01, 18), (0.05, 143), (-20, 4320), (-0.09, 28), (0.07, 104), (-0.01, 23)]
    shelf = [material("mold" if at < 8 else "cast", *each) for at, each in enumerate(terms)]
    for parent, product in CLASHES:
        clash(shelf[parent], shelf[product])
    return shelf


def cracked_mold(shelf):
    """It's three steps from a 3 m sculpture. That survives, and so does a much larger cast."""
    family = [ok("POST", "/sculptures", {"name": "Troll", "size_mm": 3000})["id"]]
    for step, at in enumerate([0, SLOW, 4, SLOW, 0, SLOW]):
        family.append(take(family[-1], "casts" if step % 2 else "molds", shelf[at]))
    for piece in family[1:-1]:
        ok("PATCH", f"/pieces/{piece}", {"condition": "damaged"})
    return family[3]


def eight_hard_searches_at_once():
    mold = cracked_mold(stock_shelf())
    for status, plan in ask_eight_at_once(mold, tolerance_percent=0.1):
        assert status == 201, (status, plan)
        assert (plan["minutes"], len(plan["steps"])) == (4475, 3), plan["minutes"]


def a_search_that_runs_out_of_leads():
    # It keeps every lead that it weighs, but at this tolerance it may only weigh a million a round.
    plaster, resin = material("mold", 0, 600), material("cast", 0.001, 240)
    giant = torn_cast(new_mold(100_000, plaster), resin)
    assert ask(giant, tolerance_percent=0, size_mm=100)[0] == 422


def a_search_that_keeps_all_that_it_may():
    # Each copy is a millionth smaller, so this would take millions of steps. It gets extra leads,
    # and so goes on to the limit of two million kept at once, which is what bounds its memory.
    rubber, plaster = material("mold", 1, 600), material("cast", -1.01, 240)
    status, answer = ask(torn_cast(new_mold(100_000, rubber), plaster), tolerance_percent=0.1, size_mm=2000)
    assert status == 422, (status, answer)


def a_large_family_and_shelf():
    plaster, resin = material("mold", 0, 600), material("cast", 0.001, 240)
    mold = new_mold(3000, plaster)
    mask = torn_cast(mold, resin)
    for _ in range(RELATIVES):
        take(mold, "casts", resin)
    for n in range(1, 21):
        material("mold", (7 * n * n + 31 * n - 118) / 1000, 30 + 3 * n * n)
        material("cast", (41 * n * n + 113) / 1000, 20 + 5 * n * n)

    assert ask(mask, tolerance_percent=0.1)[0] == 201
    assert ask(mask, tolerance_percent=0.1, size_mm=1500)[0] == 201
    statuses = [status for status, _ in ask_eight_at_once(mask, tolerance_percent=0, size_mm=1500)]
    assert statuses == [422] * 8, statuses
    assert len(ok("GET", "/pieces?kind=cast")["items"]) == 100


def a_shelf_full_of_clashes():
    """No two of these materials clash alike, so each is a group of its own to the search."""
    rng = random.Random(1)
    molds, casts = [[material(makes, (37 * n - 100) / 1000, rng.randrange(20, 2000)) for n in range(MATERIALS // 2)]
                    for makes in ["mold", "cast"]]
    for parents, products in [(molds, casts), (casts, molds)]:
        for parent in parents:
            for product in rng.sample(products[1:], len(products) // 3):
                clash(parent, product)

    mask = torn_cast(new_mold(3000, molds[0]), casts[0])
    status, plan = ask(mask, tolerance_percent=0.1, size_mm=2900)
    assert status == 201, status
    ok("POST", f"/plans/{plan['id']}/approve")
    assert ask(mask, tolerance_percent=0, size_mm=1500)[0] == 422
    assert ask(mask, tolerance_percent=0, size_mm=90_000)[0] == 422


with running(copies=1):
    for search in [a_search_that_runs_out_of_leads, a_search_that_keeps_all_that_it_may,
                   eight_hard_searches_at_once, a_large_family_and_shelf, a_shelf_full_of_clashes]:
        empty_the_shelf()
        search()
