#!/usr/bin/env python3
"""Runs large cases through the built program, and checks them against Python's exact fractions."""
import csv
import json
import os
import random
import subprocess
import tempfile
from collections import Counter
from datetime import date, timedelta
from decimal import Decimal
from fractions import Fraction
from pathlib import Path
from string import ascii_uppercase

TERRITORIES = [a + b for a in ascii_uppercase for b in ascii_uppercase][:200]
COLUMNS = {"song": "Title", "territory": "Country", "period": "Month", "amount": "Net"}
FILE = {"file": "rows.csv", "columns": COLUMNS}


def day(number):
    return str(date(2024, 1, 1) + timedelta(number))


def line(song, territory, number, cents):
    return {"song": song, "territory": territory, "date": day(number), "amount": cents / 100}


def run(case, seconds=None, table=None):
    """Pipes a case in, or if there's a table, saves the case beside a rows.csv that holds it."""
    with tempfile.TemporaryDirectory() as folder:
        source, piped = "-", json.dumps(case)
        if table is not None:
            source, piped = Path(folder, "case.json"), ""
            source.write_text(json.dumps(case))
            with open(Path(folder, FILE["file"]), "w", newline="") as file:
                csv.writer(file).writerows(table)
        done = subprocess.run(
            [os.environ["PROGRAM"], "--json", source],
            input=piped, text=True, capture_output=True, timeout=seconds,
        )

    return done.returncode, done.stdout, done.stderr


def report_for(case, seconds=None, table=None):
    code, output, error = run(case, seconds, table)
    assert code == 0, error
    report = json.loads(output, parse_float=Decimal)
    for song in report["songs"]:
        assert sum(each["balance"] for each in song["lines"]) == 0
    return report


def check_due(report, expected):
    (song,) = report["songs"]
    due = {each["account"]["person"]: int(each["due"] * 100) for each in song["lines"]}
    for name in due.keys() | expected.keys():
        assert abs(due[name] - expected[name]) < 1, name


def balances_in(report):
    return {each["account"]["person"]: each["balance"] * 100 for each in report["balances"]}


def two_years_of_daily_statements():
    """Theo gets a third from the second year on, and Mara's publisher takes a cut in AB."""
    statements, expected = [], Counter()
    for number in range(730):
        for at, territory in enumerate(TERRITORIES):
            cents = (number * 7 + at) % 5
            statements.append(line("A", territory, number, cents))
            theo = Fraction(cents, 3) if number >= 365 else 0
            cut = (cents - theo) * Fraction(15, 100) if territory == "AB" else 0
            expected.update({"Theo": theo, "Pub": cut, "Mara": cents - theo - cut})

    alone = {"owners": {"Mara": "100%"}}
    shared = {"scope": {"from": day(365)}, "owners": {"Mara": "2/3", "Theo": "1/3"}}
    deal = {"scope": {"territories": ["AB"]}, "cuts": {"Pub": "15%"}}
    report = report_for({
        "old": {"splits": {"A": [alone]}, "deals": {"Mara": [deal]}},
        "new": {"splits": {"A": [{**alone, "scope": {"through": day(364)}}, shared]}},
        "statements": statements,
        "forecast": [line("A", "AB", 1100 + number, 1000) for number in range(365)],
    })
    check_due(report, expected)
    assert report["unsettled"] == []


def a_thousand_samples_deep():
    splits, expected, cents = {}, Counter(), Fraction(10**11)
    for at in range(1000):
        splits[f"S{at}"] = [{"owners": {f"W{at}": "1/97"}, "samples": {f"S{at + 1}": "96/97"}}]
        expected[f"W{at}"] = cents / 97
        cents -= cents / 97

    expected["Theo"] = cents
    check_due(report_for({
        "old": {"splits": {**splits, "S1000": [{"owners": {"Mara": "100%"}}]}},
        "new": {"splits": {"S1000": [{"owners": {"Theo": "100%"}}]}},
        "statements": [line("S0", "US", 0, 10**11)],
    }), expected)


def a_ring_of_publishers():
    """Each takes a cut from the last, which only loops once they do so in the same territory."""
    deals = {
        f"P{at}": [{
            "songs": [f"S{at}", "Hit"],
            "scope": {"territories": [territory], "from": day(at)},
            "cuts": {f"P{(at + 1) % len(TERRITORIES)}": "10%"},
        }]
        for at, territory in enumerate(TERRITORIES)
    }
    report_for({"old": {"deals": deals}, "statements": []})

    for (deal,) in deals.values():
        deal["scope"]["territories"].append("ZZ")
    code, output, error = run({"old": {"deals": deals}, "statements": []})
    assert (code, output) == (1, "")
    assert error.endswith(f'a loop for "Hit" in ZZ on {day(199)}\n'), error


def two_publishers_of_one_catalog():
    """Each is the other's sub-publisher in half of the world, for a long list of songs."""
    songs = [f"S{at}" for at in range(20_000)]

    def deal(territories, publisher):
        return {"songs": songs, "scope": {"territories": territories}, "cuts": {publisher: "10%"}}

    report = report_for({
        "old": {
            "splits": {"S777": [{"owners": {"P": "100%"}}]},
            "deals": {"P": [deal(TERRITORIES[:100], "Q")], "Q": [deal(TERRITORIES[100:], "P")]},
        },
        "statements": [line("S777", TERRITORIES[at], 0, 1000) for at in (0, 100)],
    }, seconds=20)
    check_due(report, {"P": 1900, "Q": 100})
    assert report["unmatched"] == {
        "songs": sorted(set(songs) - {"S777"}),
        "territories": TERRITORIES[1:100] + TERRITORIES[101:],
    }


def a_catalog_from_a_distributors_file():
    """Theo gets a third of each song from its own day on, and a deal names every territory."""
    songs, rows, rate, rng = 500, 100_000, "1.0812345678", random.Random(1)
    periods = {"2024-Q1": (0, 91), "2024-Q2": (91, 182), "2024-02": (31, 60), day(70): (70, 71)}
    table, income, theo = [["Net", "Title", "Store", "Country", "Month"]], Counter(), Counter()
    for _ in range(rows):
        at, period = rng.randrange(songs), rng.choice(list(periods))
        amount = f"{rng.randrange(-10**19, 10**20)}E-20"
        table.append([amount, f"S{at}", 'Hum, "Inc."', rng.choice(TERRITORIES), period])
        cents, (first, end) = 100 * Fraction(amount) * Fraction(rate), periods[period]
        income[f"S{at}"] += cents
        theo[f"S{at}"] += cents * max(end - max(first, at), 0) / (end - first) / 3

    def splits(at):
        shared = {"scope": {"from": day(at)}, "owners": {"Mara": "2/3", "Theo": "1/3"}}
        return [{"scope": {"through": day(at - 1)}, "owners": {"Mara": "100%"}}, shared]

    case = {
        "old": {
            "splits": {f"S{at}": [{"owners": {"Mara": "100%"}}] for at in range(songs)},
            "deals": {"Mara": [{"scope": {"territories": TERRITORIES}, "cuts": {"Pub": "10%"}}]},
        },
        "new": {"splits": {f"S{at}": splits(at) for at in range(songs)}},
        "statement_files": [{**FILE, "rate": rate}],
    }
    report = report_for(case, seconds=30, table=table)
    total = Decimal(round(sum(income.values()))) / 100
    assert report["files"] == [{"file": "rows.csv", "rows": rows, "amount": total}]
    assert len(report["songs"]) == songs
    for song in report["songs"]:
        cents, third = income[song["song"]], theo[song["song"]]
        assert song["income"] * 100 == round(cents)
        for column in ("paid", "due"):
            assert sum(each[column] for each in song["lines"]) == song["income"]
        expected = {"Pub": (cents - third) / 10, "Mara": (cents - third) * 9 / 10}
        check_due({"songs": [song]}, {**expected, "Theo": third} if third else expected)


def one_song_out_of_a_catalog():
    """Only S7 has splits, and some 20,000 other songs are skipped."""
    rng = random.Random(2)
    table, rows, cents = [["Title", "Country", "Month", "Net"]], Counter(), Counter()
    for at in range(100_000):
        song = f"S{rng.randrange(20_000)}" if at % 10 else "S7"
        amount = f"{rng.randrange(-10**19, 10**20)}E-20"
        table.append([song, rng.choice(TERRITORIES), "2024-Q1", amount])
        rows[song] += 1
        cents[song] += 108 * Fraction(amount)

    report = report_for({
        "old": {"splits": {"S7": [{"owners": {"Mara": "100%"}}]}},
        "new": {"splits": {"S7": [{"owners": {"Mara": "2/3", "Theo": "1/3"}}]}},
        "statement_files": [{**FILE, "rate": "1.08", "skip_other_songs": True}],
    }, seconds=30, table=table)
    total = Decimal(round(sum(cents.values()))) / 100
    assert report["files"] == [{"file": "rows.csv", "rows": 100_000, "amount": total}]
    assert report["skipped"] == [
        {"song": song, "rows": rows[song], "amount": Decimal(round(cents[song])) / 100}
        for song in sorted(rows.keys() - {"S7"})
    ]
    check_due(report, {"Mara": cents["S7"] * 2 / 3, "Theo": cents["S7"] / 3})


def sub_publishers_who_list_their_territories():
    """Each of 50 songs gains a sixth writer, and has a row for each territory in each of 60 months."""
    old, new, deals, expected = {}, {}, {}, {}
    for song in range(50):
        writers = [f"W{song}.{at}" for at in range(6)]
        old[f"S{song}"] = [{"owners": {writer: "1/5" for writer in writers[:5]}}]
        new[f"S{song}"] = [{"owners": {writer: "1/6" for writer in writers}}]
        for writer in writers:
            publisher, sub = f"Pub {writer}", f"Sub {writer}"
            deals[writer] = [{"cuts": {publisher: "25%"}}]
            deals[publisher] = [{"scope": {"territories": TERRITORIES}, "cuts": {sub: "15%"}}]
            cents = (1500, 425, 75) if writer == writers[5] else (-300, -85, -15)
            expected.update(zip((writer, publisher, sub), cents))

    months = [f"{year}-{month:02}" for year in range(2022, 2027) for month in range(1, 13)]
    rows = [[song, place, month, "0.01"] for song in old for place in TERRITORIES for month in months]
    report = report_for({
        "old": {"splits": old, "deals": deals},
        "new": {"splits": new},
        "statement_files": [FILE],
    }, seconds=10, table=[list(COLUMNS.values()), *rows])
    assert [song["income"] for song in report["songs"]] == [120] * 50
    assert balances_in(report) == expected


def forty_publishers_who_list_their_catalogs():
    """Each collects for the others in its five home territories, and a song is in three catalogs."""
    rng, catalogs = random.Random(3), [[] for _ in range(40)]
    for song in range(9999):
        for publisher in rng.sample(range(40), 3):
            catalogs[publisher].append(f"S{song}")
    for catalog in catalogs[:3]:
        catalog.append("Tide")

    deals = {
        f"P{giver}": [
            {
                "songs": catalog,
                "scope": {"territories": TERRITORIES[5 * other:5 * other + 5]},
                "cuts": {f"P{other}": "15%"},
            }
            for other in range(40) if other != giver
        ]
        for giver, catalog in enumerate(catalogs)
    }
    case = {
        "old": {
            "splits": {"Tide": [{"owners": {"Mara": "100%"}}]},
            "deals": {**deals, "Mara": [{"cuts": {"P0": "25%"}}]},
        },
        "new": {"splits": {"Tide": [{"owners": {"Mara": "50%", "Theo": "50%"}}]}},
        "statements": [line("Tide", TERRITORIES[5], 0, 80_000)],
    }
    expected = {"Mara": -30_000, "P0": -8500, "P1": -1500, "Theo": 40_000}
    assert balances_in(report_for(case, seconds=10)) == expected

    # P0 and P1 now collect for each other in one territory.
    deals["P1"][0]["scope"]["territories"].append(TERRITORIES[5])
    code, output, error = run(case, seconds=10)
    assert (code, output) == (1, "")
    assert "which is a loop" in error and error.endswith(f" in {TERRITORIES[5]}\n"), error

    # That's no loop if they do so for different songs, but each song has to be searched.
    deals["P1"][0]["songs"] = sorted(set(catalogs[1]) - set(catalogs[0]))
    assert balances_in(report_for(case, seconds=20)) == expected


two_years_of_daily_statements()
a_catalog_from_a_distributors_file()
one_song_out_of_a_catalog()
a_thousand_samples_deep()
a_ring_of_publishers()
two_publishers_of_one_catalog()
sub_publishers_who_list_their_territories()
forty_publishers_who_list_their_catalogs()
