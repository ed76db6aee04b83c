#!/usr/bin/env python3
# Runs the built program, $PROGRAM, on a roll far larger than a small town's, and on the largest
# amounts. It checks the spec's three promises from what's printed, in exact arithmetic, and that
# adopting the amendments brings what was shown for them. Then it does so for a large town with
# districts and limited exemptions, and checks the installments of a large town with estimates.
import csv
import json
import os
import random
import re
import subprocess
import sys
from collections import Counter

PARCELS = int(sys.argv[1]) if len(sys.argv) > 1 else 100_000
TRILLION = 10**12


def run(command, *options, stderr=None):
    arguments = [os.environ["PROGRAM"], command, "budget.json", "parcels.csv", *options]
    done = subprocess.run(arguments, check=True, stdout=subprocess.PIPE, stderr=stderr, text=True)
    return done.stdout


def units(figure):
    """Counts a printed figure in its last decimal place."""
    return int(figure.replace("$", "").replace(",", "").replace(".", ""))


def rows(table):
    return [line.split() for line in table.splitlines() if not line.startswith("==")][1:]


def check_adoption(tables, count):
    """Compares the last section of the report with a run that adopts every amendment."""
    options = [word for at in range(count) for word in ("--adopt", f"A{at}")]
    _, funds, typical = map(rows, run("rates", *options).split("\n\n"))
    adopted = {fund: (rate, revenue, surplus) for fund, rate, _, revenue, surplus in funds}
    shown = {fund: (rate, revenue, surplus) for fund, _, rate, _, revenue, surplus in tables[-2]}
    assert shown == adopted
    assert [bill for _, bill, _ in tables[-1]] == [row[-1] for row in typical]


def check(values, needs, decimals, round_to, changes):
    """Each change is an amendment, and they take the funds in turn."""
    budget = {
        "town": "Large",
        "rate_decimals": decimals,
        "round_to": round_to,
        "installments": 4,
        "classes": [{"name": "Home"}],
        "funds": [{"name": f"F{at}", "needs": need} for at, need in enumerate(needs)],
        "amendments": [
            {"name": f"A{at}", "changes": {f"F{at % len(needs)}": change}}
            for at, change in enumerate(changes)
        ],
    }
    with open("budget.json", "w") as file:
        json.dump(budget, file)
    with open("parcels.csv", "w") as file:
        file.write("parcel,class,value,exemptions\n")
        file.writelines(f"P{at},Home,{value},\n" for at, value in enumerate(values))

    tables = [rows(table) for table in run("rates").split("\n\n")]
    report = tables[1]
    bills = list(csv.DictReader(run("bills").splitlines()))
    taxables = [units(bill["Taxable"]) for bill in bills]
    assert len(bills) == len(values) and len(report) == len(needs) + 1

    unit = 100 if round_to == "dollar" else 1
    divisor = 1000 * 10**decimals * unit

    def raised(rate):
        return sum((2 * taxable * rate + divisor) // (2 * divisor) * unit for taxable in taxables)

    for need, (fund, rate, _, revenue, _) in zip(needs, report):
        assert raised(units(rate) - 1) < need * 100 <= raised(units(rate)), fund
        assert units(revenue) == raised(units(rate)), fund
        assert units(revenue) == sum(units(bill[f"{fund} tax"]) for bill in bills), fund

    assert units(report[-1][3]) == sum(units(bill["Bill"]) for bill in bills)
    for bill in bills:
        assert units(bill["Bill"]) == sum(units(bill[f"Installment {n}"]) for n in range(1, 5))

    check_adoption(tables, len(changes))


def check_districts(values):
    """Fund Fn is paid by district Dn, but for the last, which is the whole town's."""
    districts = [f"D{at}" for at in range(6)]
    funds = [{"name": f"F{at}", "needs": 50 * len(values) + at} for at in range(7)]
    for fund, district in zip(funds, districts):
        fund["district"] = district
    senior_funds = ["F1", "F6"]
    budget = {
        "town": "Large",
        "rate_decimals": 4,
        "classes": [{"name": "Home"}],
        "districts": [{"name": name} for name in districts],
        "exemptions": [{"name": "Senior", "amount": 50_000, "funds": senior_funds}],
        "funds": funds,
        "amendments": [{"name": "Hose", "changes": {"F0": 85_000}}],
    }
    with open("budget.json", "w") as file:
        json.dump(budget, file)

    seniors = [random.random() < 0.2 for _ in values]
    areas = [[name for name in districts if random.random() < 0.3] for _ in values]

    def write_roll(seniors):
        with open("parcels.csv", "w") as file:
            file.write("parcel,class,value,exemptions,districts\n")
            for at, (value, is_senior, area) in enumerate(zip(values, seniors, areas)):
                file.write(f"P{at},Home,{value},{'Senior' * is_senior},{';'.join(area[::-1])}\n")

    def bills(*options):
        return list(csv.DictReader(run("bills", *options).splitlines()))

    def raised(taxables, rate):
        return [(2 * taxable * rate + 10**7) // (2 * 10**7) for taxable in taxables]

    write_roll(seniors)
    sections = run("rates").split("\n\n")
    report, area_rows = ([re.split("  +", row) for row in s.splitlines()[1:]] for s in sections[1:3])
    billed = bills()
    assert len(billed) == len(values) and len(report) == len(funds) + 1
    assert units(report[-1][2]) == sum(units(bill["Bill"]) for bill in billed)
    names = [" + ".join(area) or "Town only" for area in areas]
    assert names == [bill["Area"] for bill in billed]
    assert {name: units(count) for name, count, _ in area_rows} == Counter(names)

    for fund, (name, _, total, rate, _, revenue, _) in zip(funds, report):
        relief = 50_000 if name in senior_funds else 0
        taxables = [
            100 * max(value - relief * is_senior, 0)
            if "district" not in fund or fund["district"] in area
            else 0
            for value, is_senior, area in zip(values, seniors, areas)
        ]
        charges = raised(taxables, units(rate))
        assert taxables == [units(bill[f"{name} taxable"]) for bill in billed], name
        assert charges == [units(bill[f"{name} tax"]) for bill in billed], name
        assert units(total) == sum(taxables) and units(revenue) == sum(charges), name
        assert sum(raised(taxables, units(rate) - 1)) < fund["needs"] * 100 <= sum(charges), name

    # The amendment is to D0's fund, and changes no bill outside D0.
    for area, before, after in zip(areas, billed, bills("--adopt", "Hose")):
        assert "D0" in area or before == after

    # Without the exemption, the funds that it doesn't count for charge what they did.
    write_roll([False] * len(values))
    columns = [f"{fund['name']} tax" for fund in funds if fund["name"] not in senior_funds]
    for before, after in zip(billed, bills()):
        assert all(before[column] == after[column] for column in columns)


def check_estimates(values, estimates, need, count):
    """Compares a run with estimates, which are in cents, with the same run without them."""
    with open("parcels.csv", "w") as file:
        file.write("parcel,class,value,exemptions,estimate\n")
        for at, (value, cents) in enumerate(zip(values, estimates)):
            cell = f"{cents // 100}.{cents % 100:02}" if cents else ""
            file.write(f"P{at},Home,{value},,{cell}\n")

    def report_and_bills(has_estimates):
        budget = {
            "town": "Large",
            "rate_decimals": 4,
            "round_to": "dollar",
            "installments": count,
            "estimates": has_estimates,
            "classes": [{"name": "Home"}],
            "funds": [{"name": "F0", "needs": need}, {"name": "F1", "needs": need}],
        }
        with open("budget.json", "w") as file:
            json.dump(budget, file)
        with open("warnings", "w") as file:
            return run("rates"), list(csv.reader(run("bills", stderr=file).splitlines()))

    even_report, even_bills = report_and_bills(False)
    report, bills = report_and_bills(True)
    assert report == even_report and bills[0] == even_bills[0] and len(bills) == len(values) + 1

    excesses = []
    for estimate, even, bill in zip(estimates, even_bills[1:], bills[1:]):
        assert bill[:-count] == even[:-count]
        total, first, *later = map(units, bill[-count - 1 :])
        assert first == min(estimate, total) and first + sum(later) == total
        assert later == sorted(later, reverse=True) and 0 <= later[-1] >= later[0] - 1
        if estimate > total:
            excesses.append((bill[0], estimate - total))

    with open("warnings") as file:
        assert excesses == [(words[3], units(words[5])) for words in map(str.split, file)]


random.seed(1)
homes = [random.randrange(20_000, 900_000) for _ in range(PARCELS)]
check(homes, [PARCELS * each + 1 for each in (4000, 900, 350, 60, 5)], 4, "cent", [85_000] * 10)
check_districts(homes)
check_estimates(homes, [max(random.randrange(-500_00, 3000_00), 0) for _ in homes], PARCELS * 2000, 4)
check_estimates([TRILLION, "0.01", 1], [TRILLION * 100] * 2 + [1], TRILLION, 365)

for round_to in ("cent", "dollar"):
    check(["0.01"], [TRILLION, TRILLION], 6, round_to, [-TRILLION, -1])
    check([TRILLION] * 1000, [TRILLION, 1], 0, round_to, [-1, TRILLION - 1])
    check([TRILLION, "0.01"], [TRILLION, 1], 6, round_to, [-TRILLION, TRILLION - 1])
