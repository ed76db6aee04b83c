#!/usr/bin/env python3
# Runs the built program, $PROGRAM, on a roll far larger than a small town's, and on the largest
# amounts. It checks the spec's three promises from what's printed, in exact arithmetic, and that
# adopting the amendments brings what was shown for them.
import csv
import json
import os
import random
import subprocess
import sys

PARCELS = int(sys.argv[1]) if len(sys.argv) > 1 else 100_000
TRILLION = 10**12


def run(command, *options):
    arguments = [os.environ["PROGRAM"], command, "budget.json", "parcels.csv", *options]
    return subprocess.run(arguments, check=True, stdout=subprocess.PIPE, text=True).stdout


def units(figure):
    """Counts a printed figure in its last decimal place."""
    return int(figure.replace("$", "").replace(",", "").replace(".", ""))


def rows(table):
    return [line.split() for line in table.splitlines() if not line.startswith("==")][1:]


def check_adoption(tables, count):
    """Compares the last section of the report with a run that adopts every amendment."""
    options = [word for at in range(count) for word in ("--adopt", f"A{at}")]
    _, funds, typical = map(rows, run("rates", *options).split("\n\n"))
    adopted = {fund: (rate, revenue, surplus) for fund, rate, _, revenue, surplus in funds}
    shown = {fund: (rate, revenue, surplus) for fund, _, rate, _, revenue, surplus in tables[-2]}
    assert shown == adopted
    assert [bill for _, bill, _ in tables[-1]] == [row[-1] for row in typical]


def check(values, needs, decimals, round_to, changes):
    """Each change is an amendment, and they take the funds in turn."""
    budget = {
        "town": "Large",
        "rate_decimals": decimals,
        "round_to": round_to,
        "installments": 4,
        "classes": [{"name": "Home"}],
        "funds": [{"name": f"F{at}", "needs": need} for at, need in enumerate(needs)],
        "amendments": [
            {"name": f"A{at}", "changes": {f"F{at % len(needs)}": change}}
            for at, change in enumerate(changes)
        ],
    }
    with open("budget.json", "w") as file:
        json.dump(budget, file)
    with open("parcels.csv", "w") as file:
        file.write("parcel,class,value,exemptions\n")
        file.writelines(f"P{at},Home,{value},\n" for at, value in enumerate(values))

    tables = [rows(table) for table in run("rates").split("\n\n")]
    report = tables[1]
    bills = list(csv.DictReader(run("bills").splitlines()))
    taxables = [units(bill["Taxable"]) for bill in bills]
    assert len(bills) == len(values) and len(report) == len(needs) + 1

    unit = 100 if round_to == "dollar" else 1
    divisor = 1000 * 10**decimals * unit

    def raised(rate):
        return sum((2 * taxable * rate + divisor) // (2 * divisor) * unit for taxable in taxables)

    for need, (fund, rate, _, revenue, _) in zip(needs, report):
        assert raised(units(rate) - 1) < need * 100 <= raised(units(rate)), fund
        assert units(revenue) == raised(units(rate)), fund
        assert units(revenue) == sum(units(bill[f"{fund} tax"]) for bill in bills), fund

    assert units(report[-1][3]) == sum(units(bill["Bill"]) for bill in bills)
    for bill in bills:
        assert units(bill["Bill"]) == sum(units(bill[f"Installment {n}"]) for n in range(1, 5))

    check_adoption(tables, len(changes))


random.seed(1)
homes = [random.randrange(20_000, 900_000) for _ in range(PARCELS)]
check(homes, [PARCELS * each + 1 for each in (4000, 900, 350, 60, 5)], 4, "cent", [85_000] * 10)

for round_to in ("cent", "dollar"):
    check(["0.01"], [TRILLION, TRILLION], 6, round_to, [-TRILLION, -1])
    check([TRILLION] * 1000, [TRILLION, 1], 0, round_to, [-1, TRILLION - 1])
    check([TRILLION, "0.01"], [TRILLION, 1], 6, round_to, [-TRILLION, TRILLION - 1])
