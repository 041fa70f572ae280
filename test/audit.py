#!/usr/bin/env python3
"""Audits the built program's printed report, as a reader with only the inputs would.

The largest run has 10,000 schools, which is more than there are in Australia.
"""
import math
import os
import random
import re
import subprocess
import time
from decimal import Decimal
from fractions import Fraction

POLICY = """{
  "budget": %s, "reserve": 25000.75, "max_loss_per_student": 137.55, "base_per_student": 13557.13,
  "enrollment_weights": {"primary": 1, "secondary": 1.2567},
  "loading_weights": {"low_ses": 0.375},
  "allowances": {
    "small_primary": {"amount": 210345.5, "full_up_to": 15, "none_from": 300},
    "small_secondary": {"amount": 336552, "full_up_to": 100, "none_from": 700.5}
  }
}"""
SET_ASIDE, MAX_LOSS, BASE = Fraction("25000.75"), Fraction("137.55"), Fraction("13557.13")
ALLOWANCES = {
    "small_primary": (Fraction("210345.5"), 15, 300),
    "small_secondary": (Fraction(336552), 100, Fraction("700.5")),
}
HALF = Fraction(1, 2)


def written(number):
    return format(Decimal(number.numerator) / number.denominator, "f")


class School:
    def __init__(self, rng):
        primary = Fraction(rng.randint(1, rng.choice([300, 9000])), 10)
        secondary = Fraction(rng.choice([0, rng.randint(1, 200_000)]), 100)
        self.students = primary + secondary
        low_ses = rng.randint(0, math.floor(self.students))
        allowance = rng.choice(["", *ALLOWANCES])

        weighted = primary + secondary * Fraction("1.2567") + low_ses * Fraction("0.375")
        self.entitlement = BASE * weighted
        if allowance:
            amount, start, end = ALLOWANCES[allowance]
            self.entitlement += amount * min(1, max(0, (end - self.students) / (end - start)))

        self.last_year = Fraction(round(self.entitlement * rng.randint(88, 106)), 100)
        self.floor = max(0, math.ceil(self.last_year - MAX_LOSS * self.students))
        figures = (self.last_year, primary, secondary, Fraction(low_ses))
        self.row = ",".join(map(written, figures)) + "," + allowance

    def grant(self, cap):
        amount = self.entitlement
        if cap is not None:
            amount = min(amount, self.last_year + cap * self.students)
        return max(self.floor, math.floor(amount + HALF))


def number(text):
    """Reads "-$1,234.50", or the fraction in "$12.66… (exactly 38/3)"."""
    return Fraction(re.sub(r".*exactly |[$,)]", "", text))


def run(schools, budget):
    with open("policy.json", "w") as file:
        file.write(POLICY % written(budget))
    with open("schools.csv", "w") as file:
        file.write("school,last_year_grant,primary,secondary,low_ses,allowance\n")
        file.writelines(f"School {at},{school.row}\n" for at, school in enumerate(schools))

    command = [os.environ["PROGRAM"], "policy.json", "schools.csv"]
    started = time.monotonic()
    ran = subprocess.run(command, capture_output=True, encoding="utf-8")
    if len(schools) > 1000:
        print(f"{len(schools):,} schools took {time.monotonic() - started:.1f} s")
    assert ran.stderr == "", ran.stderr
    return ran.returncode, ran.stdout


def audit(schools, budget):
    code, report = run(schools, budget)
    spendable = budget - SET_ASIDE

    def found(pattern):
        return re.findall(f"^{pattern}$", report, re.MULTILINE)

    def cost(cap):
        return sum(school.grant(cap) for school in schools)

    assert list(map(number, found("  Entitlement +(.*)"))) == [s.entitlement for s in schools]
    grants = list(map(number, found(r"School \d+: (\S+), .*")))
    floors = sum(school.floor for school in schools)
    if floors > spendable:
        assert code == 1 and grants == []
        assert list(map(number, found("Shortfall +(.*)"))) == [floors - spendable]
        return

    assert code == 0
    [reserve] = map(number, found("Reserve +(.*)"))
    assert sum(grants) + reserve == budget and reserve >= SET_ASIDE
    by_row = {}
    for school, grant in zip(schools, grants):
        assert grant >= school.last_year - MAX_LOSS * school.students
        assert by_row.setdefault(school.row, grant) == grant

    if cost(None) <= spendable:
        assert found("Cap on gains: none.*") and grants == [s.grant(None) for s in schools]
        return

    [cap_text] = found(r"Cap on gains: (\S+) per student")
    [places] = map(int, found("Decimals needed to publish it: (.*)"))
    cap = number(cap_text)
    assert len(cap_text.partition(".")[2]) == places
    assert grants == [school.grant(cap) for school in schools]

    [limit] = map(number, found(r"The grants would overspend from a cap of (.*)\."))
    assert cost(limit) > spendable and cost(limit - Fraction(1, 10**40)) == sum(grants)
    if places > 0:
        scale = 10 ** (places - 1)
        for shorter in (math.floor(cap * scale), math.ceil(cap * scale)):
            assert cost(Fraction(shorter, scale)) != sum(grants)


def audit_budgets(count, seed):
    rng = random.Random(seed)
    schools = [School(rng) for _ in range(count)]
    schools += rng.choices(schools, k=count // 4)  # These are identical to others.
    least = sum(school.floor for school in schools) + SET_ASIDE
    most = sum(school.grant(None) for school in schools) + SET_ASIDE
    between = least + Fraction(rng.randint(0, int(most - least) * 100), 100)
    cent = Fraction(1, 100)
    for budget in (least - cent, least, between, most - cent, most):
        audit(schools, budget)


for small_seed in range(40):
    audit_budgets(1 + small_seed % 10, small_seed)
audit_budgets(8000, 0)
