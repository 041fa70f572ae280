#!/usr/bin/env python3
"""Audits the built program's printed report, as a reader with only the inputs would.

Every figure that's printed, and every reason, is worked out again here. The largest runs
have 10,000 schools, which is more than there are in Australia.
"""
import copy
import math
import os
import random
import re
import subprocess
import time
from collections import namedtuple
from decimal import Decimal
from fractions import Fraction

POLICY = """{
  %s"budget": %s, "reserve": 25000.75, "max_loss_per_student": 137.55, "base_per_student": 13557.13,
  "enrollment_weights": {"primary": 1, "secondary": 1.2567},
  "loading_weights": {"low_ses": 0.375},
  "allowances": {
    "small_primary": {"amount": 210345.5, "full_up_to": 15, "none_from": 300},
    "small_secondary": {"amount": 336552, "full_up_to": 100, "none_from": 700.5}
  }
}"""
SET_ASIDE, MAX_LOSS, BASE = Fraction("25000.75"), Fraction("137.55"), Fraction("13557.13")
ALLOWANCES = {
    "small_primary": (Fraction("210345.5"), 15, 300),
    "small_secondary": (Fraction(336552), 100, Fraction("700.5")),
}
WEIGHTS = {"primary": 1, "secondary": Fraction("1.2567"), "low_ses": Fraction("0.375")}
HALF = Fraction(1, 2)
NUMBER = r"-?\$?\d(?:[\d,]*\d)?(?:\.\d+)?(?:/\d+|…)?"
REASONS = {
    "protected": ("protected", "the floor, which is above the entitlement"),
    "entitled": ("at entitlement", "the entitlement, to the nearest dollar"),
    "capped": ("capped", "the capped amount, to the nearest dollar"),
    "cut to floor": ("capped", "the floor, which is above the capped amount"),
    "limited": ("limited", "the limit"),
    "held at floor": ("held at floor", "the floor, which is above the limit"),
    "new": ("new", "the entitlement, to the nearest dollar"),
    "closed": ("closed", "as the school has closed"),
}
reasons_seen = set()


def nearest(amount):
    return math.floor(amount + HALF)


def written(number):
    return format(Decimal(number.numerator) / number.denominator, "f")


def exactly(words, *values):
    """A line whose last number is given again as a fraction, if its decimals never end."""
    if (values[-1] * 10**40).denominator == 1:
        return words, *values
    return f"{words} (exactly #)", *values, values[-1]


def signed(change):
    return "+#" if change > 0 else "#"


def weighted_amount(counts):
    return BASE * sum(count * weight for count, weight in zip(counts, WEIGHTS.values()))


def allowance_at(name, students):
    if not name:
        return 0
    amount, start, end = ALLOWANCES[name]
    return amount * min(1, max(0, (end - students) / (end - start)))


# A row of the schools file, without its name. There's a count for each of WEIGHTS, and
# earlier_students is None if the file leaves out that column.
Figures = namedtuple("Figures", "last_year earlier_students counts allowance")


def draw_figures(rng, has_two_years):
    kind = "continuing"
    if has_two_years:
        [kind] = rng.choices(["continuing", "new", "closed"], [8, 1, 1])

    primary = Fraction(rng.randint(1, rng.choice([300, 9000])), 10)
    secondary = Fraction(rng.choice([0, rng.randint(1, 200_000)]), 100)
    percent = 100
    if has_two_years:
        percent = rng.choice([100, rng.randint(90, 110), rng.randint(1, 300)])
    earlier = (primary + secondary) * percent / 100
    if kind == "closed":
        primary = secondary = Fraction(0)

    counts = (primary, secondary, Fraction(rng.randint(0, math.floor(primary + secondary))))
    allowance = rng.choice(["", *ALLOWANCES])

    # Last year's grant is near what the formula would have given then.
    if kind == "new":
        usual = earlier = Fraction(0)
    elif kind == "closed":
        usual = BASE * earlier
    else:
        usual = weighted_amount(counts) * percent / 100 + allowance_at(allowance, earlier)
    last_year = Fraction(round(usual * rng.randint(88, 106)), 100)
    return Figures(last_year, earlier if has_two_years else None, counts, allowance)


class School:
    """Works out what one school is due, and each line that explains it, from its figures."""

    def __init__(self, figures, max_grant):
        self.figures, self.max_grant = figures, max_grant
        self.last_year, self.earlier_students, self.counts, self.allowance = figures
        numbers = (self.last_year, self.earlier_students, *self.counts)
        self.row = ",".join(written(n) for n in numbers if n is not None) + "," + self.allowance

        primary, secondary, _ = self.counts
        self.students = primary + secondary
        if self.students == 0:
            self.kind, self.entitlement = "closed", 0
        else:
            self.kind = "new" if self.earlier_students == 0 else "continuing"
            allowance = allowance_at(self.allowance, self.students)
            self.entitlement = weighted_amount(self.counts) + allowance

        self.find_floor()
        self.limit = math.floor(max_grant * self.students) if max_grant else math.inf

    def find_floor(self):
        if self.kind != "continuing":
            self.floor = nearest(self.entitlement)
            return

        self.baseline = self.last_year
        if self.earlier_students:
            old = allowance_at(self.allowance, self.earlier_students)
            new = allowance_at(self.allowance, self.students)
            if self.last_year < old:
                old = new = 0
            self.unscaled = old, new
            self.baseline = (self.last_year - old) * self.students / self.earlier_students + new
        self.floor = max(0, math.ceil(self.baseline - MAX_LOSS * self.students))

    def twin(self):
        """Returns an identical school, whose figures are written with more zeros."""
        twin = copy.copy(self)
        *cells, allowance = self.row.split(",")
        longer = ["0" + cell + ("0" if "." in cell else ".00") for cell in cells]
        twin.row = ",".join([*longer, allowance])
        return twin

    def grant_without_limit(self, cap):
        amount = self.entitlement
        if cap is not None and self.kind == "continuing":
            amount = min(amount, self.baseline + cap * self.students)
        return max(self.floor, nearest(amount))

    def grant(self, cap):
        usual = self.grant_without_limit(cap)
        return max(self.limit, self.floor) if usual > self.limit else usual

    def reason(self, cap):
        if self.kind != "continuing":
            return self.kind
        grant, entitlement = self.grant(cap), nearest(self.entitlement)
        if grant >= self.limit and grant < self.grant_without_limit(cap):
            return "limited" if grant == self.limit else "held at floor"
        if grant >= entitlement:
            return "protected" if grant > entitlement else "entitled"
        is_capped_amount = grant == nearest(self.baseline + cap * self.students)
        return "capped" if is_capped_amount else "cut to floor"

    def lines_up_to_floor(self):
        yield "Students #", self.students
        if self.kind == "closed":
            yield "Last year #, for an enrollment of #", self.last_year, self.earlier_students
            yield "Floor #, as the school has closed", 0
            return

        yield from self.lines_of_entitlement()
        if self.kind == "new":
            yield "Floor #, as a new school gets its entitlement", self.floor
            return

        yield from self.lines_of_baseline()
        least = self.baseline - MAX_LOSS * self.students
        working = (self.baseline, self.students, MAX_LOSS, least)
        if least == self.floor:
            yield "Floor # - # × # = #", *working
        else:
            yield "Floor # - # × # = #, raised to #", *working, self.floor

    def lines_of_entitlement(self):
        yield exactly("Entitlement #", self.entitlement)
        for (name, weight), count in zip(WEIGHTS.items(), self.counts):
            if count:
                yield f"{name} # × # × # = #", count, weight, BASE, count * weight * BASE

        if self.allowance:
            amount, start, end = ALLOWANCES[self.allowance]
            if self.students <= start:
                yield "allowance #, in full up to # students", amount, start
            elif self.students >= end:
                yield "allowance #, as it ends at # students", 0, end
            else:
                due = amount * (end - self.students) / (end - start)
                working = (amount, end, self.students, end, start, due)
                yield "allowance # × (# - #) / (# - #) = #", *working

    def lines_of_baseline(self):
        if self.earlier_students is None:
            yield "Last year #", self.last_year
            return

        yield "Last year #, for an enrollment of #", self.last_year, self.earlier_students
        old, new = self.unscaled
        growth = (self.students, self.earlier_students)
        if old == new == 0:
            yield exactly("Baseline # × # / # = #", self.last_year, *growth, self.baseline)
        else:
            working = (self.last_year, old, *growth, new, self.baseline)
            yield exactly("Baseline (# - #) × # / # + # = #", *working)

    def lines_of_floor(self, at):
        yield "School #: a floor of #", at, self.floor
        yield from self.lines_up_to_floor()

    def lines_of_grant(self, at, cap):
        grant, reason = self.grant(cap), self.reason(cap)
        reasons_seen.add(reason)
        label, words = REASONS[reason]
        yield f"School #: #, {label}", at, grant
        yield from self.lines_up_to_floor()
        if cap is not None and self.kind == "continuing":
            amount = self.baseline + self.students * cap
            yield "Capped amount # + # × # = #", self.baseline, self.students, cap, amount
        if reason in ("limited", "held at floor"):
            working = (self.students, self.max_grant, self.students * self.max_grant)
            if working[-1] == self.limit:
                yield "Limit # × # = #", *working
            else:
                yield "Limit # × # = #, lowered to #", *working, self.limit
        yield f"Grant #, {words}", grant

        change = grant - self.last_year
        if self.kind != "continuing" or self.baseline == self.last_year:
            yield f"Change {signed(change)}", change
        else:
            enrollment, rest = self.baseline - self.last_year, grant - self.baseline
            parts = f"{signed(enrollment)} for enrollment, {signed(rest)} for the transition"
            yield f"Change {signed(change)}: {parts}", change, enrollment, rest


def number(text):
    """Reads "-$1,234.50", or the fraction in "$12.66… (exactly 38/3)"."""
    return Fraction(re.sub(r".*exactly |[$,)]", "", text))


def shows(text, value):
    """A number is exact, unless it ends in "…", and then its digits are right as far as they go."""
    if not text.endswith("…"):
        return number(text) == value
    step = Fraction(1, 10 ** len(text[:-1].partition(".")[2]))
    return text.startswith("-") == (value < 0) and 0 < abs(value) - abs(number(text[:-1])) < step


def check(paragraph, expected):
    """Each expected line is its words, with a # for each number, and then those numbers."""
    lines, expected = paragraph.splitlines(), list(expected)
    assert len(lines) == len(expected), (paragraph, expected)
    for line, (words, *values) in zip(lines, expected):
        assert " ".join(re.sub(NUMBER, "#", line).split()) == words, (line, words)
        assert all(map(shows, re.findall(NUMBER, line), values)), (line, values)


def run(schools, budget):
    with open("policy.json", "w") as file:
        max_grant = schools[0].max_grant
        field = f'"max_grant_per_student": {written(max_grant)}, ' if max_grant else ""
        file.write(POLICY % (field, written(budget)))
    with open("schools.csv", "w") as file:
        optional = "" if schools[0].earlier_students is None else "last_year_students,"
        file.write(f"school,last_year_grant,{optional}primary,secondary,low_ses,allowance\n")
        file.writelines(f"School {at},{school.row}\n" for at, school in enumerate(schools))

    command = [os.environ["PROGRAM"], "policy.json", "schools.csv"]
    started = time.monotonic()
    ran = subprocess.run(command, capture_output=True, encoding="utf-8")
    if len(schools) > 1000:
        print(f"{len(schools):,} schools took {time.monotonic() - started:.1f} s")
    return ran.returncode, ran.stdout, ran.stderr


class Report:
    """A printed report: the paragraphs of its summary, and then a section for each school."""

    def __init__(self, text, school_count):
        self.text = text
        paragraphs = text.split("\n\n")
        self.summary, self.sections = paragraphs[:-school_count], paragraphs[-school_count:]
        self.grants = self.numbers(r"School \d+: (\S+), .*")
        self.cap_texts = self.found(r"Cap on gains: (\S+) per student")
        self.cap = number(self.cap_texts[0]) if self.cap_texts else None

    def found(self, pattern):
        return re.findall(f"^{pattern}$", self.text, re.MULTILINE)

    def numbers(self, pattern):
        return list(map(number, self.found(pattern)))


def counted(schools):
    return "# school" if len(schools) == 1 else "# schools"


def cost(schools, cap):
    return sum(school.grant(cap) for school in schools)


def check_shortfall(report, schools, budget):
    floors = sum(school.floor for school in schools)
    shortfall = floors + SET_ASIDE - budget
    assert report.grants == []
    assert report.numbers("Shortfall +(.*)") == [shortfall]
    [_, accounts] = report.summary
    check(accounts, [
        (f"Floors of {counted(schools)} #", len(schools), floors),
        ("Reserve set aside #", SET_ASIDE),
        ("Budget #", budget),
        ("Shortfall #", shortfall),
    ])
    for at, school in enumerate(schools):
        check(report.sections[at], school.lines_of_floor(at))


def check_grants(grants, schools):
    """These are the promises to each school, which hold whatever the cap."""
    by_figures = {}
    for school, grant in zip(schools, grants):
        if school.kind == "continuing":
            assert grant >= school.baseline - MAX_LOSS * school.students
        else:
            assert grant == (nearest(school.entitlement) if school.kind == "new" else 0)
        assert grant <= school.limit or grant == school.floor
        assert by_figures.setdefault(school.figures, grant) == grant


def check_accounts(accounts, report, schools, budget):
    spent = sum(report.grants)
    [reserve] = report.numbers("Reserve +(.*)")
    assert spent + reserve == budget and reserve >= SET_ASIDE
    check(accounts, [
        ("Budget #", budget),
        (f"Grants to {counted(schools)} #", len(schools), spent),
        ("Reserve #", reserve),
        ("set aside #", SET_ASIDE),
        ("unspent #", budget - SET_ASIDE - spent),
    ])


def check_transfers(transfers, report, schools):
    """This sorts the schools by their printed grants, as a check on School.reason too."""
    excesses, limited, at_floor = [], [], []
    for school, grant in zip(schools, report.grants):
        usual, entitlement = school.grant_without_limit(report.cap), nearest(school.entitlement)
        if grant == school.limit < usual:
            limited.append(entitlement - grant)
        elif school.floor > school.limit and grant < usual:
            at_floor.append(entitlement - grant)
        else:
            assert grant == usual
            excesses.append(grant - entitlement)

    def if_any(words, count, *dollars):
        return [(words, count, *dollars)] if count > 0 else []

    above, below = [e for e in excesses if e > 0], [-e for e in excesses if e < 0]
    new, closed = (sum(school.kind == kind for school in schools) for kind in ("new", "closed"))
    check(transfers, [
        ("Protected # # above entitlement", len(above), sum(above)),
        ("Capped # # below entitlement", len(below), sum(below)),
        *if_any("Limited # # below entitlement", len(limited), sum(limited)),
        *if_any("Held at floor # # below entitlement", len(at_floor), sum(at_floor)),
        ("At entitlement #", excesses.count(0) - new - closed),
        *if_any("New #", new),
        *if_any("Closed #", closed),
    ])


def check_rule(rule, schools, cap):
    """Checks the lines about limits, which follow the two that every report has."""
    lines = []
    if max_grant := schools[0].max_grant:
        lines.append(("A limited school gets # per student instead, rounded down.", max_grant))
    if any(school.reason(cap) == "held at floor" for school in schools):
        words = "A school that is held at floor gets its floor, as that is above its limit."
        lines.append((words,))
    check("\n".join(rule.splitlines()[2:]), lines)


def check_no_cap(report, schools):
    why = ", as the budget pays for every entitlement and floor"
    assert report.found("Cap on gains: none(.*)") == [" is needed" if schools[0].max_grant else why]
    assert report.grants == [school.grant(None) for school in schools]


def check_cap(report, schools, spendable):
    cap, spent = report.cap, sum(report.grants)
    [cap_text] = report.cap_texts
    [places] = map(int, report.found("Decimals needed to publish it: (.*)"))
    assert len(cap_text.partition(".")[2]) == places
    assert report.grants == [school.grant(cap) for school in schools]

    [threshold] = report.numbers(r"The grants would overspend from a cap of (.*)\.")
    assert cost(schools, threshold) > spendable
    assert cost(schools, threshold - Fraction(1, 10**40)) == spent
    assert cost(schools, cap + Fraction(1, 10**places)) > spendable
    if places > 0:
        scale = 10 ** (places - 1)
        for shorter in (math.floor(cap * scale), math.ceil(cap * scale)):
            assert cost(schools, Fraction(shorter, scale)) != spent


def check_allocation(report, schools, budget):
    [accounts, _, transfers, rule] = report.summary
    cap, spendable = report.cap, budget - SET_ASIDE
    check_grants(report.grants, schools)
    check_accounts(accounts, report, schools, budget)
    check_transfers(transfers, report, schools)
    check_rule(rule, schools, cap)
    for at, school in enumerate(schools):
        check(report.sections[at], school.lines_of_grant(at, cap))

    assert bool(report.found("The cap is below zero.*")) == (cap is not None and cap < 0)
    if cost(schools, None) <= spendable:
        check_no_cap(report, schools)
    else:
        check_cap(report, schools, spendable)


def audit(schools, budget):
    code, printed, errors = run(schools, budget)
    if budget < SET_ASIDE:  # This is a cent too little when every school has closed.
        refusal = "school-funding: policy.json: the reserve is more than the budget\n"
        assert (code, printed, errors) == (2, "", refusal)
        return

    assert errors == "", errors
    report = Report(printed, len(schools))
    entitlements = [school.entitlement for school in schools if school.kind != "closed"]
    assert report.numbers("  Entitlement +(.*)") == entitlements
    if sum(school.floor for school in schools) > budget - SET_ASIDE:
        assert code == 1
        check_shortfall(report, schools, budget)
    else:
        assert code == 0
        check_allocation(report, schools, budget)


def audit_budgets(count, seed, has_two_years, max_grant):
    rng = random.Random(seed)
    schools = [School(draw_figures(rng, has_two_years), max_grant) for _ in range(count)]
    schools += [school.twin() for school in rng.choices(schools, k=count // 4)]
    least = sum(school.floor for school in schools) + SET_ASIDE
    most = cost(schools, None) + SET_ASIDE
    between = least + Fraction(rng.randint(0, int(most - least) * 100), 100)
    cent = Fraction(1, 100)
    for budget in (least - cent, least, between, most - cent, most):
        audit(schools, budget)


def audit_files(has_two_years, max_grant=None):
    for small_seed in range(40):
        audit_budgets(1 + small_seed % 10, small_seed, has_two_years, max_grant)
    audit_budgets(8000, 0, has_two_years, max_grant)
    unseen = set(REASONS) - reasons_seen
    impossible = set() if has_two_years else {"new", "closed"}
    impossible |= set() if max_grant else {"limited", "held at floor"}
    assert unseen == impossible, unseen


if __name__ == "__main__":
    audit_files(has_two_years=False)
