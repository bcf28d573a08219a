"""Compares what the C billing job, whose path is the argument, takes to check large plans and their plainer twins."""
import math
import random
import re
import sys
import unittest
from concurrent.futures import ThreadPoolExecutor
from datetime import date, timedelta

from measure import billing

PROGRAM = sys.argv.pop(1)
SWITCHES = range(100, 300)
CLEAN = ["no loops or unreachable rules"]


def national(redirects=50_000):
    """Returns large.py's plan without its faults, as the lines under each switch's headings. The shared ones are at 0."""
    rng = random.Random(1)
    areas = rng.sample(range(500_000, 1_000_000), redirects * 2 // 5)
    forwarded = rng.sample(range(10**9), redirects)
    plan = {0: {
        "numbers": ["44 12 type national", *(f"{area} 12 type international" for area in areas)],
        "table national": [
            "00 14 strip 2 done",
            *(f"08{number:09} 11 strip 11 add 02{i:09} to national" for i, number in enumerate(forwarded)),
            "0 11 strip 1 add 44 done",
        ],
    }}
    for s in SWITCHES:
        codes = [f"{200 + code} 3 strip 3 add 5550{code:03} type internal to public" for code in range(100)]
        plan[s] = {
            f"switch s{s}": ["origin street to public", "origin office to office"],
            "numbers": [f"44{s} 12 type local"],
            "table public": [f"2-9 7 add 44{s} done", "any any to national"],
            "table office": ["9 any strip 1 to public", *codes],
        }
    return plan


def lines_of(plan):
    return [(s, line) for s in plan for heading, lines in plan[s].items() for line in [heading, *lines]]


def day(year, later):
    return date(year, 1, 1) + timedelta(later)


def in_each_order(rng, items):
    return [list(items), list(reversed(items)), rng.sample(items, len(items))]


class Costs(unittest.TestCase):
    def check(self, plan):
        """Returns the report, which may take at most ten times the twin's time and five times its memory."""
        text = "\n".join(line for _, line in lines_of(plan))
        _, twin_time, twin_memory = billing(PROGRAM, "check", self.twin(text))
        report, time, memory = billing(PROGRAM, "check", text, most_seconds=math.ceil(11 * twin_time))
        print(f"{time:.1f} s against {twin_time:.1f}, and {memory / twin_memory:.1f} times the memory", flush=True)
        self.assertLessEqual(memory / twin_memory, 5)
        self.assertLessEqual(time / twin_time, 10)
        return report

    def check_all(self, plans):
        with ThreadPoolExecutor(3) as pool:
            return list(pool.map(self.check, plans))

    def assert_clean(self, *plans):
        self.assertEqual(self.check_all(plans), [CLEAN] * len(plans))


def barred(count):
    return [f"08{i * (10**9 // count):09} 11 reject" for i in range(count)] + ["any any to national"]


class Moves(Costs):
    """Switches change tables in turn. In a twin, they all do so on one day."""

    def twin(self, text):
        return re.sub(r"\d{4}-\d\d-\d\d", "2027-01-01", text)

    def test_one_switch_moves_each_day(self):
        plan = national()
        plan[0]["table barred"] = barred(5000)
        for i, s in enumerate(SWITCHES):
            plan[s]["table public"][1:] = [f"any any to national until {day(2027, i)}", "any any to barred"]
        self.assert_clean(plan)

    def test_switches_move_in_any_order_and_by_ways_of_any_length(self):
        rng = random.Random(1)
        plans = []
        for days in in_each_order(rng, range(len(SWITCHES))):
            for dates in ["until {0}", "from {0}", "from {0} until {0}"]:
                plan = national(5000)
                tables = [f"barred{i}" for i in range(rng.choice([1, 10]))]
                for table in tables:
                    plan[0][f"table {table}"] = barred(1000 // len(tables))
                longest = rng.choice([0, 5])
                for s, later in zip(SWITCHES, days):
                    way = [f"any any to t{i}\ntable t{i}" for i in range(rng.randint(0, longest))]
                    direct = f"any any to national {dates.format(day(2027, later))}"
                    plan[s]["table public"][1:] = [*way, direct, f"any any to {tables[s % len(tables)]}"]
                plans.append(plan)
        self.assert_clean(*plans)


def with_offices(dates, offices):
    """Returns a plan whose redirects have these dates, and whose offices have these rules."""
    plan = national(len(dates))
    for i, its_dates in enumerate(dates, 1):
        plan[0]["table national"][i] += f" {its_dates}"
    for k, rules in enumerate(offices):
        plan[SWITCHES[-1]][f"origin x{k} to x{k}"] = [f"table x{k}", *rules]
    return plan


class Offices(Costs):
    """Many offices bar a prefix, and the redirects have dates. A twin has no dates."""

    def twin(self, text):
        return re.sub(r" (from|until) \S+", "", text)

    def test_20_000_offices_bar_premium_calls(self):
        offices = [["09 11 reject", "any any to national"]] * 20_000
        yearly = [f"from {day(2017, i // 14)} until {day(2017, i // 14 + 364)}" for i in range(50_000)]
        newest_first = [f"from {day(2024, 999 - i // 50)}" for i in range(50_000)]
        self.assert_clean(with_offices(yearly, offices), with_offices(newest_first, offices))

    def test_offices_bar_any_prefix_and_dates_come_in_any_order(self):
        rng = random.Random(1)
        plans = []
        for days in in_each_order(rng, [i // 4 * 2 for i in range(5000)]):
            for dates in ["from {0}", "until {0}", "from {0} until {0}", "from {0} until {1}"]:
                width, office_dates = rng.randint(1, 3), rng.choice(["", "from {0}", "until {0}"])
                offices = [[
                    f"0{rng.randrange(8 * 10**width, 10**(width + 1)) // 10} 11 reject",
                    f"any any to national {office_dates.format(day(2017, rng.choice(days)))}",
                ] for _ in range(3000)]
                redirects = [dates.format(day(2017, later), day(2017, later + 364)) for later in days]
                plans.append(with_offices(redirects, offices))
        self.assert_clean(*plans)


def hidden_trims(plan, switches):
    """Returns the report that these switches' lines with `trim` are each hidden by the line above."""
    report = []
    for at, (switch, line) in enumerate(lines_of(plan), 1):
        if switch in switches and " trim" in line:
            report += [f"unreachable, because line {at - 1} is found first", f"  line {at}: {line}"]
    return report


class Trims(Costs):
    """Some lines with `trim` accept no number themselves. A twin lacks that word."""

    def twin(self, text):
        return text.replace(" trim", "")

    def test_switchboards_and_a_shared_line_and_unreachable_lines(self):
        switchboards, shared, unreachable = national(), national(), national()
        shared[0]["numbers"].insert(1, "44 12 type national trim")
        shared[299]["table public"][0] = "2-9 7+ add 44299 done"
        for s in SWITCHES:
            switchboards[s]["numbers"].append(f"44{s}5550000 12 type local trim")
            switchboards[s]["table public"][0] = f"2-9 7-8 add 44{s} done"
            unreachable[s]["numbers"].append(f"44{s} 12 type local trim from 2027-04-01")
        reports = self.check_all([switchboards, shared, unreachable])
        self.assertEqual(reports, [CLEAN, CLEAN, hidden_trims(unreachable, SWITCHES)])

    def test_long_numbers_come_through_the_large_table_from_any_switches(self):
        rng = random.Random(1)
        plans, reports = [], []
        for order in in_each_order(rng, SWITCHES):
            for count in [1, 100, 199]:
                plan = national(5000)
                plan[0]["table national"] = [rule.replace(" 11 ", " 11-12 ", 1) for rule in plan[0]["table national"]]
                prefix = rng.choice(["44{0}", "44{0}555", "442", "448"])
                plan[0]["numbers"].insert(1, "44 12 type national trim from 2027-04-01")
                for s in SWITCHES:
                    line = f"{prefix.format(s)} 12 type local"
                    plan[s]["numbers"] = [line, f"{line} trim from 2027-04-01"]

                # These send no long number, or only before their line is in force.
                for s in order[:count]:
                    early = rng.choice(["", "any any to national until 2027-03-31"])
                    plan[s]["table public"][1:] = ["any 1-11 to national", early]
                plans.append(plan)
                reports.append(hidden_trims(plan, order[:count]))
        self.assertEqual(self.check_all(plans), reports)


unittest.main()
