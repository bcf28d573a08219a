"""Compares what the C billing job, whose path is the argument, takes to check large plans and their plainer twins."""
import math
import random
import re
import unittest
from concurrent.futures import ThreadPoolExecutor
from datetime import date, timedelta

from measure import CLEAN, billing
from national import SWITCHES, National


def day(year, later):
    return date(year, 1, 1) + timedelta(later)


def in_each_order(rng, items):
    return [list(items), list(reversed(items)), rng.sample(items, len(items))]


class Costs(unittest.TestCase):
    def check(self, plan):
        """Returns the report, which may take at most ten times the twin's time and five times its memory."""
        text = plan.text()
        twin = billing("check", self.twin(text))
        run = billing("check", text, most_seconds=math.ceil(11 * twin.seconds))
        time, memory = run.against(twin)
        self.assertLessEqual(memory, 5)
        self.assertLessEqual(time, 10)
        return run.lines

    def check_all(self, plans):
        with ThreadPoolExecutor(3) as pool:
            return list(pool.map(self.check, plans))

    def assert_clean(self, *plans):
        self.assertEqual(self.check_all(plans), [CLEAN] * len(plans))


def barred(count):
    return [f"08{i * (10**9 // count):09} 11 reject" for i in range(count)] + ["any any to national"]


class Moves(Costs):
    """Switches change tables in turn. In a twin, they all do so on one day."""

    def twin(self, text):
        return re.sub(r"\d{4}-\d\d-\d\d", "2027-01-01", text)

    def test_one_switch_moves_each_day(self):
        plan = National()
        plan.shared["table barred"] = barred(5000)
        for i, s in enumerate(SWITCHES):
            plan.switches[s]["table public"][1:] = [f"any any to national until {day(2027, i)}", "any any to barred"]
        self.assert_clean(plan)

    def test_switches_move_in_any_order_and_by_ways_of_any_length(self):
        rng = random.Random(1)
        plans = []
        for days in in_each_order(rng, range(len(SWITCHES))):
            for dates in ["until {0}", "from {0}", "from {0} until {0}"]:
                plan = National(5000)
                tables = [f"barred{i}" for i in range(rng.choice([1, 10]))]
                for table in tables:
                    plan.shared[f"table {table}"] = barred(1000 // len(tables))
                longest = rng.choice([0, 5])
                for s, later in zip(SWITCHES, days):
                    way = [f"any any to t{i}\ntable t{i}" for i in range(rng.randint(0, longest))]
                    direct = f"any any to national {dates.format(day(2027, later))}"
                    plan.switches[s]["table public"][1:] = [*way, direct, f"any any to {tables[s % len(tables)]}"]
                plans.append(plan)
        self.assert_clean(*plans)


def with_offices(dates, offices):
    """Returns a plan whose redirects have these dates, and whose offices have these rules."""
    plan = National(len(dates))
    for i, its_dates in enumerate(dates, 1):
        plan.shared["table national"][i] += f" {its_dates}"
    for k, rules in enumerate(offices):
        plan.switches[SWITCHES[-1]][f"origin x{k} to x{k}"] = [f"table x{k}", *rules]
    return plan


class Offices(Costs):
    """Many offices bar a prefix, and the redirects have dates. A twin has no dates."""

    def twin(self, text):
        return re.sub(r" (from|until) \S+", "", text)

    def test_20_000_offices_bar_premium_calls(self):
        offices = [["09 11 reject", "any any to national"]] * 20_000
        yearly = [f"from {day(2017, i // 14)} until {day(2017, i // 14 + 364)}" for i in range(50_000)]
        newest_first = [f"from {day(2024, 999 - i // 50)}" for i in range(50_000)]
        self.assert_clean(with_offices(yearly, offices), with_offices(newest_first, offices))

    def test_offices_bar_any_prefix_and_dates_come_in_any_order(self):
        rng = random.Random(1)
        plans = []
        for days in in_each_order(rng, [i // 4 * 2 for i in range(5000)]):
            for dates in ["from {0}", "until {0}", "from {0} until {0}", "from {0} until {1}"]:
                width, office_dates = rng.randint(1, 3), rng.choice(["", "from {0}", "until {0}"])
                offices = [[
                    f"0{rng.randrange(8 * 10**width, 10**(width + 1)) // 10} 11 reject",
                    f"any any to national {office_dates.format(day(2017, rng.choice(days)))}",
                ] for _ in range(3000)]
                redirects = [dates.format(day(2017, later), day(2017, later + 364)) for later in days]
                plans.append(with_offices(redirects, offices))
        self.assert_clean(*plans)


def hidden_trims(plan, switches):
    """Returns the report that these switches' lines with `trim` are each hidden by the line above."""
    report = []
    for at, (switch, line) in enumerate(plan.lines(), 1):
        if switch in switches and " trim" in line:
            report += [f"unreachable, because line {at - 1} is found first", f"  line {at}: {line}"]
    return report


class Trims(Costs):
    """Some lines with `trim` accept no number themselves. A twin lacks that word."""

    def twin(self, text):
        return text.replace(" trim", "")

    def test_switchboards_and_a_shared_line_and_unreachable_lines(self):
        switchboards, shared_line, unreachable = National(), National(), National()
        shared_line.shared["numbers"].insert(1, "44 12 type national trim")
        shared_line.switches[299]["table public"][0] = "2-9 7+ add 44299 done"
        for s in SWITCHES:
            switchboards.switches[s]["numbers"].append(f"44{s}5550000 12 type local trim")
            switchboards.switches[s]["table public"][0] = f"2-9 7-8 add 44{s} done"
            unreachable.switches[s]["numbers"].append(f"44{s} 12 type local trim from 2027-04-01")
        reports = self.check_all([switchboards, shared_line, unreachable])
        self.assertEqual(reports, [CLEAN, CLEAN, hidden_trims(unreachable, SWITCHES)])

    def test_long_numbers_come_through_the_large_table_from_any_switches(self):
        rng = random.Random(1)
        plans, reports = [], []
        for order in in_each_order(rng, SWITCHES):
            for count in [1, 100, 199]:
                plan = National(5000)
                rules = plan.shared["table national"]
                rules[:] = [rule.replace(" 11 ", " 11-12 ", 1) for rule in rules]
                prefix = rng.choice(["44{0}", "44{0}555", "442", "448"])
                plan.shared["numbers"].insert(1, "44 12 type national trim from 2027-04-01")
                for s in SWITCHES:
                    line = f"{prefix.format(s)} 12 type local"
                    plan.switches[s]["numbers"] = [line, f"{line} trim from 2027-04-01"]

                # These send no long number, or only before their line is in force.
                for s in order[:count]:
                    early = rng.choice(["", "any any to national until 2027-03-31"])
                    plan.switches[s]["table public"][1:] = ["any 1-11 to national", early]
                plans.append(plan)
                reports.append(hidden_trims(plan, order[:count]))
        self.assertEqual(self.check_all(plans), reports)


unittest.main()
