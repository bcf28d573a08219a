"""Times the check of the C billing job, whose path is the argument, on large tables with loops."""
import random
import unittest
from concurrent.futures import ThreadPoolExecutor

from measure import CLEAN, billing

HEADINGS = ["numbers", "44 12 type national", "switch s", "origin o to a", "table a"]

# The same run may take twice as long on a busy machine, so each plan's best of this many counts.
RUNS = 3


def check_side_by_side(plans):
    with ThreadPoolExecutor() as pool:
        return list(pool.map(lambda rules: billing("check", "\n".join(HEADINGS + rules)), plans))


def random_digits(rng, count):
    return "".join(rng.choices("0123456789", k=count))


def random_table(rng):
    length = rng.choice(["11", "9-15", "any"])
    prefixes = sorted({random_digits(rng, 7) for _ in range(2000)})
    return [f"{prefix} {length} strip 1 add 44 done" for prefix in prefixes]


def random_loop(rng):
    """Returns a last rule for table a, and up to three more tables, that make a number longer on each lap."""
    strip = rng.randint(0, 1)
    rewrites = [f"{'strip 1' if strip else ''} add {random_digits(rng, strip + rng.randint(1, 3))}"]
    rewrites += rng.choices(["", "add 0", "add 44", "strip 1 add 9"], k=rng.randint(0, 3))
    rng.shuffle(rewrites)
    lines = []
    for i, rewrite in enumerate(rewrites[:-1]):
        lines += [f"any any {rewrite} to t{i}", f"table t{i}"]
    return lines + [f"any any {rewrites[-1]} to a"]


class Loops(unittest.TestCase):
    def check_in_time(self, table, *loops):
        """Returns the report for the table with each loop after it, which may at most triple the time."""
        plans = [table + loop for loop in ([], *loops)]
        rounds = [check_side_by_side(plans) for _ in range(RUNS)]
        plain_time, *times = [min(run.user_seconds for run in runs) for runs in zip(*rounds)]
        plain_report, *reports = [run.lines for run in rounds[0]]

        self.assertEqual(plain_report, CLEAN)
        for loop, time in zip(loops, times):
            self.assertLessEqual(time / plain_time, 3, loop)
        return reports

    def test_a_table_of_50_000_prefixes_whose_last_rule_adds_a_digit(self):
        one_rule = ["any any add 0 to a"]
        two_rules = ["any any add 0 to b", "table b", "any any add 0 to a"]
        for length in ["11", "any"]:
            table = [f"{1_000_000 + 173 * i} {length} strip 1 add 44 done" for i in range(50_000)]
            self.assertEqual(self.check_in_time(table, one_rule, two_rules), [
                ["loop, as when s/o dials 0", "  line 50006: any any add 0 to a"],
                ["loop, as when s/o dials 0", "  line 50006: any any add 0 to b", "  line 50008: any any add 0 to a"],
            ])

    def test_random_tables_with_random_loops_that_add_digits(self):
        rng = random.Random(1)
        for _ in range(25):
            [report] = self.check_in_time(random_table(rng), random_loop(rng))
            self.assertEqual(sum(line.startswith("loop, ") for line in report), 1)


unittest.main()
