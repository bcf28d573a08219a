"""Gives the C billing job, whose path is the argument, a national carrier's plan and a million calls."""
import random
import re
import unittest

from measure import billing
from national import SHORT_CODES, SWITCHES, National


def random_call(rng, plan):
    """Returns a record, and what billing should see."""
    switch = rng.choice(SWITCHES)
    kind = rng.randrange(4)
    if kind == 0:
        local = rng.randrange(2_000_000, 10_000_000)
        return f"s{switch}/street,{local},60", f"+44{switch}{local} local"
    if kind == 1:
        code = rng.choice(SHORT_CODES)
        return f"s{switch}/office,{200 + code},60", f"+44{switch}5550{code:03} internal"
    if kind == 2:
        number = f"{rng.choice(plan.areas)}{rng.randrange(10**6):06}"
        return f"s{switch}/office,900{number},60", f"+{number} international"
    i = rng.randrange(len(plan.forwarded))
    return f"s{switch}/street,{plan.forwarded[i]},60", f"+442{i:09} {'local' if switch == 200 else 'national'}"


class Large(unittest.TestCase):
    def setUp(self):
        self.plan = National()
        self.plan.shared["table national"][0] = "00 any strip 2 done"

    def with_two_faults_at_the_end(self):
        return f"{self.plan.text()}\n7654321 7 strip 1 add 7 to office\n250 3 reject"

    def with_trims(self):
        """Each line of `numbers` is followed by one that only cuts, and by one that's hidden even for that."""
        return re.sub(r"(?m)^\d+ 12 type \w+$", r"\g<0>\n\g<0> trim\n\g<0> trim", self.plan.text())

    def output(self, command, text, records=(), *, status):
        """Returns what the job prints. It has to exit with this status."""
        run = billing(command, text, records)
        print(f"{command}, with {len(text.splitlines())} lines of plan: {run.seconds:.1f} s")
        self.assertEqual(run.status, status)
        return run.lines

    def test_two_buried_faults_are_found(self):
        text = self.with_two_faults_at_the_end()
        last = len(text.splitlines())
        self.assertEqual(self.output("check", text, status=1), [
            "loop, as when s299/office dials 7654321",
            f"  line {last - 1}: 7654321 7 strip 1 add 7 to office",
            f"unreachable, because line {last - 51} is found first",
            f"  line {last}: 250 3 reject",
        ])

    def test_a_million_calls_are_priced(self):
        rng = random.Random(1)
        calls = [random_call(rng, self.plan) for _ in range(1_000_000)]
        results = self.output("rate", self.with_two_faults_at_the_end(), [record for record, _ in calls], status=0)
        for (record, expected), result in zip(calls, results, strict=True):
            self.assertTrue(result.startswith(f"{record} -> {expected} "), (expected, result))

    def test_of_40_000_lines_with_trim_just_those_that_cut_nothing_are_reported(self):
        text = self.with_trims()
        trims = [(at, line) for at, line in enumerate(text.splitlines(), 1) if line.endswith(" trim")]
        report = self.output("check", text, status=1)
        for (at, line), cause, rule in zip(trims[1::2], report[0::2], report[1::2], strict=True):
            self.assertEqual(cause, f"unreachable, because line {at - 2} is found first")
            self.assertEqual(rule, f"  line {at}: {line}")

    def test_the_longest_number_is_cut_in_each_area(self):
        records = [f"s100/street,00{area:9<30},60" for area in self.plan.areas]
        results = self.output("rate", self.with_trims(), records, status=0)
        for area, result in zip(self.plan.areas, results, strict=True):
            self.assertEqual(result.split()[2], f"+{area}999999")


unittest.main()
