"""Compares what the C billing job, whose path is the argument, takes for large plans with and without their dates."""
import re
import unittest
from datetime import date, timedelta

from measure import CLEAN, billing

HEADINGS = ["numbers", "44 12 type national", "switch s", "origin o to t", "table t"]
NATIONAL = "0 11 strip 1 add 44 done"
NUMBERS = [f"0{8_000_000_000 + 173 * i}" for i in range(50_000)]


def day(i):
    return date(2027, 1, 1) + timedelta(i % 1000)


def redirects(dates):
    return [f"{number} 11 strip 11 add 02079460123 to t {dates(i)}" for i, number in enumerate(NUMBERS)] + [NATIONAL]


class Dates(unittest.TestCase):
    def within_limits(self, command, rules, records=()):
        """Returns what the job prints. The dates may make it take at most five times the time and memory."""
        text = "\n".join(HEADINGS + rules)
        run = billing(command, text, records)
        time, memory = run.against(billing(command, re.sub(r" (from|until) \S+", "", text), records))
        self.assertLessEqual(time, 5)
        self.assertLessEqual(memory, 5)
        return run.lines

    def test_50_000_redirects_that_begin_on_1000_days(self):
        rules = redirects(lambda i: f"from {day(i)}")
        self.assertEqual(self.within_limits("check", rules), CLEAN)

        # With two calls, this times the compiling.
        self.assertEqual(self.within_limits("rate", rules, [f"s/o,08000000173,60,{day(i)}" for i in (0, 1)]), [
            "s/o,08000000173,60,2027-01-01 -> +448000000173 national 4p [50006:448000000173 2:448000000173]",
            "s/o,08000000173,60,2027-01-02 -> +442079460123 national 4p"
            " [7:02079460123 50006:442079460123 2:442079460123]",
        ])

        calls = [(i, on) for i in range(len(NUMBERS)) for on in (0, i - 1, i, i + 1, 500, 999)]
        results = self.within_limits("rate", rules, [f"s/o,{NUMBERS[i]},60,{day(on)}" for i, on in calls])
        self.assertEqual([result.split()[2] for result in results], [
            "+442079460123" if day(on) >= day(i) else f"+44{NUMBERS[i][1:]}" for i, on in calls])

    def test_50_000_redirects_that_each_last_a_day(self):
        rules = redirects(lambda i: f"from {day(i)} until {day(i)}")
        self.assertEqual(self.within_limits("check", rules), CLEAN)

    def test_a_large_table_that_is_reached_another_way_each_day(self):
        codes = [f"1{i:03} any strip 4 to big from {day(i)} until {day(i)}" for i in range(1000)]
        table = [f"{number} 11 strip 1 add 44 done" for number in NUMBERS]
        self.assertEqual(self.within_limits("check", codes + ["table big"] + table), CLEAN)


unittest.main()
