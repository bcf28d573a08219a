"""Runs the C billing job, whose path is the argument, and compares all that it writes."""
import re
import subprocess
import sys
import tempfile
import unittest
from pathlib import Path

PROGRAM = sys.argv.pop(1)

RENUMBERING = "demo/renumbering.plan"


def billing(*args, records=b""):
    done = subprocess.run([PROGRAM, *args], input=records, capture_output=True, timeout=60)
    return done.returncode, done.stdout.decode("latin-1").splitlines(), done.stderr.decode()


class Billing(unittest.TestCase):
    def plan(self, text):
        file = tempfile.NamedTemporaryFile()
        self.addCleanup(file.close)
        file.write(text)
        file.flush()
        return file.name

    def test_prices_the_demo_calls(self):
        self.assertEqual(billing("rate", "demo/carrier.plan", records=Path("demo/calls.csv").read_bytes()), (1, [
            "london/street,79460123,90 -> +442079460123 local 4p [28:442079460123 24:442079460123]",
            "london/street,+442079460123,90 -> +442079460123 local 4p [24:442079460123]",
            "leeds/street,128002079460123,90 -> +442079460123 national 8p"
            " [45:128002079460123 16:02079460123 15:442079460123 8:442079460123]",
            "london/acme,205,30 -> +442079460205 internal 0p [33:442079460205 24:442079460205]",
            "london/acme,90012025550123,61 -> +12025550123 international 50p"
            " [34:0012025550123 29:0012025550123 14:12025550123 9:12025550123]",
            "london/street,0207946,45 -> set aside: too short for line 15 [29:0207946]",
            "london/acme,555,10 -> set aside: no rule in london/acme []",
        ], ""))

    def test_exits_with_zero_if_every_call_is_priced(self):
        self.assertEqual(billing("rate", "demo/carrier.plan", records=b"\nleeds/street,+449000000000,4294967295\r\n"), (
            0, ["leeds/street,+449000000000,4294967295 -> +449000000000 premium 5726623120p [7:449000000000]"], ""))

    def test_damaged_records_are_set_aside_and_the_job_goes_on(self):
        cases = [
            (b"london/street,7946\xff123,1", "not a number []"),
            (b"london/street,79460123\x005,1", "not a number []"),
            (b"london/\xff,79460123,1", "unknown origin []"),
            (b",,1", "unknown origin []"),
            (b"london/street," + b"7" * 1_000_000 + b",1", "more than 32 digits []"),
            (b"london/street,999,1", "rejected by line 27 [27:999]"),
            (b"london/street,79460123", "expected ORIGIN,NUMBER,SECONDS"),
            (b"london/street,79460123,", "expected ORIGIN,NUMBER,SECONDS"),
            (b"london/street,79460123,-1", "expected ORIGIN,NUMBER,SECONDS"),
            (b"london/street,79460123,4294967296", "expected ORIGIN,NUMBER,SECONDS"),
        ]
        self.assertEqual(billing("rate", "demo/carrier.plan", records=b"\n".join(record for record, _ in cases)), (
            1, [f"{record.decode('latin-1')} -> set aside: {why}" for record, why in cases], ""))

    def test_a_record_may_give_its_day(self):
        cases = [
            ("s/o,9460123,60,2027-03-14", "+442079460123 national 4p [10:442079460123 4:442079460123]"),
            ("s/o,9460123,60,2027-03-15", "set aside: too short for line 11 []"),
            ("s/o,01134960123,60", "+441134960123 national 4p [12:441134960123 4:441134960123]"),
            ("s/o,02079460123,60", "set aside: line 8 needs a date [12:442079460123]"),
            ("s/o,79460123,60", "set aside: line 11 needs a date []"),
            ("s/o,+447012345678,60", "set aside: line 2 needs a date []"),
            ("s/o,01134960123,60,2027-02-29", "set aside: bad date []"),
            ("s/o,01134960123,60,", "set aside: bad date []"),
            ("s/o,01134960123,60,2027-03-14,", "set aside: bad date []"),
            ("s/o,01134960123,60,2027-03-1\xff", "set aside: bad date []"),
            ("nowhere,01134960123,60,2027-3-1", "set aside: bad date []"),
            ("s/o,01134960123,,2027-3-1", "set aside: bad date []"),
            ("s/o,01134960123,,2027-03-14", "set aside: expected ORIGIN,NUMBER,SECONDS"),
        ]
        records = "\r\n".join(record for record, _ in cases).encode("latin-1")
        self.assertEqual(billing("rate", RENUMBERING, records=records), (
            1, [f"{record} -> {result}" for record, result in cases], ""))

    def test_a_looping_call_is_set_aside_with_its_rules(self):
        trail = " ".join(["10:445512345678 14:05512345678"] * 2)
        self.assertEqual(billing("rate", "demo/faulty.plan", records=b"york/street,05512345678,1\n"), (
            1, [f"york/street,05512345678,1 -> set aside: loop of lines 10 14 [{trail}]"], ""))

    def test_an_extra_digit_does_not_get_a_barred_call_billed(self):
        path = self.plan(b"numbers\n44 12 type national trim\nswitch s\norigin o to t\n"
                         b"table t\n09 11 reject\n0 11+ strip 1 add 44 done\n")
        self.assertEqual(billing("rate", path, records=b"s/o,090987901231,60\n"), (1, [
            "s/o,090987901231,60 -> set aside: extra digits change the answer"
            " [7:4490987901231 2:449098790123 2:449098790123]",
        ], ""))

    def test_checks_a_plan(self):
        self.assertEqual(billing("check", "demo/carrier.plan"), (0, ["no loops or unreachable rules"], ""))
        self.assertEqual(billing("check", "demo/faulty.plan"), (1, [
            "loop, as when york/street dials 05500000000",
            "  line 14: 4455 12 strip 2 add 0 to public",
            "  line 10: 0 11 strip 1 add 44 to routing",
            "unreachable, because line 10 is found first",
            "  line 11: 0800 11 strip 1 add 44 type free done",
            "unreachable, because no such number gets to its table",
            "  line 16: 33 11 done",
            "unreachable, because no number gets to its table",
            "  line 19: any any done",
        ], ""))

    def test_a_rule_that_only_sets_short_numbers_aside_is_not_called_unreachable(self):
        path = self.plan(b"switch s\n origin o to a\n table a\n 0 4 strip 1 to b\n table b\n 1 5 done\n")
        self.assertEqual(billing("check", path), (1, [
            "every number is too short, as when s/o dials 0100",
            "  line 6: 1 5 done",
        ], ""))

    def test_a_plan_with_just_one_kind_of_finding_is_not_clean(self):
        chain = "".join(f"table t{k};any 1 to t{k + 1};" for k in range(1, 10_000))
        cases = [
            ("table t1;1 1 to t1", ["loop, as when s/o dials 1", "  line 4: 1 1 to t1"]),
            ("table t1;1 1 done;1 1 reject", ["unreachable, because line 4 is found first", "  line 5: 1 1 reject"]),
            ("table t1;1 1 to t2;table t2;1 2 done",
             ["every number is too short, as when s/o dials 1", "  line 6: 1 2 done"]),
            (f"{chain}table t10000;1 1 to last;table last;any 2 reject;origin p to last",
             ["too many rewrites, as when s/o dials 1"]),
        ]
        for tables, report in cases:
            with self.subTest(report[0]):
                path = self.plan(f"switch s;origin o to t1;{tables}".replace(";", "\n").encode())
                self.assertEqual(billing("check", path), (1, report, ""))

    def test_an_example_has_a_day_if_the_plan_has_dates(self):
        cases = [
            ("1 1 to b until 2027-03-31;table b;1 1 to a from 2027-03-31", [
                "loop, as when s/o dials 1 on 2027-03-31",
                "  line 4: 1 1 to b until 2027-03-31",
                "  line 6: 1 1 to a from 2027-03-31",
            ]),
            ("1 1 to b from 2027-03-31;table b;1 2 done",
             ["every number is too short, as when s/o dials 1 on 2027-03-31", "  line 6: 1 2 done"]),
            ("1 1 to a;2 1 done from 2027-03-31", ["loop, as when s/o dials 1 on 1900-01-01", "  line 4: 1 1 to a"]),
        ]
        for rules, report in cases:
            path = self.plan(f"switch s;origin o to a;table a;{rules}".replace(";", "\n").encode())
            self.assertEqual(billing("check", path), (1, report, ""))

    def test_checks_from_a_first_day(self):
        path = RENUMBERING
        self.assertEqual(billing("check", path), (0, ["no loops or unreachable rules"], ""))
        self.assertEqual(billing("check", path, "2027-04-01"), (1, [
            "unreachable, because it ended before 2027-04-01",
            "  line 2: 4470 12 type mobile until 2027-03-31",
            "unreachable, because it ended before 2027-04-01",
            "  line 10: 2-9 7 add 44207 done until 2027-03-14",
        ], ""))
        for day in ["2027-13-01", ""]:
            self.assertEqual(billing("check", path, day), (
                2, [], f"expected a real day from 1900-01-01 to 9999-12-31, but found '{day}'\n"))

    def test_the_examples_run_as_the_readme_shows(self):
        readme = Path("README.md").read_text()
        self.assertIn(Path(RENUMBERING).read_text(), readme)
        self.assertIn(Path("demo/trimming.plan").read_text(), readme)
        runs = re.findall(r"^    \$ dist/billing (.+?)(?: < (.+))?\n((?:    [^$].*\n)+)", readme, re.M)
        self.assertEqual(len(runs), 4)
        for args, records, shown in runs:
            _, lines, errors = billing(*args.split(), records=Path(records).read_bytes() if records else b"")
            self.assertEqual((lines, errors), ([line[4:] for line in shown.splitlines()], ""))

    def test_only_check_takes_a_day(self):
        usage = "usage: billing check PLAN [FIRST_DAY]\n       billing rate PLAN < RECORDS\n"
        for command, *days in [["rate", "2027-04-01"], ["check", "2027-04-01", "2027-04-02"]]:
            self.assertEqual(billing(command, "demo/carrier.plan", *days), (2, [], usage))

    def test_a_mistake_in_the_plan_is_given_with_its_line(self):
        path = self.plan(b"table a\n  0 11 to nowhere\n")
        self.assertEqual(billing("check", path), (2, [], f"{path}:2: there's no table 'nowhere' here\n"))

    def test_a_plan_that_cannot_be_read(self):
        self.assertEqual(billing("check", "demo/none"), (2, [], "demo/none: No such file or directory\n"))
        self.assertEqual(billing("check", "demo"), (2, [], "demo: Is a directory\n"))

    def test_nothing_is_billed_if_a_price_is_missing(self):
        path = self.plan(b"numbers\n 881 12 type satellite\n")
        self.assertEqual(billing("rate", path, records=b"a,1,1\n"), (
            2, [], "there's no price for the call type satellite\n"))


unittest.main()
