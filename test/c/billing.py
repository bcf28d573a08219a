"""Runs the C billing job, whose path is the argument, and compares all that it writes."""
import re
import subprocess
import sys
import tempfile
import unittest
from pathlib import Path

PROGRAM = sys.argv.pop(1)

RENUMBERING = "demo/renumbering.plan"
EXTRA_DIGITS = "set aside: extra digits change the answer"


def billing(*args, records=b""):
    done = subprocess.run([PROGRAM, *args], input=records, capture_output=True, timeout=60)
    return done.returncode, done.stdout.decode("latin-1").splitlines(), done.stderr.decode()


class Billing(unittest.TestCase):
    def plan(self, text):
        """Returns the path of a file with this plan, in which a semicolon ends a line."""
        file = tempfile.NamedTemporaryFile("w")
        self.addCleanup(file.close)
        file.write(text.replace(";", "\n"))
        file.flush()
        return file.name

    def assert_rates(self, path, status, results):
        """Rates the records in one job, which has to print each one's result and exit with this status."""
        self.assertEqual(billing("rate", path, records="\n".join(results).encode()), (
            status, [f"{record} -> {result}" for record, result in results.items()], ""))

    def test_prices_the_demo_calls(self):
        self.assertEqual(billing("rate", "demo/carrier.plan", records=Path("demo/calls.csv").read_bytes()), (1, [
            "london/street,79460123,90 -> +442079460123 local 4p [28:442079460123 24:442079460123]",
            "london/street,+442079460123,90 -> +442079460123 local 4p [24:442079460123]",
            "leeds/street,128002079460123,90 -> +442079460123 national 8p"
            " [45:128002079460123 16:02079460123 15:442079460123 8:442079460123]",
            "london/acme,205,30 -> +442079460205 internal 0p [33:442079460205 24:442079460205]",
            "london/acme,90012025550123,61 -> +12025550123 international 50p"
            " [34:0012025550123 29:0012025550123 14:12025550123 9:12025550123]",
            "london/street,0207946,45 -> set aside: too short for line 15 [29:0207946]",
            "london/acme,555,10 -> set aside: no rule in london/acme []",
        ], ""))

    def test_exits_with_zero_if_every_call_is_priced(self):
        self.assertEqual(billing("rate", "demo/carrier.plan", records=b"\nleeds/street,+449000000000,4294967295\r\n"), (
            0, ["leeds/street,+449000000000,4294967295 -> +449000000000 premium 5726623120p [7:449000000000]"], ""))

    def test_each_minute_that_has_begun_is_charged(self):
        self.assert_rates("demo/carrier.plan", 0, {
            f"london/street,79460123,{seconds}": f"+442079460123 local {pence}p [28:442079460123 24:442079460123]"
            for seconds, pence in [(0, 0), (1, 2), (60, 2), (61, 4)]
        })

    def test_a_standard_number_needs_its_plus_and_a_known_origin(self):
        self.assert_rates("demo/carrier.plan", 1, {
            "london/street,442079460123,60": "set aside: no rule in national [29:442079460123]",
            "London/street,+442079460123,60": "set aside: unknown origin []",
        })

    def test_numbers_below_a_switch_are_its_own(self):
        table = "origin o to t;table t;any any done"
        path = self.plan(f"switch s;{table};numbers;1 3 type local;switch u;{table}")
        self.assert_rates(path, 1, {
            "s/o,123,60": "+123 local 2p [4:123 6:123]",
            "u/o,123,60": "set aside: no rule in numbers [10:123]",
        })
        self.assertEqual(billing("check", path), (0, ["no loops or unreachable rules"], ""))

    def test_an_empty_plan_has_no_findings_and_no_origins(self):
        path = self.plan("")
        self.assertEqual(billing("check", path), (0, ["no loops or unreachable rules"], ""))
        self.assert_rates(path, 1, {"s/o,+442079460123,60": "set aside: unknown origin []"})

    def test_damaged_records_are_set_aside_and_the_job_goes_on(self):
        cases = [
            (b"london/street,7946\xff123,1", "not a number []"),
            (b"london/street,79460123\x005,1", "not a number []"),
            (b"london/\xff,79460123,1", "unknown origin []"),
            (b",,1", "unknown origin []"),
            (b"london/street," + b"7" * 1_000_000 + b",1", "more than 32 digits []"),
            (b"london/street,999,1", "rejected by line 27 [27:999]"),
            (b"london/street,79460123", "expected ORIGIN,NUMBER,SECONDS"),
            (b"london/street,79460123,", "expected ORIGIN,NUMBER,SECONDS"),
            (b"london/street,79460123,-1", "expected ORIGIN,NUMBER,SECONDS"),
            (b"london/street,79460123,4294967296", "expected ORIGIN,NUMBER,SECONDS"),
        ]
        self.assertEqual(billing("rate", "demo/carrier.plan", records=b"\n".join(record for record, _ in cases)), (
            1, [f"{record.decode('latin-1')} -> set aside: {why}" for record, why in cases], ""))

    def test_a_record_may_give_its_day(self):
        cases = [
            ("s/o,9460123,60,2027-03-14", "+442079460123 national 4p [10:442079460123 4:442079460123]"),
            ("s/o,9460123,60,2027-03-15", "set aside: too short for line 11 []"),
            ("s/o,01134960123,60", "+441134960123 national 4p [12:441134960123 4:441134960123]"),
            ("s/o,02079460123,60", "set aside: line 8 needs a date [12:442079460123]"),
            ("s/o,79460123,60", "set aside: line 11 needs a date []"),
            ("s/o,+447012345678,60", "set aside: line 2 needs a date []"),
            ("s/o,01134960123,60,2027-02-29", "set aside: bad date []"),
            ("s/o,01134960123,60,", "set aside: bad date []"),
            ("s/o,01134960123,60,2027-03-14,", "set aside: bad date []"),
            ("s/o,01134960123,60,2027-03-1\xff", "set aside: bad date []"),
            ("nowhere,01134960123,60,2027-3-1", "set aside: bad date []"),
            ("s/o,01134960123,,2027-3-1", "set aside: bad date []"),
            ("s/o,01134960123,,2027-03-14", "set aside: expected ORIGIN,NUMBER,SECONDS"),
        ]
        records = "\r\n".join(record for record, _ in cases).encode("latin-1")
        self.assertEqual(billing("rate", RENUMBERING, records=records), (
            1, [f"{record} -> {result}" for record, result in cases], ""))

    def test_a_looping_call_is_set_aside_with_its_rules(self):
        trail = " ".join(["10:445512345678 14:05512345678"] * 2)
        self.assertEqual(billing("rate", "demo/faulty.plan", records=b"york/street,05512345678,1\n"), (
            1, [f"york/street,05512345678,1 -> set aside: loop of lines 10 14 [{trail}]"], ""))

    def test_a_call_that_runs_out_of_steps_has_its_whole_trail(self):
        steps = range(1, 10_001)
        chain = "".join(f"table t{k};1 1 to t{k + 1};" for k in steps)
        trail = " ".join(f"{2 * k + 2}:1" for k in steps)
        path = self.plan(f"switch s;origin o to t1;{chain}table t10001")
        self.assert_rates(path, 1, {"s/o,1,60": f"set aside: more than 10000 rewrites [{trail}]"})

    def test_an_extra_digit_does_not_get_a_barred_call_billed(self):
        path = self.plan("numbers;44 12 type national trim;switch s;origin o to t;"
                         "table t;09 11 reject;0 11+ strip 1 add 44 done")
        self.assert_rates(path, 1, {
            "s/o,090987901231,60": f"{EXTRA_DIGITS} [7:4490987901231 2:449098790123 2:449098790123]",
        })

    def test_what_is_left_of_a_number_is_rejected_before_its_extra_digits_count(self):
        path = self.plan("numbers;4490 12 reject;44 12 type national trim;switch s;origin o to t;"
                         "table t;09 11 reject;0 11+ strip 1 add 44 done")
        self.assert_rates(path, 1, {
            "s/o,09098790123,60": "set aside: rejected by line 7 [7:09098790123]",
            "s/o,090987901231,60": "set aside: rejected by line 2 [8:4490987901231 3:449098790123 2:449098790123]",
            "s/o,091187901231,60": f"{EXTRA_DIGITS} [8:4491187901231 3:449118790123 3:449118790123]",
        })

    def test_a_digit_too_many_from_a_rule_is_cut_only_if_the_shorter_call_is_billed(self):
        text = "numbers;44 12 type national trim;switch s;origin o to t;table t;0 {} strip 1 add 444 done"
        record, trail = "s/o,01134960123,60", "[6:4441134960123 2:444113496012 2:444113496012]"
        self.assert_rates(self.plan(text.format("any")), 0, {record: f"+444113496012 national 4p {trail}"})
        self.assert_rates(self.plan(text.format("11+")), 1, {record: f"{EXTRA_DIGITS} {trail}"})

    def test_checks_a_plan(self):
        self.assertEqual(billing("check", "demo/carrier.plan"), (0, ["no loops or unreachable rules"], ""))
        self.assertEqual(billing("check", "demo/faulty.plan"), (1, [
            "loop, as when york/street dials 05500000000",
            "  line 14: 4455 12 strip 2 add 0 to public",
            "  line 10: 0 11 strip 1 add 44 to routing",
            "unreachable, because line 10 is found first",
            "  line 11: 0800 11 strip 1 add 44 type free done",
            "unreachable, because no such number gets to its table",
            "  line 16: 33 11 done",
            "unreachable, because no number gets to its table",
            "  line 19: any any done",
        ], ""))

    def test_a_rule_that_only_sets_short_numbers_aside_is_not_called_unreachable(self):
        path = self.plan("switch s; origin o to a; table a; 0 4 strip 1 to b; table b; 1 5 done;")
        self.assertEqual(billing("check", path), (1, [
            "every number is too short, as when s/o dials 0100",
            "  line 6: 1 5 done",
        ], ""))

    def test_a_plan_with_just_one_kind_of_finding_is_not_clean(self):
        chain = "".join(f"table t{k};any 1 to t{k + 1};" for k in range(1, 10_000))
        cases = [
            ("table t1;1 1 to t1", ["loop, as when s/o dials 1", "  line 4: 1 1 to t1"]),
            ("table t1;1 1 done;1 1 reject", ["unreachable, because line 4 is found first", "  line 5: 1 1 reject"]),
            ("table t1;1 1 to t2;table t2;1 2 done",
             ["every number is too short, as when s/o dials 1", "  line 6: 1 2 done"]),
            (f"{chain}table t10000;1 1 to last;table last;any 2 reject;origin p to last",
             ["too many rewrites, as when s/o dials 1"]),
        ]
        for tables, report in cases:
            with self.subTest(report[0]):
                path = self.plan(f"switch s;origin o to t1;{tables}")
                self.assertEqual(billing("check", path), (1, report, ""))

    def test_an_example_has_a_day_if_the_plan_has_dates(self):
        cases = [
            ("1 1 to b until 2027-03-31;table b;1 1 to a from 2027-03-31", [
                "loop, as when s/o dials 1 on 2027-03-31",
                "  line 4: 1 1 to b until 2027-03-31",
                "  line 6: 1 1 to a from 2027-03-31",
            ]),
            ("1 1 to b from 2027-03-31;table b;1 2 done",
             ["every number is too short, as when s/o dials 1 on 2027-03-31", "  line 6: 1 2 done"]),
            ("1 1 to a;2 1 done from 2027-03-31", ["loop, as when s/o dials 1 on 1900-01-01", "  line 4: 1 1 to a"]),
        ]
        for rules, report in cases:
            path = self.plan(f"switch s;origin o to a;table a;{rules}")
            self.assertEqual(billing("check", path), (1, report, ""))

    def test_checks_from_a_first_day(self):
        path = RENUMBERING
        self.assertEqual(billing("check", path), (0, ["no loops or unreachable rules"], ""))
        self.assertEqual(billing("check", path, "2027-04-01"), (1, [
            "unreachable, because it ended before 2027-04-01",
            "  line 2: 4470 12 type mobile until 2027-03-31",
            "unreachable, because it ended before 2027-04-01",
            "  line 10: 2-9 7 add 44207 done until 2027-03-14",
        ], ""))
        for day in ["2027-13-01", ""]:
            self.assertEqual(billing("check", path, day), (
                2, [], f"expected a real day from 1900-01-01 to 9999-12-31, but found '{day}'\n"))

    def test_the_examples_run_as_the_readme_shows(self):
        readme = Path("README.md").read_text()
        self.assertIn(Path(RENUMBERING).read_text(), readme)
        self.assertIn(Path("demo/trimming.plan").read_text(), readme)
        runs = re.findall(r"^    \$ dist/billing (.+?)(?: < (.+))?\n((?:    [^$].*\n)+)", readme, re.M)
        self.assertEqual(len(runs), 6)
        for args, records, shown in runs:
            _, lines, errors = billing(*args.split(), records=Path(records).read_bytes() if records else b"")
            self.assertEqual((lines, errors), ([line[4:] for line in shown.splitlines()], ""))

    def test_only_check_takes_a_day(self):
        usage = "usage: billing check PLAN [FIRST_DAY]\n       billing rate PLAN < RECORDS\n"
        for command, *days in [["rate", "2027-04-01"], ["check", "2027-04-01", "2027-04-02"]]:
            self.assertEqual(billing(command, "demo/carrier.plan", *days), (2, [], usage))

    def test_a_mistake_in_the_plan_is_given_with_its_line(self):
        path = self.plan("table a;  0 11 to nowhere;")
        self.assertEqual(billing("check", path), (2, [], f"{path}:2: there's no table 'nowhere' here\n"))

    def test_a_mistake_in_a_heading_comes_before_one_in_a_rule(self):
        cases = [("table", "3: expected table NAME"), ("table b", "2: expected 1 to 32 digits, but found '2x'")]
        for heading, mistake in cases:
            path = self.plan(f"table a;2x 4 done;{heading}")
            self.assertEqual(billing("check", path), (2, [], f"{path}:{mistake}\n"))

    def test_a_plan_that_cannot_be_read(self):
        self.assertEqual(billing("check", "demo/none"), (2, [], "demo/none: No such file or directory\n"))
        self.assertEqual(billing("check", "demo"), (2, [], "demo: Is a directory\n"))

    def test_nothing_is_billed_if_a_price_is_missing(self):
        path = self.plan("numbers; 881 12 type satellite;")
        self.assertEqual(billing("rate", path, records=b"a,1,1\n"), (
            2, [], "there's no price for the call type satellite\n"))


unittest.main()
