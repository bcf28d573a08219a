import ../helpers { detour, small_plan }
import ./audit { Example, check }

test "a number that comes again is followed on the days that are new" {
  first = each("until 2027-03-31", "from 2027-03-01", "from 2027-03-01 until 2027-03-31")
  entry = "table a; 1 1 strip 1 add 5 to b {first}; 2 1 strip 1 add 5 to b"
  versions = ["02-28", "03-15", "03-31", "04-30"].map(day => "5 1 reject until 2027-{day}")
  expect check(small_plan("{entry}; table b; {versions.join(";")}")).unreachable == []
}

test "a number that comes again is reported if it then runs out of steps" {
  steps = each(4_998, 4_999)
  entry = "table a; 1 1 strip 1 add 5 to b; 2 1 strip 1 add 5 to p0"
  tables = "{entry}; table b; 5 1 to q0 from 2027-03-01 until 2027-03-31; table c; 5 1 reject"
  findings = check(small_plan("{tables}; {detour("p", 4_999, "b")}; {detour("q", steps, "c")}"))
  example = Example { origin: "s/o", dialed: "2", day: "2027-03-01" }
  expect findings.too_many_steps == if steps == 4_998 { [] } else { [example] }
}

test "a number that comes again is followed if it ran out of steps before" {
  entry = "table a; 1 1 strip 1 add 5 to p0; 2 1 strip 1 add 5 to b"
  tables = "{entry}; table b; 5 1 to c from 2027-03-01; table c; 5 1 reject"
  expect check(small_plan("{tables}; {detour("p", each(9_997..=9_999), "b")}")).unreachable == []
}

test "a number that comes again by a shorter call gives the example" {
  entry = "table a; 2 1 strip 1 add 5 to b; any 3 strip 3 add 5 to b"
  findings = check(small_plan("{entry}; table b; 5 2 done from 2027-03-01"))
  expect findings.unmatched.map(rule => rule.example.dialed) == ["2"]
}
