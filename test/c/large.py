"""Gives the C billing job, whose path is the argument, a national carrier's plan and a million calls."""
import random
import re
import subprocess
import sys
import tempfile
import time

SWITCHES, SHORT_CODES, AREAS, FORWARDED, CALLS = 200, 100, 20_000, 50_000, 1_000_000
rng = random.Random(1)

areas = [str(area) for area in rng.sample(range(500_000, 1_000_000), AREAS)]
forwarded = [f"08{number:09}" for number in rng.sample(range(10**9), FORWARDED)]

lines = ["numbers", "44 12 type national", *(f"{area} 12 type international" for area in areas)]
lines += ["table national", "00 any strip 2 done"]
lines += [f"{number} 11 strip 11 add 02{i:09} to national" for i, number in enumerate(forwarded)]
lines += ["0 11 strip 1 add 44 done"]
for switch in range(100, 100 + SWITCHES):
    lines += [f"switch s{switch}", "origin street to public", "origin office to office"]
    lines += ["numbers", f"44{switch} 12 type local"]
    lines += ["table public", f"2-9 7 add 44{switch} done", "any any to national"]
    lines += ["table office", "9 any strip 1 to public"]
    lines += [f"{200 + code} 3 strip 3 add 5550{code:03} type internal to public" for code in range(SHORT_CODES)]

# Two faults are buried at the end.
lines += ["7654321 7 strip 1 add 7 to office", "250 3 reject"]
last = len(lines)


def random_call():
    """Returns an origin, a dialed number and what billing should see."""
    switch = 100 + rng.randrange(SWITCHES)
    kind = rng.randrange(4)
    if kind == 0:
        local = rng.randrange(2_000_000, 10_000_000)
        return f"s{switch}/street", local, f"+44{switch}{local} local"
    if kind == 1:
        code = rng.randrange(SHORT_CODES)
        return f"s{switch}/office", 200 + code, f"+44{switch}5550{code:03} internal"
    if kind == 2:
        number = f"{rng.choice(areas)}{rng.randrange(10**6):06}"
        return f"s{switch}/office", f"900{number}", f"+{number} international"
    i = rng.randrange(FORWARDED)
    return f"s{switch}/street", forwarded[i], f"+442{i:09} {'local' if switch == 200 else 'national'}"


def billing(command, plan, records=""):
    start = time.monotonic()
    done = subprocess.run([sys.argv[1], command, plan], input=records, capture_output=True, text=True, timeout=300)
    print(f"{command}, with {last} lines of plan: {time.monotonic() - start:.1f} s")
    return done.returncode, done.stdout.splitlines()


with tempfile.NamedTemporaryFile("w") as plan:
    plan.write("\n".join(lines))
    plan.flush()

    report = billing("check", plan.name)
    assert report == (1, [
        "loop, as when s299/office dials 7654321",
        f"  line {last - 1}: 7654321 7 strip 1 add 7 to office",
        f"unreachable, because line {last - 51} is found first",
        f"  line {last}: 250 3 reject",
    ]), report

    calls = [random_call() for _ in range(CALLS)]
    status, results = billing("rate", plan.name, "".join(f"{origin},{dialed},60\n" for origin, dialed, _ in calls))
    assert (status, len(results)) == (0, CALLS)
    for (origin, dialed, expected), result in zip(calls, results):
        assert result.startswith(f"{origin},{dialed},60 -> {expected} "), (expected, result)

# Each line of `numbers` is followed by one that only cuts, and by one that's hidden even for that.
with tempfile.NamedTemporaryFile("w") as plan:
    text = re.sub(r"(?m)^\d+ 12 type \w+$", r"\g<0>\n\g<0> trim\n\g<0> trim", "\n".join(lines[:-2]))
    plan.write(text)
    plan.flush()
    trims = [(at, line) for at, line in enumerate(text.splitlines(), 1) if line.endswith(" trim")]
    last = text.count("\n") + 1

    status, report = billing("check", plan.name)
    assert status == 1
    assert report[0::2] == [f"unreachable, because line {at - 2} is found first" for at, _ in trims[1::2]]
    assert report[1::2] == [f"  line {at}: {line}" for at, line in trims[1::2]]

    status, results = billing("rate", plan.name, "".join(f"s100/street,00{area:9<30},60\n" for area in areas))
    assert (status, [result.split()[2] for result in results]) == (0, [f"+{area}999999" for area in areas])
