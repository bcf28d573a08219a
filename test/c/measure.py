"""Runs the C billing job, whose path is the script's argument, and measures what it takes."""
import subprocess
import sys
import tempfile
from pathlib import Path
from typing import NamedTuple

PROGRAM = sys.argv.pop(1)
CLEAN = ["no loops or unreachable rules"]

# A child's peak memory counts its parent's at the fork, so a small process has to start the job.
MEASURE = """
import os, resource, sys
resource.setrlimit(resource.RLIMIT_CPU, (int(sys.argv[1]),) * 2)
_, status, usage = os.wait4(os.spawnv(os.P_NOWAIT, sys.argv[2], sys.argv[2:]), 0)
print(os.waitstatus_to_exitcode(status), usage.ru_utime + usage.ru_stime, usage.ru_utime, usage.ru_maxrss)
"""


class Run(NamedTuple):
    status: int
    lines: list[str]
    # This is CPU time, which a busy machine changes less than the clock's.
    seconds: float
    # The part of that which wasn't spent in the kernel.
    user_seconds: float
    peak_memory: float

    def against(self, twin):
        """Prints and returns how many times another run's time and memory this one took."""
        time, memory = self.seconds / twin.seconds, self.peak_memory / twin.peak_memory
        print(f"{self.seconds:.2f} s against {twin.seconds:.2f}, and {memory:.1f} times the memory", flush=True)
        return time, memory


def billing(command, text, records=(), most_seconds=300):
    """Runs `check` or `rate` on a plan's text."""
    with tempfile.TemporaryDirectory() as folder:
        plan = Path(folder, "plan")
        plan.write_text(text)
        job = [sys.executable, "-S", "-c", MEASURE, str(most_seconds), PROGRAM, command, plan]
        done = subprocess.run(job, input="\n".join(records), capture_output=True, text=True)
    *lines, report = done.stdout.splitlines()
    status, *usage = report.split()
    return Run(int(status), lines, *map(float, usage))
