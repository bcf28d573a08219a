"""Runs the C billing job, and measures what it takes."""
import subprocess
import sys
import tempfile
from pathlib import Path

# A child's peak memory counts its parent's at the fork, so a small process has to start the job.
MEASURE = """
import os, resource, sys
resource.setrlimit(resource.RLIMIT_CPU, (int(sys.argv[1]),) * 2)
usage = os.wait4(os.spawnv(os.P_NOWAIT, sys.argv[2], sys.argv[2:]), 0)[2]
print(usage.ru_utime + usage.ru_stime, usage.ru_maxrss)
"""


def billing(program, command, text, records="", most_seconds=300):
    """Returns the lines that the job prints, its CPU time and its peak memory."""
    with tempfile.TemporaryDirectory() as folder:
        plan = Path(folder, "plan")
        plan.write_text(text)
        job = [sys.executable, "-S", "-c", MEASURE, str(most_seconds), program, command, plan]
        *lines, usage = subprocess.run(job, input=records, capture_output=True, text=True).stdout.splitlines()
    return lines, *map(float, usage.split())
