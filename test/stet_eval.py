# Runs a line of Stet against the package, for the scripts that check its costs. They go by what
# `stet eval` counts, which is the same on every run, however busy the machine is.

import collections
import json
import subprocess
import sys

Case = collections.namedtuple("Case", "result work peak_bytes")


def evaluate(line):
    """Returns a Case for each combination of the line's `each`es, in order."""
    command = ["stet", "eval", "fragments.stet", "--cost", "--json", "--for", "5m", line]
    report = subprocess.run(command, stdout=subprocess.PIPE, check=True).stdout
    [ran] = json.loads(report)["lines"]
    if not ran["is_complete"] or {case["ending"] for case in ran["cases"]} != {"finished"}:
        sys.exit(f"{line} didn't finish: {ran}")
    return [Case(case["results"][-1], case["work"], case["peak_bytes"]) for case in ran["cases"]]


def work_of(line):
    """Returns just the work of each case."""
    return [case.work for case in evaluate(line)]
