#!/usr/bin/env python3
# Shows that a long pattern, which may come from a stranger, adds to a call's work and doesn't
# multiply it. Like costs.py, it goes by the work that `stet eval` counts.

import json
import subprocess
import sys


def run(line):
    """Returns the result and the work of the line, for each of the choices in its one `each`."""
    command = ["stet", "eval", "fragments.stet", "--cost", "--json", "--for", "5m", line]
    report = subprocess.run(command, stdout=subprocess.PIPE, check=True).stdout
    [ran] = json.loads(report)["lines"]
    if not ran["is_complete"] or {case["ending"] for case in ran["cases"]} != {"finished"}:
        sys.exit(f"this didn't finish: {ran}")
    return [(case["results"][-1], case["work"]) for case in ran["cases"]]


def each(choices):
    return f"each({', '.join(choices)})"


def searches(size, patterns):
    """Returns the work of a search for each pattern, among `size` keys of 12 symbols."""
    fill = (
        "var map = FragmentMap<u8, Int>.new(); "
        f'for n in 0..{size} {{ map.put("aaba{{n.zero_pad(4)}}abaa", n) }}'
    )
    [(_, filling)] = run(f"{fill}; map.size()")
    search = f"map.matching(Pattern.parse({each(patterns)}, '*')).size"
    return [work - filling for _, work in run(f"{fill}; {search}")]


def check_a_run_of_wildcards():
    one, many = searches(2000, ['"*".repeat(1)', '"*".repeat(1000)'])
    print(f"one wildcard takes {one} units of work, and a run of 1,000 takes {many}")
    if not 0 < many <= 2 * one:
        sys.exit("a run of wildcards costs too much more than one")


check_a_run_of_wildcards()
