#!/usr/bin/env python3
"""Runs README.md's first example as it's shown, ten times and each on fresh data. Every time, the replies
have to have what README.md says to expect."""
import concurrent.futures, os, re, sys

sys.dont_write_bytecode = True
from support import readme
from support.operator_shell import serving

RUNS, AT_ONCE = 10, 4  # Each run waits ten seconds for its deadline.
EXPECTED = re.findall(r'`("\w+":[^`]+)`', readme.section("A first exam"))
assert any(field.startswith('"score"') for field in EXPECTED), "README.md doesn't say what score to expect"


def run_example(number):
    with serving(f"run-{number}") as shell:
        shell.run(f"export PORT={int(os.environ['PORT']) + number % AT_ONCE}")
        shell.run("stet() { true; }")  # tmp/main is built already.
        printed = shell.run(readme.steps("A first exam"))
        mixed_paper = shell.run(readme.steps("Kinds of question"))

    statistics, _correction, report = [line for line in printed.splitlines() if line][-3:]
    for field in EXPECTED:
        assert field + "," in (statistics if field.startswith('"suspect') else report), (field, printed)
    assert '"question_count":3' in mixed_paper, mixed_paper


with concurrent.futures.ThreadPoolExecutor(AT_ONCE) as pool:
    for first in range(0, RUNS, AT_ONCE):
        list(pool.map(run_example, range(first, min(first + AT_ONCE, RUNS))))
