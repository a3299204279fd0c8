"""How the scripts here run the built program, whose path is in $PROGRAM, and read its report."""
import os
import re
import subprocess
from collections import namedtuple

Outcome = namedtuple("Outcome", "exit_code stdout stderr")

# `summary` is a list of lines, and each table is a list of rows of cells, without its heading.
Report = namedtuple("Report", "summary entries link_rows hazard_rows")

# `details` has the text after each label, such as "working" or "because".
Entry = namedtuple("Entry", "name status details")


def run(text, *options, file="-", env=None, timeout=60):
    """Runs the program with the text on its standard input."""
    command = [os.environ["PROGRAM"], file, *options]
    done = subprocess.run(command, input=text.encode(), capture_output=True, env=env, timeout=timeout)
    return Outcome(done.returncode, done.stdout.decode(), done.stderr.decode())


def output_for(text, *options, exit_codes=(1,), timeout=60):
    """What a run prints. It has to end with one of these codes, and with no message."""
    outcome = run(text, *options, timeout=timeout)
    assert outcome.exit_code in exit_codes and outcome.stderr == "", (outcome.exit_code, outcome.stderr)
    return outcome.stdout


def read_report(text):
    summary, *entries, link_table, hazard_table = text.split("\n\n")
    return Report(
        summary.splitlines(),
        [read_entry(entry) for entry in entries],
        [row.split(maxsplit=5) for row in link_table.splitlines()[1:]],
        [re.split(r"  +", row) for row in hazard_table.splitlines()[1:]],
    )


def read_entry(text):
    heading, *lines = text.splitlines()
    name, status = re.fullmatch(r"circuit (\S+): (protected|exposed|unrouted)", heading).groups()
    return Entry(name, status, {line[:9].strip(): line[11:] for line in lines})


def shared_hazards(entry):
    return entry.details["shares"].split(", ") if "shares" in entry.details else []


def count(report, status):
    return sum(entry.status == status for entry in report.entries)
