"""Runs the built program and the C that it recommends, and reads what they print. What they should
print is up to plain.py."""
import csv
import os
import re
import shutil
import subprocess
import sys

COUNTS = "hits hit_probes worst_hit misses miss_probes worst_miss".split()
HEADLINE = r"(?m)^  \d\. Slots? (\d+)(?: to (\d+))?.* cost (\d+) extra probes? in hits and (\d+) in misses"


def write_keys(path, keys):
    with open(path, "w") as file:
        file.writelines(f"{key}\n" for key in keys)


def run(options, cores=None):
    """Returns the output of a run that has to recommend something."""
    environment = {**os.environ, "STET_CORES": str(cores)} if cores else None
    command = [os.environ["PROGRAM"], *options.split()]
    return subprocess.check_output(command, env=environment, encoding="utf-8")


def csv_rows(options, cores=None):
    """Returns each table's hash, order and slots, and its counts as plain.counts gives them."""
    rows = csv.DictReader(run(f"{options} --csv", cores).splitlines())
    return [((row["hash"], row["probing"], int(row["slots"])), [int(row[n]) for n in COUNTS]) for row in rows]


def clusters_in(report):
    """Returns a report's clusters as plain.worst_clusters gives them."""
    return [
        [int(first), int(last or first), int(in_hits), int(in_misses)]
        for first, last, in_hits, in_misses in re.findall(HEADLINE, report.replace(",", ""))
    ]


def skip_without_compiler():
    if not shutil.which("cc"):
        with open(os.environ["SKIP_FILE"], "w") as reason:
            reason.write("there's no C compiler, so the C wasn't tried")
        sys.exit(0)


def counts_from_c(prelude, parameters, recipes):
    """Returns the counts that each recipe takes in a real table. A recipe is the C from a report,
    which becomes a function with these parameters. The prelude has to define `measure`, which takes
    such a function and prints its counts on a line, in the order of COUNTS."""
    source = prelude
    for index, recipe in enumerate(recipes):
        source += f"static uint64_t find_{index}({parameters}) {{{recipe}return slot;\n}}\n"
    source += "int main(void) {\n" + "".join(f"measure(find_{i});\n" for i in range(len(recipes))) + "}\n"
    subprocess.run(["cc", "-Wall", "-Werror", "-xc", "-o", "real", "-"], input=source, text=True, check=True)
    lines = subprocess.check_output(["./real"], text=True).splitlines()
    assert len(lines) == len(recipes), f"expected {len(recipes)} lines from the C, but got {lines}"
    return [[int(count) for count in line.split()] for line in lines]
