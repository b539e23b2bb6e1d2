#!/usr/bin/env python3
# Checks that a program that imports the package runs as quickly as the package's own benchmark.
# The compiler may keep guards in one that it drops in the other. Instructions are counted, and not
# timed, so a busy machine can't change the verdict. valgrind runs the versions for AVX2.
import re
import shutil
import subprocess
import sys
import tempfile
from concurrent.futures import ThreadPoolExecutor
from pathlib import Path

MOST_EXTRA = 1.03

# Each kind of problem, at sizes for the survey, the exact search, the tiles and the rack table.
SIZES = ["12 12", "12 20", "49 49", "100 120", "400 400"]
PROBLEMS = [f"{kind} {size}" for kind in ["dense", "mesh", "racks"] for size in SIZES]
PROBLEMS += ["mesh 900 900", "dense 500 500"]


def run(*words, folder):
    done = subprocess.run(words, cwd=folder, capture_output=True, text=True)
    if done.returncode != 0:
        sys.exit(f"{words} failed:\n{done.stdout}{done.stderr}")
    return done


def answer_and_instructions(program, problem):
    counter = ["valgrind", "--tool=cachegrind", "--cache-sim=no", "--cachegrind-out-file=%p"]
    done = run(*counter, program, *problem.split(), folder=program.parent)
    count = re.search(r"I\s+refs:\s+([\d,]+)", done.stderr)[1]
    return done.stdout.split(" in ")[0], int(count.replace(",", ""))


package = Path(__file__).resolve().parent.parent
with tempfile.TemporaryDirectory() as name:
    top = Path(name)
    app, own, imported = top / "app", top / "own", top / "imported"
    run("stet", "new", app, "tool", "empty", folder=top)
    run("stet", "add", package, "local/closepairs", folder=app)
    source = (package / "bench/main.stet").read_text()
    source = source.replace("import closepairs", "import local/closepairs")
    (app / "src/main.stet").write_text(source)
    shutil.copytree(package / "test/common", app / "test/common")  # The benchmark imports these.
    run("stet", "build", "-o", imported, folder=app)
    run("stet", "build", "bench/main.stet", "-o", own, folder=package)

    with ThreadPoolExecutor(4) as pool:
        inside = pool.map(lambda problem: answer_and_instructions(own, problem), PROBLEMS)
        outside = pool.map(lambda problem: answer_and_instructions(imported, problem), PROBLEMS)

has_passed = True
for (expected, usual), (answer, count) in zip(inside, outside):
    print(f"{answer}, in {count / usual:.2f} times the {usual:,} instructions")
    has_passed &= answer == expected and count <= usual * MOST_EXTRA

sys.exit(0 if has_passed else 1)
