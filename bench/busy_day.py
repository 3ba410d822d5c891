#!/usr/bin/env python3
"""Times builds on a busy day at the exhibit, and checks that they all print the same.

    bench/busy_day.py tmp/old tmp/moths

A day is 500 runs, each of which writes to a new file. The builds take turns, so that a change in the
machine's load falls on them all alike.
"""
import hashlib
import os
import random
import statistics
import subprocess
import sys
import tempfile
import time

DAYS = 5
KINDS = ["page", "all", "clash", "card"]


def plan_day(program):
    """Returns the kind and the arguments of each run."""
    rng = random.Random(1)

    def printed(*arguments):
        return subprocess.run([program, *arguments], check=True, capture_output=True, text=True).stdout

    def any_card():
        return str(rng.randint(1, 1_000_000))

    def traits_of_a_moth(count):
        rows = printed("card", any_card()).splitlines()[3:11]
        return rng.sample([row.split()[0] for row in rows], count)

    runs = []
    for count in rng.choices(range(1, 9), weights=[8, 25, 28, 22, 7, 4, 3, 3], k=400):
        page = rng.choice([1, 1, 1, 1, 2, 3, rng.randint(4, 30), rng.randint(31, 3000)])
        runs.append(("page", ["find", *traits_of_a_moth(count), "--page", str(page)]))
    for count in [1, 2] * 20:
        runs.append(("all", ["find", *traits_of_a_moth(count), "--all"]))
    for feature in rng.choices(printed("traits").split("\n\n")[1:], k=10):
        traits = [row.split()[0] for row in feature.splitlines()[1:]]
        runs.append(("clash", ["find", *rng.sample(traits, 2)]))
    runs += [("card", ["card", any_card()]) for _ in range(50)]
    rng.shuffle(runs)
    return runs


def time_run(program, arguments, path):
    """Returns the milliseconds that a run takes to write its output to `path`."""
    with open(path, "wb") as output:
        redirect = [(os.POSIX_SPAWN_DUP2, output.fileno(), 1)]
        start = time.perf_counter()
        _, status = os.waitpid(os.posix_spawn(program, [program, *arguments], {}, file_actions=redirect), 0)
        elapsed = time.perf_counter() - start
    assert status == 0, (program, arguments)
    return 1000 * elapsed


def main(programs, path):
    runs = plan_day(programs[0])
    for _, arguments in runs:
        digests = set()
        for program in programs:
            time_run(program, arguments, path)
            with open(path, "rb") as output:
                digests.add(hashlib.sha256(output.read()).digest())
            os.remove(path)
        assert len(digests) == 1, f"the builds disagree on {arguments}"

    times = {program: [[] for _ in runs] for program in programs}
    for _ in range(DAYS):
        for number, (_, arguments) in enumerate(runs):
            for program in random.sample(programs, len(programs)):
                times[program][number].append(time_run(program, arguments, path))
                os.remove(path)

    print("".join(f"{kind:>9}" for kind in KINDS + ["day"]), " (ms, from each run's median)")
    for program in programs:
        totals = dict.fromkeys(KINDS, 0)
        for (kind, _), samples in zip(runs, times[program]):
            totals[kind] += statistics.median(samples)
        print("".join(f"{ms:9.1f}" for ms in [*totals.values(), sum(totals.values())]), "", program)


with tempfile.TemporaryDirectory() as folder:
    main(sys.argv[1:], os.path.join(folder, "output"))
