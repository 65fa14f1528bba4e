#!/usr/bin/env python3
"""Checks that the built program replays job arrays and long calendars of maintenance in time.

The time limits are for 1,000 machines, so the sizes are fixed. Each of the checks at the end has
its own server, so any can be run alone.
"""
import random
import signal
import time

from harness import ask, ask_in_time, cluster_of, machine_names, serving, stamp, timed

NAMES = machine_names(1000)
IDLE = cluster_of(NAMES)
TASK = {"machines": 1, "processors": 1, "memory_mib": 2000, "minutes": 240}
TAKE_UP = 10  # The seconds within which a snapshot has to be in use.


def full_cluster(**members):
    """Every processor has a running job of its own, which ends within four hours."""
    running = [
        {
            "machines": [NAMES[k // 64]],
            "processors": 1,
            "memory_mib": 2000,
            "ends_at": stamp(0, 1 + 7919 * k % 14_400),
        }
        for k in range(64_000)
    ]
    return cluster_of(NAMES, running=running, **members)


def check_arrays():
    thirty = [TASK | {"minutes": each} for each in range(120, 411, 10) for _ in range(10_000)]
    for what, queued, start in [
        ("one array", [TASK] * 300_000, 67_501),
        ("30 arrays", thirty, 69_751),
    ]:
        with serving(what, full_cluster(queued=queued), TAKE_UP):
            told = ask_in_time(TASK)
            assert told["start"] == stamp(0, start), told
            assert told["obstacle"] == {"type": "queued_jobs", "short_of": "processors"}, told


def check_any_arrays(seed):
    """Arrays of any size and shape are replayed in time, even those that can never start."""
    rng = random.Random(seed)
    partitions = [
        {"name": "all", "machines": NAMES},
        {"name": "short", "machines": rng.sample(NAMES, 600), "max_minutes": 300},
    ]
    queued = []
    while len(queued) < 300_000:
        job = {
            "machines": rng.choice([1, 1, 2, 4]),
            "processors": rng.choice([1, 1, 3, 8, 64, 65]),
            "memory_mib": rng.choice([1, 2000, 30_000]),
            "minutes": rng.randint(1, 480),
            "partition": rng.choice(["all", "short"]),
        }
        queued += [job] * rng.choice([1, 1000, 10_000, 50_000])
    cluster = full_cluster(queued=queued[:300_000], partitions=partitions)
    with serving(f"the arrays of seed {seed}", cluster, TAKE_UP):
        ask_in_time(TASK)


def check_quiet_reload(taken_at):
    """An easy question is answered within a second, all the while until the new file is in use."""
    deadline = time.monotonic() + TAKE_UP
    while True:
        asked = time.monotonic()
        told = ask(TASK)
        assert time.monotonic() - asked < 1, "the server stopped answering"
        assert time.monotonic() < deadline, "the new snapshot wasn't taken up in time"
        assert told["start"] == told["now"], told
        if told["snapshot_at"] == taken_at:
            return
        time.sleep(0.05)


def check_nightly(order):
    """Half an hour each night closes the whole cluster, and all but the next of those are over."""
    nights = [
        {"name": "nightly", "from": stamp(600 - 1440 * days), "until": stamp(630 - 1440 * days)}
        for days in order
    ]
    cluster = cluster_of(NAMES, maintenance=nights)
    with serving("an idle cluster", IDLE, TAKE_UP) as server:
        taken_at = server.export(cluster)
        timed("reloading 5,000 nights", lambda: check_quiet_reload(taken_at))
        told = ask(TASK | {"minutes": 660})
        assert told["start"] == stamp(630), told
        assert told["obstacle"] == {"type": "maintenance", "name": "nightly", "until": stamp(630)}
    with serving("5,000 nights", cluster, TAKE_UP):
        ask_in_time(TASK)


def check_any_calendar(seed):
    """Periods may be past or to come, apart, overlapping, nested or endless, and in any order."""
    rng = random.Random(seed)
    shapes = {
        "apart": lambda i: (1000 + 60 * i, 1030 + 60 * i),
        "overlapping": lambda i: (1000 + i, 7000 + i),
        "nested": lambda i: (1000 + i, 12_000 - i),
        "endless": lambda i: (1000 + i, None),
        "past": lambda i: (-60 * i - rng.randint(11, 10 ** rng.randint(2, 6)), -60 * i - 10),
    }
    with serving("an idle cluster", IDLE, TAKE_UP) as server:
        for what, shape in shapes.items():
            order = rng.choice([range(5000), range(5000)[::-1], rng.sample(range(5000), 5000)])
            periods = [
                {
                    "name": what,
                    "machines": rng.sample(NAMES, 500) if rng.random() < 0.1 else None,
                    "from": stamp(begins),
                    "until": ends and stamp(ends),
                }
                for begins, ends in map(shape, order)
            ]
            taken_at = server.export(cluster_of(NAMES, maintenance=periods))
            server.process.send_signal(signal.SIGHUP)  # This saves waiting for its next look.
            timed(f"reloading periods that are {what}", lambda: check_quiet_reload(taken_at))


for seed in range(1, 3):
    check_any_calendar(seed)
for order in [range(5000), range(5000)[::-1], random.Random(1).sample(range(5000), 5000)]:
    check_nightly(order)
check_arrays()
for seed in range(1, 4):
    check_any_arrays(seed)
