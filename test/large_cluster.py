#!/usr/bin/env python3
"""Runs the built program on a large cluster, over real sockets.

To measure another size, pass the numbers of machines and of queued jobs.
"""
import contextlib
import itertools
import json
import os
import random
import select
import signal
import socket
import subprocess
import sys
import time
from datetime import datetime, timedelta, timezone

PROGRAM, PORT = os.environ["PROGRAM"], int(os.environ["PORT"])
MACHINES, QUEUED = map(int, sys.argv[1:] or [1000, 5000])
NOW = datetime.now(timezone.utc).replace(microsecond=0)
WIDE = {"machines": MACHINES // 2, "processors": 64, "memory_mib": 200_000, "minutes": 2880}
LARGEST = dict.fromkeys(WIDE, 1_000_000_000)
MAX_FILE_SIZE = 64 << 20
PATIENCE = 10  # The seconds after which the command gives up.
TAKE_UP = 10  # The seconds within which a snapshot has to be in use.
NODES = [{"name": f"node{i}", "processors": 64, "memory_mib": 256_000} for i in range(1000)]
TASK = {"machines": 1, "processors": 1, "memory_mib": 2000, "minutes": 240}
SERVE = [PROGRAM, "serve", "--listen", f"127.0.0.1:{PORT}", "--snapshot", "cluster.json"]


def stamp(minutes, seconds=0):
    return (NOW + timedelta(minutes=minutes, seconds=seconds)).strftime("%Y-%m-%dT%H:%M:%SZ")


def save_snapshot(minute, file_size=0, **replaced):
    rng = random.Random(1)
    names = [f"node{i}" for i in range(MACHINES)]

    def share(jobs_per_machine):
        return {
            "processors": rng.randint(1, 64 // jobs_per_machine),
            "memory_mib": rng.randint(1, 256_000 // jobs_per_machine),
        }

    def width():
        return rng.randint(1, rng.choices([1, 32, MACHINES // 2], [700, 294, 6])[0])

    cluster = {
        "taken_at": stamp(minute),
        "machines": [{"name": name, "processors": 64, "memory_mib": 256_000} for name in names],
        "running": [
            {"machines": [name], **share(4), "ends_at": stamp(rng.randint(1, 2880))}
            for name in names * 4
        ],
        "maintenance": [{"name": "cooling", "from": stamp(4000), "until": stamp(4500)}],
        "queued": [
            {"machines": width(), **share(1), "minutes": rng.randint(1, 2880)}
            for _ in range(QUEUED)
        ],
    }
    with open("next.json", "w") as file:
        file.write(json.dumps(cluster | replaced).ljust(file_size))
    os.replace("next.json", "cluster.json")


def connect(address):
    client = socket.socket(socket.AF_INET, socket.SOCK_DGRAM)
    client.bind((address, 0))
    client.connect(("127.0.0.1", PORT))
    client.settimeout(30)
    return client


def send(client, job, id=1):
    client.send(json.dumps({"id": id, "job": job}).ljust(1200).encode())


def receive(client):
    return json.loads(client.recv(2000))["answer"]


def ask(job):
    with connect("127.0.0.1") as client:
        send(client, job)
        return receive(client)


def timed(what, work):
    began = time.monotonic()
    result = work()
    print(f"{what}: {time.monotonic() - began:.2f} s")
    return result


def ask_in_time(job):
    began = time.monotonic()
    told = timed(f"asking for {job}", lambda: ask(job))
    assert time.monotonic() - began < PATIENCE and told["type"] == "estimate", (job, told)
    return told


def check_any_job(seed):
    """Whatever is asked for, from the least to the most, the estimate comes in time."""
    rng = random.Random(seed)
    for machines in [1, rng.randint(1, MACHINES), MACHINES - rng.randrange(20), MACHINES, 10**9]:
        job = {part: rng.choice([1, rng.randint(1, WIDE[part]), WIDE[part]]) for part in WIDE}
        ask_in_time(job | {"machines": machines})
    ask_in_time(LARGEST)


def check_alternatives(job):
    told = timed(f"asking for {job}", lambda: ask(job))
    assert told["alternatives"], told
    for other in told["alternatives"]:
        again = ask(other["job"])  # If it could start at once, the clock has moved on since.
        assert again["start"] == max(other["start"], again["now"]), (other, again)


def check_flood():
    with connect("127.0.0.2") as greedy:
        for id in range(50):
            send(greedy, LARGEST, id)
        assert timed("asking during a flood", lambda: ask(WIDE))["type"] == "estimate"
        assert {receive(greedy)["type"] for _ in range(50)} == {"estimate", "busy"}


def check_resending():
    """A question that's sent again and again doesn't shut out a neighbor on the same machine."""
    with connect("127.0.0.3") as impatient, connect("127.0.0.3") as neighbor:
        for _ in range(8):
            send(impatient, LARGEST)
        send(neighbor, WIDE)
        assert receive(neighbor)["type"] == "estimate", "the copies took every turn"
        assert receive(impatient)["type"] == "estimate"


def check_any_copies(seed):
    """Any 8 questions from one address each get their own estimate, however often they're sent.

    They may differ in nothing but the socket, the id or the job.
    """
    rng = random.Random(seed)
    address = f"127.0.1.{seed}"
    jobs = {"too_large": LARGEST, "queued_jobs": WIDE}  # By the obstacle that each is told.
    with connect(address) as first, connect(address) as second:
        questions = rng.sample(list(itertools.product([first, second], [1, 2, 3], jobs)), 8)
        copies = [each for each in questions for _ in range(rng.randint(1, 5))]
        rng.shuffle(copies)
        for client, id, obstacle in copies:
            send(client, jobs[obstacle], id)

        waiting = set(questions)
        while waiting:
            client = next(iter(waiting))[0]
            reply = json.loads(client.recv(2000))
            assert reply["answer"]["type"] == "estimate", (seed, reply)
            answered = (client, reply["id"], reply["answer"]["obstacle"]["type"])
            assert answered in questions, (seed, reply)
            waiting.discard(answered)


def check_many_commands():
    command = [PROGRAM, "ask", "--server", f"127.0.0.1:{PORT}", "--machines", "8", "--time", "2d"]
    running = [subprocess.Popen(command, stdout=subprocess.PIPE, text=True) for _ in range(30)]
    for each in running:
        assert each.communicate()[0].startswith("Start:") and each.returncode == 0


def check_reload(minute, **replaced):
    save_snapshot(minute, **replaced)
    deadline = time.monotonic() + 300
    while ask(WIDE)["snapshot_at"] != stamp(minute):
        assert time.monotonic() < deadline, "the new snapshot was never taken up"
        time.sleep(0.2)


def check_shutdown():
    """A short job takes the last gap before a shutdown, which is listed after many small periods."""
    reboots = [
        {
            "name": "reboot",
            "machines": [f"node{i % MACHINES}"],
            "from": stamp(5000 + i // 100),
            "until": stamp(5001 + i // 100),
        }
        for i in range(100_000)
    ]
    shutdown = {"name": "power work", "from": stamp(3400), "until": stamp(13_000)}
    short = {**WIDE, "machines": MACHINES, "minutes": 600}
    check_reload(2, running=[], queued=[short], maintenance=reboots + [shutdown])
    told = timed("asking before a shutdown", lambda: ask(WIDE))
    assert told["start"] == stamp(13_000), told
    assert told["obstacle"] == {"type": "maintenance", "name": "power work", "until": stamp(13_000)}
    shorter = {"job": WIDE | {"minutes": 2790}, "start": stamp(602)}  # The gap has 2,798 minutes.
    assert told["alternatives"] == [shorter], told


def check_rolling_reboots():
    """The machines go down one after another, so a wide job's start moves in many small steps."""
    reboots = [
        {
            "name": "reboot",
            "machines": [f"node{i % MACHINES}"],
            "from": stamp(5 * i),
            "until": stamp(5 * i + 10),
        }
        for i in range(60_000)
    ]
    check_reload(3, running=[], queued=[], maintenance=reboots)
    told = ask_in_time({**WIDE, "machines": MACHINES - 9, "minutes": 60})
    assert told["start"] == stamp(5 * (60_000 - 10) + 10), told  # Just nine reboots are left.


def check_partitions():
    """The last 24 machines have GPUs, and a long queue for them. Many small partitions follow."""
    names = [f"node{i}" for i in range(MACHINES)]
    machines = [
        {"name": name, "processors": 64, "memory_mib": 256_000, "gpus": 4 * (name in names[-24:])}
        for name in names
    ]
    partitions = [
        {"name": "batch", "machines": names[:-24], "max_minutes": 2880},
        {"name": "all", "machines": names[::-1]},
    ] + [{"name": f"p{i}", "machines": [names[i % MACHINES]]} for i in range(100_000)]
    gpu_job = {"machines": 1, "processors": 1, "memory_mib": 1024, "minutes": 60, "gpus": 4}
    queued = [gpu_job | {"partition": "all"}] * 24 * 100 + [
        {"machines": 1, "processors": 1, "memory_mib": 1, "minutes": 1, "partition": f"p{i}"}
        for i in range(100_000 - QUEUED, 100_000)
    ]
    check_reload(
        4, machines=machines, partitions=partitions, running=[], queued=queued, maintenance=[]
    )
    told = ask_in_time(gpu_job | {"partition": "all"})
    assert told["start"] == stamp(4 + 100 * 60), told
    assert told["obstacle"] == {"type": "queued_jobs", "short_of": "gpus"}, told
    move = {"job": gpu_job | {"partition": "all"}, "start": told["start"]}
    assert ask_in_time(gpu_job)["alternatives"] == [move]
    check_alternatives(LARGEST | {"gpus": 1_000_000_000, "partition": "all"})


def check_backlog():
    """Once the senders of a burst of slow questions have given up, the server is free again."""
    for host in range(1, 31):
        with connect(f"127.0.2.{host}") as client:
            for id in range(8):
                send(client, LARGEST, id)
        time.sleep(0.01)

    time.sleep(PATIENCE + 2)
    for host in range(1, 31):
        with connect(f"127.0.2.{host}") as client:
            send(client, dict.fromkeys(WIDE, 1))
            assert receive(client)["type"] == "estimate", "old questions still have the turns"


def check_too_large_file():
    save_snapshot(0, file_size=MAX_FILE_SIZE + 1)
    assert subprocess.run(SERVE, capture_output=True, timeout=60).returncode == 2


@contextlib.contextmanager
def serving(what):
    """Runs a server, which has to be listening in time."""
    with subprocess.Popen(SERVE, stdout=subprocess.PIPE) as started:
        try:
            ready = timed(what, lambda: select.select([started.stdout], [], [], TAKE_UP)[0])
            assert ready and started.stdout.readline().startswith(b"listening"), what
            yield started
        finally:
            started.kill()


def save_arrays(queued, **replaced):
    """Every processor has a running job of its own, which ends within four hours."""
    running = [
        {
            "machines": [f"node{k // 64}"],
            "processors": 1,
            "memory_mib": 2000,
            "ends_at": stamp(0, 1 + 7919 * k % 14_400),
        }
        for k in range(64_000)
    ]
    save_snapshot(0, machines=NODES, running=running, queued=queued, maintenance=[], **replaced)


def check_arrays():
    thirty = [TASK | {"minutes": each} for each in range(120, 411, 10) for _ in range(10_000)]
    for what, queued, start in [("one array", [TASK] * 300_000, 67_501), ("30", thirty, 69_751)]:
        save_arrays(queued)
        with serving(f"starting on {what}"):
            told = ask_in_time(TASK)
            assert told["start"] == stamp(0, start), told
            assert told["obstacle"] == {"type": "queued_jobs", "short_of": "processors"}, told


def check_any_arrays(seed):
    """Arrays of any size and shape are replayed in time, even those that can never start."""
    rng = random.Random(seed)
    names = [node["name"] for node in NODES]
    partitions = [
        {"name": "all", "machines": names},
        {"name": "short", "machines": rng.sample(names, 600), "max_minutes": 300},
    ]
    queued = []
    while len(queued) < 300_000:
        job = {
            "machines": rng.choice([1, 1, 2, 4]),
            "processors": rng.choice([1, 1, 3, 8, 64, 65]),
            "memory_mib": rng.choice([1, 2000, 30_000]),
            "minutes": rng.randint(1, 480),
            "partition": rng.choice(["all", "short"]),
        }
        queued += [job] * rng.choice([1, 1000, 10_000, 50_000])
    save_arrays(queued[:300_000], partitions=partitions)
    with serving(f"starting on the arrays of seed {seed}"):
        ask_in_time(TASK)


def save_idle(minute, maintenance):
    save_snapshot(minute, machines=NODES, running=[], queued=[], maintenance=maintenance)


def check_quiet_reload(minute):
    """An easy question is answered within a second, all the while until the new file is in use."""
    deadline = time.monotonic() + TAKE_UP
    while True:
        asked = time.monotonic()
        told = ask(TASK)
        assert time.monotonic() - asked < 1, "the server stopped answering"
        assert time.monotonic() < deadline, "the new snapshot wasn't taken up in time"
        assert told["start"] == told["now"], told
        if told["snapshot_at"] == stamp(minute):
            return
        time.sleep(0.05)


def check_nightly(order):
    """Half an hour each night closes the whole cluster, and all but the next of those are over."""
    nights = [
        {"name": "nightly", "from": stamp(600 - 1440 * days), "until": stamp(630 - 1440 * days)}
        for days in order
    ]
    save_idle(-1, [])
    with serving("starting idle"):
        save_idle(0, nights)
        timed("reloading 5,000 nights", lambda: check_quiet_reload(0))
        told = ask(TASK | {"minutes": 660})
        assert told["start"] == stamp(630), told
        assert told["obstacle"] == {"type": "maintenance", "name": "nightly", "until": stamp(630)}
    with serving("starting on 5,000 nights"):
        ask_in_time(TASK)


def check_any_calendar(seed):
    """Periods may be past or to come, apart, overlapping, nested or endless, and in any order."""
    rng = random.Random(seed)
    names = [node["name"] for node in NODES]
    shapes = {
        "apart": lambda i: (1000 + 60 * i, 1030 + 60 * i),
        "overlapping": lambda i: (1000 + i, 7000 + i),
        "nested": lambda i: (1000 + i, 12_000 - i),
        "endless": lambda i: (1000 + i, None),
        "past": lambda i: (-60 * i - rng.randint(11, 10 ** rng.randint(2, 6)), -60 * i - 10),
    }
    save_idle(-len(shapes), [])
    with serving("starting idle") as started:
        for minute, (what, shape) in enumerate(shapes.items(), 1 - len(shapes)):
            order = rng.choice([range(5000), range(5000)[::-1], rng.sample(range(5000), 5000)])
            periods = [
                {
                    "name": what,
                    "machines": rng.sample(names, 500) if rng.random() < 0.1 else None,
                    "from": stamp(begins),
                    "until": ends and stamp(ends),
                }
                for begins, ends in map(shape, order)
            ]
            save_idle(minute, periods)
            started.send_signal(signal.SIGHUP)  # This saves waiting for its next look at the file.
            timed(f"reloading periods that are {what}", lambda: check_quiet_reload(minute))


for seed in range(1, 3):
    check_any_calendar(seed)
for order in [range(5000), range(5000)[::-1], random.Random(1).sample(range(5000), 5000)]:
    check_nightly(order)
check_arrays()
for seed in range(1, 4):
    check_any_arrays(seed)
check_too_large_file()
save_snapshot(0, file_size=MAX_FILE_SIZE)
server = subprocess.Popen(SERVE, stdout=subprocess.PIPE)
try:
    assert timed("starting", server.stdout.readline).startswith(b"listening")
    before = ask(WIDE)["start"]
    check_alternatives(WIDE)
    check_alternatives(LARGEST)
    check_flood()
    check_resending()
    for seed in range(1, 11):
        check_any_copies(seed)
    timed("30 commands at once", check_many_commands)
    assert ask(WIDE)["start"] == before, "asking changed the queue"
    timed("reloading", lambda: check_reload(1))
    check_any_job(1)
    check_shutdown()
    check_any_job(2)
    check_rolling_reboots()
    check_any_job(3)
    check_backlog()
    check_partitions()
    check_any_job(4)
    server.terminate()
    assert timed("stopping", lambda: server.wait(10)) == 0
finally:
    server.kill()
