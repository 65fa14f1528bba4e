#!/usr/bin/env python3
"""Asks the built program hard questions about large clusters, over real sockets.

To measure another size, pass the numbers of machines and of queued jobs. Every cluster has that
many machines. The jobs are those of the busy cluster, and of the small partitions. Each of the
checks at the end has its own server, so any can be run alone.
"""
import itertools
import json
import random
import subprocess
import sys
import time

from harness import (
    PATIENCE, PORT, PROGRAM, SERVE, ask, ask_in_time, cluster_of, connect, machine_names, receive,
    save, send, serving, stamp, timed,
)

MACHINES, QUEUED = map(int, sys.argv[1:] or [1000, 5000])
NAMES = machine_names(MACHINES)
WIDE = {"machines": MACHINES // 2, "processors": 64, "memory_mib": 200_000, "minutes": 2880}
LARGEST = dict.fromkeys(WIDE, 1_000_000_000)
MAX_FILE_SIZE = 64 << 20
GIVE_UP = 300  # The seconds to wait for a replay. It's replay_time.py that tests their speed.


def busy_cluster():
    rng = random.Random(1)

    def share(jobs_per_machine):
        return {
            "processors": rng.randint(1, 64 // jobs_per_machine),
            "memory_mib": rng.randint(1, 256_000 // jobs_per_machine),
        }

    def width():
        return rng.randint(1, rng.choices([1, 32, MACHINES // 2], [700, 294, 6])[0])

    return cluster_of(
        NAMES,
        running=[
            {"machines": [name], **share(4), "ends_at": stamp(rng.randint(1, 2880))}
            for name in NAMES * 4
        ],
        maintenance=[{"name": "cooling", "from": stamp(4000), "until": stamp(4500)}],
        queued=[
            {"machines": width(), **share(1), "minutes": rng.randint(1, 2880)}
            for _ in range(QUEUED)
        ],
    )


def reload(server, cluster):
    taken_at = server.export(cluster)
    deadline = time.monotonic() + GIVE_UP
    while ask(WIDE)["snapshot_at"] != taken_at:
        assert time.monotonic() < deadline, "the new snapshot was never taken up"
        time.sleep(0.2)


def serving_idle():
    return serving("an idle cluster", cluster_of(NAMES), GIVE_UP)


def check_any_job(seed):
    """Whatever is asked for, from the least to the most, the estimate comes in time."""
    rng = random.Random(seed)
    for machines in [1, rng.randint(1, MACHINES), MACHINES - rng.randrange(20), MACHINES, 10**9]:
        job = {part: rng.choice([1, rng.randint(1, WIDE[part]), WIDE[part]]) for part in WIDE}
        ask_in_time(job | {"machines": machines})
    ask_in_time(LARGEST)


def check_alternatives(job):
    told = timed(f"asking for {job}", lambda: ask(job))
    assert told["alternatives"], told
    for other in told["alternatives"]:
        again = ask(other["job"])  # If it could start at once, the clock has moved on since.
        assert again["start"] == max(other["start"], again["now"]), (other, again)


def check_flood():
    with connect("127.0.0.2") as greedy:
        for id in range(50):
            send(greedy, LARGEST, id)
        assert timed("asking during a flood", lambda: ask(WIDE))["type"] == "estimate"
        assert {receive(greedy)["type"] for _ in range(50)} == {"estimate", "busy"}


def check_resending():
    """A question that's sent again and again doesn't shut out a neighbor on the same machine."""
    with connect("127.0.0.3") as impatient, connect("127.0.0.3") as neighbor:
        for _ in range(8):
            send(impatient, LARGEST)
        send(neighbor, WIDE)
        assert receive(neighbor)["type"] == "estimate", "the copies took every turn"
        assert receive(impatient)["type"] == "estimate"


def check_any_copies(seed):
    """Any 8 questions from one address each get their own estimate, however often they're sent.

    They may differ in nothing but the socket, the id or the job.
    """
    rng = random.Random(seed)
    address = f"127.0.1.{seed}"
    jobs = {"too_large": LARGEST, "queued_jobs": WIDE}  # By the obstacle that each is told.
    with connect(address) as first, connect(address) as second:
        questions = rng.sample(list(itertools.product([first, second], [1, 2, 3], jobs)), 8)
        copies = [each for each in questions for _ in range(rng.randint(1, 5))]
        rng.shuffle(copies)
        for client, id, obstacle in copies:
            send(client, jobs[obstacle], id)

        waiting = set(questions)
        while waiting:
            client = next(iter(waiting))[0]
            reply = json.loads(client.recv(2000))
            assert reply["answer"]["type"] == "estimate", (seed, reply)
            answered = (client, reply["id"], reply["answer"]["obstacle"]["type"])
            assert answered in questions, (seed, reply)
            waiting.discard(answered)


def check_many_commands():
    command = [PROGRAM, "ask", "--server", f"127.0.0.1:{PORT}", "--machines", "8", "--time", "2d"]
    running = [subprocess.Popen(command, stdout=subprocess.PIPE, text=True) for _ in range(30)]
    for each in running:
        assert each.communicate()[0].startswith("Start:") and each.returncode == 0


def check_backlog():
    """Once the senders of a burst of slow questions have given up, the server is free again."""
    for host in range(1, 31):
        with connect(f"127.0.2.{host}") as client:
            for id in range(8):
                send(client, LARGEST, id)
        time.sleep(0.01)

    time.sleep(PATIENCE + 2)
    for host in range(1, 31):
        with connect(f"127.0.2.{host}") as client:
            send(client, dict.fromkeys(WIDE, 1))
            assert receive(client)["type"] == "estimate", "old questions still have the turns"


def check_too_large_file():
    save(cluster_of(NAMES), stamp(0), file_size=MAX_FILE_SIZE + 1)
    assert subprocess.run(SERVE, capture_output=True, timeout=60).returncode == 2


def check_busy_cluster():
    cluster = busy_cluster()
    with serving("a busy cluster", cluster, GIVE_UP, file_size=MAX_FILE_SIZE) as server:
        before = ask(WIDE)["start"]
        check_alternatives(WIDE)
        check_alternatives(LARGEST)
        check_flood()
        check_resending()
        for seed in range(1, 11):
            check_any_copies(seed)
        timed("30 commands at once", check_many_commands)
        assert ask(WIDE)["start"] == before, "asking changed the queue"
        timed("reloading", lambda: reload(server, cluster))
        check_any_job(seed=1)


def check_shutdown():
    """A short job takes the last gap before a shutdown, which is listed after many reboots."""
    reboots = [
        {
            "name": "reboot",
            "machines": [NAMES[i % MACHINES]],
            "from": stamp(5000 + i // 100),
            "until": stamp(5001 + i // 100),
        }
        for i in range(100_000)
    ]
    shutdown = {"name": "power work", "from": stamp(3400), "until": stamp(13_000)}
    short = {**WIDE, "machines": MACHINES, "minutes": 600}
    with serving_idle() as server:
        reload(server, cluster_of(NAMES, queued=[short], maintenance=reboots + [shutdown]))
        told = timed("asking before a shutdown", lambda: ask(WIDE))
        until = shutdown["until"]
        assert told["start"] == until, told
        assert told["obstacle"] == {"type": "maintenance", "name": "power work", "until": until}

        # The gap has just under 2,800 minutes.
        shorter = {"job": WIDE | {"minutes": 2790}, "start": server.after_snapshot(600)}
        assert told["alternatives"] == [shorter], told
        check_any_job(seed=2)


def check_rolling_reboots():
    """The machines go down one after another, so a wide job's start moves in many small steps."""
    reboots = [
        {
            "name": "reboot",
            "machines": [NAMES[i % MACHINES]],
            "from": stamp(5 * i),
            "until": stamp(5 * i + 10),
        }
        for i in range(60_000)
    ]
    with serving_idle() as server:
        reload(server, cluster_of(NAMES, maintenance=reboots))
        told = ask_in_time({**WIDE, "machines": MACHINES - 9, "minutes": 60})
        assert told["start"] == stamp(5 * (60_000 - 10) + 10), told  # Just nine reboots are left.
        check_any_job(seed=3)
        check_backlog()  # Questions about this cluster are slow enough to pile up.
        timed("reloading after a backlog", lambda: reload(server, cluster_of(NAMES)))


def check_partitions():
    """The last 24 machines have GPUs, and a long queue for them. Many small partitions follow."""
    partitions = [
        {"name": "batch", "machines": NAMES[:-24], "max_minutes": 2880},
        {"name": "all", "machines": NAMES[::-1]},
    ] + [{"name": f"p{i}", "machines": [NAMES[i % MACHINES]]} for i in range(100_000)]
    gpu_job = {"machines": 1, "processors": 1, "memory_mib": 1024, "minutes": 60, "gpus": 4}
    queued = [gpu_job | {"partition": "all"}] * 24 * 100 + [
        {"machines": 1, "processors": 1, "memory_mib": 1, "minutes": 1, "partition": f"p{i}"}
        for i in range(100_000 - QUEUED, 100_000)
    ]
    cluster = cluster_of(NAMES, partitions=partitions, queued=queued)
    for machine in cluster["machines"]:
        machine["gpus"] = 4 * (machine["name"] in NAMES[-24:])

    with serving_idle() as server:
        reload(server, cluster)
        told = ask_in_time(gpu_job | {"partition": "all"})
        assert told["start"] == server.after_snapshot(100 * 60), told
        assert told["obstacle"] == {"type": "queued_jobs", "short_of": "gpus"}, told
        move = {"job": gpu_job | {"partition": "all"}, "start": told["start"]}
        assert ask_in_time(gpu_job)["alternatives"] == [move]
        check_alternatives(LARGEST | {"gpus": 1_000_000_000, "partition": "all"})
        check_any_job(seed=4)


check_too_large_file()
check_busy_cluster()
check_shutdown()
check_rolling_reboots()
check_partitions()
