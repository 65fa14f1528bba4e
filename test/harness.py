"""What the scripts share: writing snapshots, running the built server, and asking it questions."""
import contextlib
import json
import os
import select
import socket
import subprocess
import time
from datetime import datetime, timedelta, timezone

PROGRAM, PORT = os.environ["PROGRAM"], int(os.environ["PORT"])
SERVE = [PROGRAM, "serve", "--listen", f"127.0.0.1:{PORT}", "--snapshot", "cluster.json"]
PATIENCE = 10  # The seconds after which the command gives up.

# A server's first snapshot is taken at this time, and each later one a second after the last. So
# its first 60 aren't in the future.
ORIGIN = datetime.now(timezone.utc).replace(microsecond=0) - timedelta(minutes=1)


def stamp(minutes, seconds=0):
    return (ORIGIN + timedelta(minutes=minutes, seconds=seconds)).strftime("%Y-%m-%dT%H:%M:%SZ")


def machine_names(count):
    return [f"node{i}" for i in range(count)]


def cluster_of(names, **members):
    machines = [{"name": name, "processors": 64, "memory_mib": 256_000} for name in names]
    return {"machines": machines, "running": [], "maintenance": [], "queued": []} | members


def save(cluster, taken_at, file_size=0):
    with open("next.json", "w") as file:
        file.write(json.dumps({"taken_at": taken_at} | cluster).ljust(file_size))
    os.replace("next.json", "cluster.json")


class Server:
    def __init__(self, process):
        self.process = process
        self.exports = 0

    def after_snapshot(self, minutes):
        """The time that's this long after the latest snapshot was taken."""
        return stamp(minutes, self.exports)

    def export(self, cluster):
        """Replaces the file with a newer snapshot, and returns its time."""
        self.exports += 1
        taken_at = self.after_snapshot(0)
        save(cluster, taken_at)
        return taken_at


@contextlib.contextmanager
def serving(what, cluster, within, file_size=0):
    """Runs a server, which has to listen within that many seconds, and to stop cleanly."""
    save(cluster, stamp(0), file_size)
    with subprocess.Popen(SERVE, stdout=subprocess.PIPE) as process:
        try:
            output = process.stdout
            ready = timed(f"starting on {what}", lambda: select.select([output], [], [], within)[0])
            assert ready and output.readline().startswith(b"listening"), what
            yield Server(process)
            process.terminate()
            assert timed("stopping", lambda: process.wait(10)) == 0
        finally:
            process.kill()


def connect(address):
    client = socket.socket(socket.AF_INET, socket.SOCK_DGRAM)
    client.bind((address, 0))
    client.connect(("127.0.0.1", PORT))
    client.settimeout(30)
    return client


def send(client, job, id=1):
    client.send(json.dumps({"id": id, "job": job}).ljust(1200).encode())


def receive(client):
    return json.loads(client.recv(2000))["answer"]


def ask(job):
    with connect("127.0.0.1") as client:
        send(client, job)
        return receive(client)


def timed(what, work):
    began = time.monotonic()
    result = work()
    print(f"{what}: {time.monotonic() - began:.2f} s")
    return result


def ask_in_time(job):
    began = time.monotonic()
    told = timed(f"asking for {job}", lambda: ask(job))
    assert time.monotonic() - began < PATIENCE and told["type"] == "estimate", (job, told)
    return told
