#!/usr/bin/env python3
"""Checks the built server for what a simulation can't show: real sockets, signals, files and memory.

SCENARIOS, at the end, lists the checks. Each runs in a folder of its own, so none relies on another.
The test runner starts this in an empty folder, and sets PROGRAM and PORT.
"""
import contextlib
import itertools
import os
import resource
import signal
import socket
import subprocess
from concurrent.futures import ThreadPoolExecutor

PROGRAM = os.path.abspath(os.environ["PROGRAM"])
PORT = int(os.environ["PORT"])
DATA = "ledger"
BENCHES = 50
JOBS_PER_BENCH = 5
READINGS_PER_WEIGHING = 100
FEW_FILES = 128
WITHDRAWALS = 10_000
FLICKERS = 200_000
FLICKERS_PER_BURST = 1_000
RACES = 50
MAX_SLIPS = 100
JOBS_PER_PAGE = 100
LONGEST_NAME = "n" * 64


def token(role, name):
    return f"{role}-{name}-secret-token"


def roster(role, names):
    return ",".join(f"{name}:{token(role, name)}" for name in names)


def longest(name):
    return name.rjust(len(LONGEST_NAME), "n")


NAMES = [LONGEST_NAME] + [f"bench-{i}" for i in range(BENCHES)]
NAMES += [longest(f"bench-{i}") for i in range(BENCHES)]
ENV = {
    **os.environ,
    "CLERKS": roster("clerk", NAMES),
    "SCALES": roster("scale", NAMES),
    "SUPERVISORS": roster("supervisor", ["sue"]),
}


def command(tolerance, port=PORT):
    flags = [f"--listen=127.0.0.1:{port}", f"--tolerance={tolerance}", f"--data={DATA}"]
    return [PROGRAM, *flags]


def run_to_exit(tolerance, port=PORT, env=ENV, timeout=30):
    """Runs a server that should refuse to start."""
    return subprocess.run(
        command(tolerance, port), env=env, capture_output=True, text=True, timeout=timeout
    )


@contextlib.contextmanager
def server(tolerance, set_limits=None):
    """Runs the server, and kills it at the end."""
    process = subprocess.Popen(
        command(tolerance), env=ENV, stdout=subprocess.PIPE, text=True, preexec_fn=set_limits
    )
    try:
        assert process.stdout.readline().startswith("listening on")
        yield process
    finally:
        process.kill()
        process.wait()


class Client:
    def __init__(self, role, name):
        self.name = name
        self.socket = socket.create_connection(("127.0.0.1", PORT), timeout=30)
        self.socket.setsockopt(socket.IPPROTO_TCP, socket.TCP_NODELAY, 1)
        self.lines = self.socket.makefile()
        self.ok(f"LOGIN {role} {token(role, name)}")

    def read(self):
        line = self.lines.readline()
        assert line, "the server closed the connection"
        return line.rstrip("\n")

    def wait_for(self, wanted):
        while self.read() != wanted:
            pass

    def send(self, *lines):
        self.socket.sendall("".join(f"{line}\n" for line in lines).encode())

    def reply(self):
        while not (reply := self.read()).startswith(("OK", "ERR")):
            pass
        return reply

    def ask(self, line):
        self.send(line)
        return self.reply()

    def ok(self, line):
        """Sends a line, and returns what follows the OK in its reply."""
        reply = self.ask(line)
        assert reply.startswith("OK"), f"{line}: {reply}"
        return reply[3:]

    def listing(self, line):
        return [self.read() for _ in range(int(self.ok(line)))]


def bench(name):
    """Signs in the clerk and the scale that have this name."""
    return Client("clerk", name), Client("scale", name)


def begin_session(clerk, scale, session):
    """Opens, pairs and tares a session. Returns the number of its tare."""
    clerk.ok(f"OPEN {session}")
    clerk.ok(f"PAIR {scale.name}")
    tare = clerk.ok("TARE")
    scale.wait_for(f"TARE {tare}")
    scale.ok(f"TARED {tare}")
    return tare


def weigh(clerk, scale, session, grams, readings=READINGS_PER_WEIGHING):
    tare = begin_session(clerk, scale, session)
    for number in range(readings):
        scale.ok(f"READING {tare} {number} {number}.123 settling")

    reading = f"READING {tare} {2**63 - 1} {grams} stable"
    scale.ok(reading)
    clerk.wait_for(f"EVENT {reading}")
    return clerk.ok(f"RECORD {grams}")


def work_at_bench(i):
    clerk, scale = bench(f"bench-{i}")
    for n in range(JOBS_PER_BENCH):
        weigh(clerk, scale, f"job-{i}-{n} issue gil", f"{i + 1}.500")
        job = weigh(clerk, scale, f"job-{i}-{n} return", f"{i + 1}.450")
        assert f"status=closed goldsmith=gil issued={i + 1}.500 " in job and " loss=0.050 " in job, job


def fill_jobs_at_bench(i):
    """Gives this bench's share of a page of jobs the most slips, with the longest names."""
    clerk, scale = bench(longest(f"bench-{i}"))
    for n in range(i, JOBS_PER_PAGE, BENCHES):
        job = longest(f"full-{n}")
        weigh(clerk, scale, f"{job} issue {longest('gus')}", "1000000.000", readings=0)
        for slip in range(MAX_SLIPS):
            weigh(clerk, scale, f"{job} stones {longest(str(slip))}", "1000000.000", readings=0)


@contextlib.contextmanager
def paused(process):
    """Stops the server, so that it later finds all that was sent meanwhile waiting at once."""
    process.send_signal(signal.SIGSTOP)
    os.waitpid(process.pid, os.WUNTRACED)
    yield
    process.send_signal(signal.SIGCONT)


def back_up_replies(scale):
    """Sends lines and reads nothing, until the server has stopped taking them."""
    pings = b"PING\n" * 10_000
    scale.socket.settimeout(1)
    sent = 0
    with contextlib.suppress(socket.timeout):
        while True:
            sent += scale.socket.send(pings[sent % len(pings) :])
    scale.socket.settimeout(30)
    return sent


def allow_few_files():
    resource.setrlimit(resource.RLIMIT_NOFILE, (FEW_FILES, FEW_FILES))


def fill_server():
    """Signs terminals in until one isn't let in. Returns their sockets, and what that one heard."""
    terminals = []
    while True:
        terminals.append(socket.create_connection(("127.0.0.1", PORT), timeout=30))
        terminals[-1].sendall(f"LOGIN supervisor {token('supervisor', 'sue')}\n".encode())
        if (reply := terminals[-1].makefile().readline()) != "OK sue\n":
            return terminals, reply


# Scenarios


def bad_tolerance_stops_the_start():
    for bad in ["-0.001", "0.0005", "1%"]:
        assert run_to_exit(bad).returncode == 2, bad


def bad_token_stops_the_start():
    """A PIN, two pairs that ran together or a huge token is found even behind many good tokens."""
    bad_tokens = ["4821", f"{'4821' * 8};bo:{'4821' * 9}", "4821" * 25_000]
    for variable, bad in itertools.product(["CLERKS", "SCALES", "SUPERVISORS"], bad_tokens):
        ended = run_to_exit("0.050", env={**ENV, variable: f"{ENV[variable]},kim:{bad}"})
        assert (ended.returncode, ended.stdout) == (2, ""), ended
        assert "16 to 256 bytes" in ended.stderr, ended
        assert variable in ended.stderr and "4821" not in ended.stderr, ended


def data_folder_is_private():
    """The jobs are where --data says, and neither another user nor a second server gets at them."""
    with server("0.050"):
        weigh(*bench("bench-0"), "ring issue gil", "12.500")
        assert os.listdir(DATA) and not os.path.exists("data")
        assert os.stat(DATA).st_mode & 0o077 == 0
        second = run_to_exit("0.050", port=PORT + 1, timeout=60)
        assert second.returncode == 3, second


def work_of_many_benches_survives_a_kill_and_a_shutdown():
    with server("0.050"):
        clerk, scale = bench(LONGEST_NAME)
        weigh(clerk, scale, f"{LONGEST_NAME} issue {LONGEST_NAME}", "1000000.000")
        held = weigh(clerk, scale, f"{LONGEST_NAME} return", "0.000")
        assert " status=held " in held and " loss=1000000.000 " in held, held

        with ThreadPoolExecutor(BENCHES) as pool:
            list(pool.map(work_at_bench, range(BENCHES)))

    # A wider tolerance doesn't release a job that's already held.
    with server("1000000") as process:
        sue = Client("supervisor", "sue")
        assert sue.listing("JOBS held") == [held]
        assert " status=closed " in sue.ok(f"SIGNOFF {LONGEST_NAME}")

        closed = []
        while page := sue.listing(f"JOBS closed {closed[-1] if closed else ''}"):
            assert len(page) <= 100
            closed += [row.split()[0].removeprefix("job=") for row in page]
        jobs = [f"job-{i}-{n}" for i in range(BENCHES) for n in range(JOBS_PER_BENCH)]
        assert closed == sorted(jobs + [LONGEST_NAME])

        process.terminate()
        assert sue.read() == "BYE shutdown"
        assert process.wait(timeout=10) == 0

    with server("0.050"):
        assert f" jobs_closed={len(jobs)} " in Client("supervisor", "sue").ok("BALANCE gil")


def longest_bad_lines_leave_no_reading():
    """The clerk reads nothing until the scale has sent them all."""
    with server("0.050"):
        clerk, scale = bench("bench-0")
        tare = begin_session(clerk, scale, "ring issue gil")
        for number in range(WITHDRAWALS):
            scale.ok(f"READING {tare} {number} 12.500 stable")
            too_heavy = f"READING {tare} {number} ".ljust(505, "9") + " stable"
            assert scale.ask(too_heavy) == "ERR malformed"

        clerk.socket.sendall(b"RECORD 12.500\nPING\n")
        heard = list(iter(clerk.read, "OK"))
        assert sorted(heard[-2:]) == ["ERR no_reading", f"EVENT WITHDRAWN {tare}"], heard[-2:]
        clerk.ok("CANCEL")


def largest_gain_is_held():
    with server("999999.998"):
        clerk, scale = bench("bench-0")
        weigh(clerk, scale, "gain issue gil", "0.001")
        gain = weigh(clerk, scale, "gain return", "1000000.000")
        assert " status=held " in gain and " loss=-999999.999 " in gain, gain


def largest_weight_survives_flickers_but_not_a_swing():
    """The swing is the widest that there is, and the flickers have the highest numbers."""
    with server("0.050"):
        clerk, scale = bench("bench-0")
        weigh(clerk, scale, "flicker issue gil", "1000000.000")
        tare = begin_session(clerk, scale, "flicker return")
        for number, weight in enumerate(["1000000 stable", "-1000000 settling", "1000000 settling"]):
            scale.ok(f"READING {tare} {number} {weight}")
        assert clerk.ask("RECORD 1000000") == "ERR settling"

        stable = 2**63 - 1 - FLICKERS
        scale.ok(f"READING {tare} {stable} 999999.998 stable")
        for first in range(stable + 1, 2**63, FLICKERS_PER_BURST):
            burst = [
                f"READING {tare} {number} {['999999.996', '1000000.000'][number % 2]} settling"
                for number in range(first, first + FLICKERS_PER_BURST)
            ]
            scale.send(*burst)
            assert all(scale.read() == "OK" for _ in burst)
            clerk.wait_for(f"EVENT {burst[-1]}")

        assert clerk.ask("RECORD 1000000") == "ERR weight_differs"
        assert " returned=999999.998 loss=0.002 " in clerk.ok("RECORD 999999.998")
        assert f" return_reading={stable} " in clerk.ok("JOB flicker")


def page_of_largest_jobs_survives_a_kill():
    """It also has to fit in one connection's memory."""
    with server("0.050"), ThreadPoolExecutor(BENCHES) as pool:
        list(pool.map(fill_jobs_at_bench, range(BENCHES)))

        # This job belongs neither on the page nor in the balance.
        clerk, scale = bench("bench-0")
        weigh(clerk, scale, "closed issue gil", "1.000")
        weigh(clerk, scale, "closed return", "1.000")

    with server("0.050"):
        sue = Client("supervisor", "sue")
        totals = f"goldsmith={longest('gus')} issued=1000000.000 stones=100000000.000 out=101000000.000"
        jobs = sorted(longest(f"full-{n}") for n in range(JOBS_PER_PAGE))
        assert sue.listing("JOBS issued") == [f"job={job} status=issued {totals}" for job in jobs]
        assert " jobs_out=100 out=10100000000.000 " in sue.ok(f"BALANCE {longest('gus')}")

        clerk, scale = bench(LONGEST_NAME)
        assert " loss=101000000.000 " in weigh(clerk, scale, f"{jobs[0]} return", "0.000")
        rows = [row.split() for row in sue.listing(f"LEDGER {jobs[0]}")]
        assert [row[0] for row in rows] == ["kind=issue", *["kind=stones"] * MAX_SLIPS, "kind=return"]
        assert [row[1] for row in rows[1:-1]] == [f"slip={longest(str(n))}" for n in range(MAX_SLIPS)]


def full_server_turns_only_newcomers_away():
    """A bench that's already there can still weigh and save."""
    with server("0.050", allow_few_files):
        clerk, scale = bench("bench-0")
        terminals, reply = fill_server()
        assert reply == "BYE full\n" and len(terminals) > FEW_FILES // 4, (reply, len(terminals))
        issued = weigh(clerk, scale, "late issue gil", "1.000")
        assert issued == "job=late status=issued goldsmith=gil issued=1.000", issued


def record_overtakes_nothing_from_its_scale():
    """The lines may be in the server's buffer or the system's, and a disconnection counts too."""
    with server("0.050") as process:
        clerk, scale = bench("bench-0")
        for race in range(RACES):
            tare = begin_session(clerk, scale, "race issue gil")
            scale.ok(f"READING {tare} 0 12.500 stable")
            burst = [f"READING {tare} {number} 12.501 settling" for number in range(1, 2 + 10 * race)]
            with paused(process) if race % 2 else contextlib.nullcontext():
                scale.send(*burst, f"READING {tare} {len(burst) + 1} 20.000 settling")
                clerk.send("RECORD 12.500")
            assert clerk.reply() == "ERR settling", race
            clerk.ok("CANCEL")

        tare = begin_session(clerk, scale, "race issue gil")
        scale.ok(f"READING {tare} 0 12.500 stable")
        with paused(process):
            clerk.send("RECORD 12.500")
            scale.socket.shutdown(socket.SHUT_WR)
        assert clerk.reply() == "ERR not_paired"


def record_is_refused_while_replies_are_backed_up():
    """Once the scale has read them, half a line doesn't hold the RECORD up."""
    with server("0.050"):
        clerk, scale = bench("bench-0")
        tare = begin_session(clerk, scale, "behind issue gil")
        scale.ok(f"READING {tare} 0 12.500 stable")
        lines, extra = divmod(back_up_replies(scale), len("PING\n"))
        assert clerk.ask("RECORD 12.500") == "ERR scale_behind"
        assert clerk.ask("JOB behind") == "ERR unknown_job"

        assert scale.lines.read(lines * len("OK\n")) == "OK\n" * lines
        assert scale.ask("PING"[extra:]) == "OK"
        scale.socket.sendall(f"READING {tare} 1 20.000 stable\nREADING {tare} 2 9.0".encode())
        assert clerk.ok("RECORD 20.000").endswith(" issued=20.000")


SCENARIOS = [
    bad_tolerance_stops_the_start,
    bad_token_stops_the_start,
    data_folder_is_private,
    work_of_many_benches_survives_a_kill_and_a_shutdown,
    longest_bad_lines_leave_no_reading,
    largest_gain_is_held,
    largest_weight_survives_flickers_but_not_a_swing,
    page_of_largest_jobs_survives_a_kill,
    full_server_turns_only_newcomers_away,
    record_overtakes_nothing_from_its_scale,
    record_is_refused_while_replies_are_backed_up,
]

for scenario in SCENARIOS:
    print(scenario.__name__, flush=True)
    os.mkdir(scenario.__name__)
    os.chdir(scenario.__name__)
    scenario()
    os.chdir("..")
