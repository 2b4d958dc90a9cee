#!/usr/bin/env python3
"""Kills the library's process, between and during searches, as $PROGRAM reads a deed from a pipe.

Every function whose name begins with test_ is run."""
import os
import resource
import shutil
import signal
import subprocess
import time
from functools import partial
from itertools import product
from pathlib import Path
from typing import NamedTuple

DATA = Path(__file__).resolve().parent.parent / "testdata"
DEED = (DATA / "deed.txt").read_text("utf-8").splitlines(keepends=True)
REPORT = (DATA / "report.txt").read_text("utf-8")
CATALOG = Path("county.csv")


class Process(NamedTuple):
    id: int
    parent: int
    cpu_seconds: float
    command: str


def processes():
    """Reads /proc where there is one, since a small Linux system may have no ps."""
    if not os.path.exists("/proc/self/stat"):
        listing = subprocess.check_output("ps -A -ww -o pid= -o ppid= -o time= -o args=".split())
        for line in listing.decode(errors="replace").splitlines():
            pid, parent, used, command = line.split(None, 3)
            minutes, seconds = used.split(":")[-2:]
            yield Process(int(pid), int(parent), 60 * int(minutes) + float(seconds), command)
        return

    for folder in Path("/proc").glob("[0-9]*"):
        try:
            stat = (folder / "stat").read_bytes().rpartition(b")")[2].split()
            command = (folder / "cmdline").read_bytes().decode(errors="replace")
        except OSError:
            continue  # It has just ended.
        cpu_seconds = (int(stat[11]) + int(stat[12])) / os.sysconf("SC_CLK_TCK")
        yield Process(int(folder.name), int(stat[1]), cpu_seconds, command)


def wait_for(what, find):
    deadline = time.monotonic() + 60
    while not (found := find()):
        assert time.monotonic() < deadline, f"gave up waiting for {what}"
        time.sleep(0.005)
    return found


class Run:
    """The program, waiting for the first call of testdata/deed.txt."""

    def __enter__(self):
        options = ["--catalog", CATALOG, "--from", "M-101", "--tolerance", "2 links"]
        command = [os.environ["PROGRAM"], *options]
        with open("out", "w") as out, open("err", "w") as err:
            self.program = subprocess.Popen(
                command, stdin=subprocess.PIPE, stdout=out, stderr=err, bufsize=0
            )
        self.killed = set()
        wait_for("the opening", lambda: "Beginning" in self.report())
        self.send(1)  # This line is a comment.
        return self

    def __exit__(self, *_):
        self.program.kill()
        self.program.wait()

    def report(self):
        return Path("out").read_text("utf-8", errors="replace")

    def entry(self, line):
        return self.report().partition(f"\nLine {line}:")[2].partition("\nLine")[0]

    def send(self, line):
        self.program.stdin.write(DEED[line - 1].encode())

    def follow_noted(self, line, id):
        self.program.stdin.write(f"{DEED[line - 1].rstrip()} [use {id}]\n".encode())
        wait_for(f"line {line}'s entry", lambda: self.entry(line))

    def follow(self, *lines):
        for line in lines:
            self.send(line)
            wait_for(f"line {line}'s entry", lambda: self.entry(line))

    def library(self):
        """Returns the library's process, or None while it has none that hasn't been killed."""
        everyone, family = list(processes()), {self.program.pid}
        while children := {each.id for each in everyone if each.parent in family} - family:
            family |= children
        alive = family - self.killed
        return next((p for p in everyone if p.id in alive and "src.catalog" in p.command), None)

    def crash_library(self, cause=signal.SIGKILL):
        library = wait_for("the library's process", self.library)
        os.kill(library.id, cause)
        self.killed.add(library.id)

    def cpu_seconds(self):
        return wait_for("the library's process", self.library).cpu_seconds

    def finish(self):
        self.program.stdin.close()
        code, errors = self.program.wait(60), Path("err").read_text()
        assert code == 1 and errors.count("killed by signal") == len(self.killed), (code, errors)


class SlowRun(Run):
    """Has followed line 2, in a catalog so wordy that a search lasts long enough to interrupt.

    The library is known to be in a search by the processor time that it has used."""

    def __enter__(self):
        description = "hickory, " + " ".join(f"w{n}" for n in range(200))
        with CATALOG.open("a") as catalog:
            catalog.writelines(f'H{n},6000,5500,"{description}"\n' for n in range(10_000))
        super().__enter__()
        self.loading_cost = self.cpu_seconds()
        self.follow(2)
        self.search_cost = self.cpu_seconds() - self.loading_cost
        return self

    def follow_crashing(self, line, causes):
        """Crashes one attempt at the line's search for each cause, a quarter of the way in."""
        start = self.cpu_seconds()
        self.send(line)
        for cause in causes:
            wait_for("a search", lambda: self.cpu_seconds() > start + self.search_cost / 4)
            assert not self.entry(line), "the search was over before it could be interrupted"
            self.crash_library(cause)
            start = self.loading_cost
        wait_for(f"line {line}'s entry", lambda: self.entry(line))


def test_a_crash_before_every_lookup_changes_nothing():
    with Run() as run:
        for line in 2, 3, 4, 5:
            run.crash_library()
            run.follow(line)
        run.follow(6)
        run.finish()
        assert run.report() == REPORT, run.report()


def test_one_or_two_crashes_in_a_search_change_nothing():
    with SlowRun() as run:
        run.follow_crashing(3, [signal.SIGSEGV])
        run.follow_crashing(4, [signal.SIGABRT, signal.SIGKILL])
        run.follow(5, 6)
        run.finish()
        assert run.report() == REPORT, run.report()


def test_the_chain_goes_on_after_a_search_that_crashes_three_times():
    with SlowRun() as run:
        run.follow_crashing(3, [signal.SIGKILL] * 3)
        run.follow(4, 5, 6)
        run.finish()
        expect_only_line_3_unanswered(run)


def test_the_chain_goes_on_while_the_catalog_cannot_be_reloaded():
    with Run() as run:
        run.follow(2)
        away = CATALOG.rename("away.csv")
        run.crash_library()
        run.follow(3)
        away.rename(CATALOG)
        run.follow(4, 5, 6)
        run.finish()
        expect_only_line_3_unanswered(run)


def save(contents):
    """Replaces the catalog's file with a new one, as most editors do."""
    Path("new.csv").write_bytes(contents)
    Path("new.csv").replace(CATALOG)


def test_a_malformed_catalog_is_reloaded_once_an_editor_has_mended_it():
    with Run() as run:
        run.follow(2)
        whole = CATALOG.read_bytes()
        save(whole + b"M-110,5")
        run.crash_library()
        run.follow(3)
        save(whole)
        run.follow(4, 5, 6)
        run.finish()
        expect_only_line_3_unanswered(run)


def test_however_the_catalog_was_spoiled_it_is_reloaded_once_it_is_back():
    whole = CATALOG.read_bytes()
    writers = {"in place": CATALOG.write_bytes, "as a new file": save}
    spoilers = {"removed": CATALOG.unlink}
    for how, write in writers.items():
        spoilers[f"emptied {how}"] = partial(write, b"")
        spoilers[f"given a repeated id {how}"] = partial(write, whole + b"M-101,0,0,oak")

    for (spoiled, spoil), (mended, mend) in product(spoilers.items(), writers.items()):
        print(f"The catalog is {spoiled}, and put back {mended}.")
        with Run() as run:
            run.follow(2)
            spoil()
            run.crash_library()
            run.follow(3)
            mend(whole)
            run.follow(4, 5, 6)
            run.finish()
            expect_only_line_3_unanswered(run)


def expect_only_line_3_unanswered(run):
    trouble = "the catalog library kept failing, or couldn't reload the catalog"
    for line, words in [
        (3, f"not looked up: {trouble}"),
        (3, "corner: E 6505.48 N 5603.40 (computed from the call)"),
        (4, "ambiguous: 2 candidates"),
        (6, "accepted: M-101"),
        (6, "5 calls, 3 unresolved: line 3, line 4, line 5"),
    ]:
        assert words in run.entry(line), run.report()


def test_a_rival_that_is_gone_by_the_reload_gets_no_other_accepted():
    with Run() as run:
        run.follow(2, 3)
        rows = CATALOG.read_text().splitlines(keepends=True)
        CATALOG.write_text("".join(row for row in rows if "M-107" not in row))
        run.crash_library()
        run.follow(4, 5, 6)
        run.finish()
        trouble = "the catalog's file had changed when it was reloaded after a crash"
        assert f"not looked up: {trouble}" in run.entry(4), run.report()
        assert "accepted: M-101" in run.entry(6), run.report()


def test_a_note_is_followed_after_a_crash_but_not_in_a_catalog_that_has_changed():
    with Run() as run:
        run.follow(2, 3)
        run.crash_library()
        run.follow_noted(4, "M-106")
        CATALOG.write_text(CATALOG.read_text().replace("5071.00", "5070.50"))
        run.crash_library()
        run.follow_noted(5, "M-108")
        run.follow(6)
        run.finish()
        assert "accepted: M-106 (iron pipe), by id" in run.entry(4), run.report()
        assert "not looked up: the catalog's file had changed" in run.entry(5), run.report()
        assert "corner: E 5070.40 N 4778.60 (computed from the call)" in run.entry(5), run.report()
        assert "5 calls, 1 unresolved: line 5" in run.entry(6), run.report()


resource.setrlimit(resource.RLIMIT_CORE, (0, 0))
for test in [value for name, value in globals().items() if name.startswith("test_")]:
    shutil.copyfile(DATA / "county.csv", CATALOG)
    test()
