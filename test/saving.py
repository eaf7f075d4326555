#!/usr/bin/env python3
"""Saves the reports of an export of about a hundred pieces, and stops some of the saves part way."""
import os
import pathlib
import resource
import signal
import subprocess
import sys

PROGRAM = os.environ["PROGRAM"]
SAVE = [PROGRAM, "export.csv", "--report", "records", "--output", "reports/saved"]
saved = pathlib.Path("reports/saved")


def drafts():
    return [name for name in os.listdir("reports") if name != "saved"]


def signal_during_save(number):
    """Returns the exit code of a run that was sent the signal while it had a draft."""
    for _ in range(20):
        saved.write_bytes(b"old")
        run = subprocess.Popen(SAVE, stderr=subprocess.DEVNULL)
        while run.poll() is None and not drafts():
            pass
        run.send_signal(number)
        if run.wait() != 0 and saved.read_bytes() == b"old":
            return run.returncode

        # On a busy machine, the save can finish first.
        assert saved.read_bytes() == printed["records"] and not drafts()
    sys.exit("no save was stopped")


def limit_file_size():
    resource.setrlimit(resource.RLIMIT_FSIZE, (1 << 20, 1 << 20))


with open("export.csv", "wb") as export:
    maker = pathlib.Path(__file__).with_name("export.py")
    subprocess.run([sys.executable, maker, "6000"], stdout=export, check=True)
os.mkdir("reports")

printed = {}
for report in ["summary", "records", "repairs", "species", "populations", "collections"]:
    command = [PROGRAM, "--report", report]
    printed[report] = subprocess.check_output([*command, "export.csv"])
    for source, piped in [("export.csv", b""), ("-", pathlib.Path("export.csv").read_bytes())]:
        saved.write_bytes(b"old")
        assert subprocess.check_output([*command, source, "-o", saved], input=piped) == b""
        assert saved.read_bytes() == printed[report] and not drafts(), (report, source)

# A write fails after many have succeeded, as on a disk that fills up.
saved.write_bytes(b"old")
run = subprocess.run(SAVE, capture_output=True, preexec_fn=limit_file_size)
assert run.returncode == 3 and b"wasn't saved to reports/saved" in run.stderr, run
assert saved.read_bytes() == b"old" and not drafts()

for number in [signal.SIGINT, signal.SIGTERM, signal.SIGHUP]:
    signal.signal(number, signal.SIG_DFL)  # If it's ignored here, the program ignores it too.
    assert signal_during_save(number) == -number and not drafts(), number

# Nothing can clean up after a kill, until the next save.
assert signal_during_save(signal.SIGKILL) == -signal.SIGKILL
subprocess.run(SAVE, check=True)
assert saved.read_bytes() == printed["records"] and not drafts()
