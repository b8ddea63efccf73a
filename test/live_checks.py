"""The checks of live.json that several scripts share."""
import json
import pathlib
import signal
import subprocess
import time

PARTS = ("real", "imaginary", "weight")


def check_balance(seen):
    """Each tally has to be the sum of the baselines that include its antenna."""
    for tally in seen["tallies"]:
        own = [sums for sums in seen["baselines"] if tally["antenna"] in (sums["lower"], sums["upper"])]
        for part in PARTS:
            assert tally[part] == sum(sums[part] for sums in own), (tally, own)


def stop_with_signal(command, folder, sent, is_ready, seconds_later=0):
    """Signals a run once `is_ready` accepts its live.json's path, and returns what that then holds.

    The run has to stop soon, tell the solver, and leave no hidden file.
    """
    live = pathlib.Path(folder, "live.json")

    # Whatever started this script may have left the signal ignored.
    signal.signal(sent, signal.SIG_DFL)
    with subprocess.Popen(command) as process:
        while process.poll() is None and not is_ready(live):
            time.sleep(0.1)
        time.sleep(seconds_later)
        process.send_signal(sent)
        sent_at = time.monotonic()

    assert time.monotonic() - sent_at < 5, folder
    assert process.returncode == -sent, folder
    assert not list(live.parent.glob(".*")), folder
    seen = json.loads(live.read_text())
    assert seen["state"] == "failed", folder
    return seen
