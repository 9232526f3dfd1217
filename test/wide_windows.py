#!/usr/bin/env python3
"""Runs logs of a million lines on one terminal, with windows of a day. In each, a search that
scanned the window for each loss would take tens of billions of steps."""
import os
import subprocess

TIME_LIMIT = 60  # Each takes a few seconds.


def queued(id, prompt="total"):
    script = '"text":"Total dos euros","important":{"amount":[2,3]}'
    return f'"queued","id":"{id}","prompt":"{prompt}",{script}'


def about(event, id):
    return f'"{event}","id":"{id}"'


def spoken(id, prompt="total"):
    return [queued(id, prompt), about("started", id), about("finished", id)]


def failed_retries(skip_key):
    """Only the last of each loss's retries is heard, and many skips follow the last other key."""
    yield '"key","key":"repeat"'
    for n in range(333_333):
        yield from [f'"key","key":"{skip_key}"', queued(n), about("interrupted", n)]
    yield from spoken("last")


def backlog():
    """All that was queued before the losses begins before their first successor does."""
    yield from (queued(f"early{n}", "draw") for n in range(200_000))
    for n in range(200_000):
        yield from [queued(n), about("interrupted", n)]
    for n in range(200_000):
        yield from [about("started", f"early{n}"), about("finished", f"early{n}")]
    yield from spoken("warning", "battery")
    yield queued("open")


def check(events, expected, skip_keys=()):
    with open("day.jsonl", "w") as log:
        for ms, event in enumerate(events):
            at = f"2027-01-05T09:{ms // 60_000:02}:{ms // 1000 % 60:02}.{ms % 1000:03}Z"
            log.write(f'{{"at":"{at}","terminal":"t","event":{event}}}\n')

    options = ["--show", "causes", "--cause-window", "24h", "--retry-window", "24h"]
    options += [f"--skip-key={name}" for name in skip_keys]
    command = [os.environ["PROGRAM"], *options, "day.jsonl"]
    report = subprocess.check_output(command, encoding="utf-8", timeout=TIME_LIMIT)
    assert report.splitlines() == ["Causes of the losses", *expected], report


recovered = ["1. prompt total: 333,333 losses, 0 not recovered", "  total: recovered (333,333)"]
check(failed_retries("skip"), recovered)
check(failed_retries("key9999"), recovered, [f"key{n}" for n in range(10_000)])
check(
    backlog(),
    ["1. prompt battery: 200,000 losses, 0 not recovered", "  total: recovery unknown (200,000)"],
)
