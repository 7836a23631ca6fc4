#!/usr/bin/env python3
# Calls the package from Python, on threads with as little stack as README.md allows for each limit.

import glob
import importlib
import random
import re
import subprocess
import sys
import tempfile
import threading
import zipfile
from concurrent.futures import ThreadPoolExecutor
from contextlib import suppress
from pathlib import Path


def load_library(folder):
    build = ["stet", "build", "test/host/calls.stet", "--lib", "python", "-o", folder]
    subprocess.run(build, check=True)
    [wheel] = glob.glob(f"{folder}/*.whl")
    zipfile.ZipFile(wheel).extractall(folder)
    sys.path.insert(0, folder)
    return importlib.import_module("stet_calls")


def expect_too_deep(read, contents, limit):
    try:
        read(contents, limit)
    except itc.Failed as error:
        assert f"deeper than the depth_limit of {limit}" in error.text(), error
    else:
        raise AssertionError("a tree past the limit was read")


def use_deepest_version(limit):
    text = "(0, 0, " * limit + "1" + ")" * limit
    version = itc.parse_version(text, limit)
    decoded = itc.decode_version(itc.encode_version(version), limit)
    assert itc.compare(version, decoded) == "equal"

    stamp = itc.parse_stamp("(0, 0)", limit)
    itc.observe(stamp, version)
    itc.observe(stamp, decoded)
    assert itc.print_version(itc.version_of(stamp)) == text


def refuse_endless_nesting(limit):
    expect_too_deep(itc.decode_version, bytes(1_000), limit)
    expect_too_deep(itc.parse_version, "(0," * 5_000, limit)
    expect_too_deep(itc.decode_stamp, b"\xff" * 5_000, limit)
    expect_too_deep(itc.decode_report, b"\x2e" + b"\xff" * 5_000, limit)
    for tree in ["(" * 5_000, "(1," + "(0," * 5_000]:
        expect_too_deep(itc.parse_stamp, tree, limit)
        expect_too_deep(itc.parse_report, f"report {tree}", limit)


# A tree that many levels deep. Each level is one of `splits`, with the level below at its "_".
def nested(rng, levels, splits, deepest):
    picks = rng.sample(splits, rng.choice([1, len(splits)]))
    text = deepest
    for _ in range(levels - 1):
        text = rng.choice(picks).replace("_", text)
    return text


def use_deepest_stamps(limit):
    rng = random.Random(1)
    for _ in range(100):
        share = nested(rng, limit, ["(_, 0)", "(0, _)", "(_, 1)", "(1, _)"], "(1, 0)")
        splits = ["(0, _, 0)", "(0, 0, _)", "(1, _, 0)", "(1, 0, _)"]
        counts = nested(rng, limit, splits, "(0, 0, 1)")
        for text in [f"({share}, {counts})", f"({share}, 0)", f"(1, {counts})"]:
            make_every_call(text, limit)


def make_every_call(text, limit):
    stamp = itc.decode_stamp(itc.encode_stamp(itc.parse_stamp(text, limit)), limit)
    assert itc.print_stamp(stamp) == text

    report = itc.parse_report(f"report {text}", limit)
    sent = itc.decode_report(itc.encode_report(itc.report_of(stamp)), limit)
    assert itc.are_same_reports(sent, report) and itc.print_report(sent) == f"report {text}"

    before = itc.parse_version(itc.print_version(itc.version_of(stamp)), limit)
    itc.event(stamp)
    after = itc.decode_version(itc.encode_version(itc.version_of(stamp)), limit)
    assert itc.compare(before, after) == "before"
    assert itc.are_same_versions(itc.merged(before, after), after)
    itc.observe(stamp, before)

    reclaimer = itc.parse_stamp("(0, 0)", limit)
    itc.reclaim(reclaimer, [report, sent] * 10)

    # A stamp in one piece is refused, once the call has gone down to its deepest level.
    with suppress(itc.ForkLimit):
        itc.join(stamp, itc.fork(stamp, limit))
    with suppress(itc.ForkLimit):
        itc.join(stamp, itc.fork_many(stamp, 1, limit)[0])

    itc.join(reclaimer, stamp)
    assert itc.owns_all(reclaimer)


with tempfile.TemporaryDirectory() as folder:
    itc = load_library(folder)

    rows = re.findall(r"^\| (\d+) KiB \| ([\d,]*\d)", Path("README.md").read_text("utf-8"), re.M)
    safe_limits = {int(kib): int(limit.replace(",", "")) for kib, limit in rows}
    assert 128 in safe_limits and itc.DEFAULT_DEPTH_LIMIT in safe_limits.values()

    # The smallest goes first, since a new thread may be given a larger stack that's been freed.
    for kib, limit in sorted(safe_limits.items()):
        threading.stack_size(kib * 1024)
        with ThreadPoolExecutor(1) as thread:
            for check in [use_deepest_stamps, use_deepest_version, refuse_endless_nesting]:
                thread.submit(check, limit).result()
        print(f"{limit} levels fit in {kib} KiB")
