#!/usr/bin/env python3
# Calls the package from Python, on threads with as little stack as README.md allows for each limit.

import glob
import importlib
import subprocess
import sys
import tempfile
import threading
import zipfile
from concurrent.futures import ThreadPoolExecutor


def load_library(folder):
    build = ["stet", "build", "test/host/calls.stet", "--lib", "python", "-o", folder]
    subprocess.run(build, check=True)
    [wheel] = glob.glob(f"{folder}/*.whl")
    zipfile.ZipFile(wheel).extractall(folder)
    sys.path.insert(0, folder)
    return importlib.import_module("stet_calls")


def expect_too_deep(read, contents, limit):
    try:
        read(contents, limit)
    except itc.Failed as error:
        assert f"deeper than the depth_limit of {limit}" in error.text(), error
    else:
        raise AssertionError("a tree past the limit was read")


def use_deepest_version(limit):
    text = "(0, 0, " * limit + "1" + ")" * limit
    version = itc.parse_version(text, limit)
    decoded = itc.decode_version(itc.encode_version(version), limit)
    assert itc.compare(version, decoded) == "equal"

    stamp = itc.parse_stamp("(0, 0)", limit)
    itc.observe(stamp, version)
    itc.observe(stamp, decoded)
    assert itc.print_version(itc.version_of(stamp)) == text


def refuse_endless_nesting(limit):
    expect_too_deep(itc.decode_version, bytes(1_000), limit)
    expect_too_deep(itc.parse_version, "(0," * 5_000, limit)


with tempfile.TemporaryDirectory() as folder:
    itc = load_library(folder)

    # README.md asks for no more stack with the default than with any lower limit.
    safe_limits = {128: itc.DEFAULT_DEPTH_LIMIT, 256: itc.DEFAULT_DEPTH_LIMIT}

    # The smallest goes first, since a new thread may be given a larger stack that's been freed.
    for kib, limit in sorted(safe_limits.items()):
        threading.stack_size(kib * 1024)
        with ThreadPoolExecutor(1) as thread:
            for check in [use_deepest_version, refuse_endless_nesting]:
                thread.submit(check, limit).result()
        print(f"{limit} levels fit in {kib} KiB")
