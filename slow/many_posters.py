#!/usr/bin/env python3
"""Replaces and suspends an agreement that 10,000 released posters name. Run it after `stet build`."""
import json, os, sys, tempfile, timeit
from concurrent.futures import ThreadPoolExecutor
from pathlib import Path

PROJECT = Path(__file__).resolve().parent.parent
sys.path.append(str(PROJECT / "test"))
from client import Server, call, release, save_agreement


def release_posters(count, token):
    """Releases posters whose painting names the agreement lind. Returns their ids, and its permissions."""
    poster = json.loads((PROJECT / "examples" / "poster.json").read_text())
    permissions = poster["object"][1].pop("permissions")
    permissions[0].update(regions="everywhere", lasts="indefinitely")
    poster["object"][1].update(agreements=["lind"], work={"kind": "artwork", "authors": []})
    save_agreement("lind", permissions, token)
    with ThreadPoolExecutor(32) as pool:
        paths = pool.map(lambda _: release(poster, token), range(count))
        return [path.removeprefix("/records/") for path in paths], permissions


def check_sizes(ids, expected):
    for record_id in ids[::-99]:
        shown = call("GET", f"/collection/{record_id}?region=r0&use=display")
        assert [photograph["size"] for photograph in shown["photographs"]] == expected, shown


data = tempfile.TemporaryDirectory()
port = os.environ.setdefault("PORT", "8471")
os.environ.update(PROGRAM=str(PROJECT / "tmp" / "main"), URL=f"http://127.0.0.1:{port}", DATA=data.name)
with Server() as server:
    token = server.token
    call("PUT", "/regions/r0", {"name": "A region", "periods": []}, token)
    ids, [permission] = release_posters(10_000, token)
    for change, sizes in [
        (lambda: save_agreement("lind", [permission | {"size": {"up_to": 400}}], token, 1), [{"up_to": 400}]),
        (lambda: call("PUT", "/agreements/lind/suspension", token=token), []),
    ]:
        assert timeit.timeit(change, number=1) < 1
        check_sizes(ids, sizes)
        server.restart()
        check_sizes(ids, sizes)
print("passed")
