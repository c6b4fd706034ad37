#!/usr/bin/env python3
"""Starts on data that the last build without agreements wrote: the example poster, released, and a
draft of exactly 160 KiB. replies.json has what that build sent to the staff."""
import json, subprocess
from pathlib import Path

from client import Server, call

OLD = Path(__file__).resolve().parent / "before-agreements"

Path("data").mkdir(mode=0o700)
subprocess.run(["tar", "-xzf", OLD / "data.tar.gz", "-C", "data"], check=True)
with Server() as server:
    token = server.token
    replies = json.loads((OLD / "replies.json").read_text())
    for path, reply in replies.items():
        assert call("GET", path, token=token) == reply, path

    poster, large = (f"/records/{record['id']}" for record in replies["/records"]["records"])
    [shown] = call("GET", "/collection?region=eu&use=display")["records"]
    expected = call("GET", f"{poster}/preview?region=eu&use=display", token=token)["shown"]
    assert shown["photographs"] == [photograph | {"images": []} for photograph in expected["photographs"]]
    assert (shown["captions"], shown["credits"]) == (expected["captions"], expected["credits"])
    events = call("GET", "/upcoming?through=2035-01-01", token=token)["events"]
    assert all(event["agreements"] == [] for event in events)

    record = call("GET", large, token=token)["record"]
    assert len(json.dumps(record, separators=(",", ":"))) == 160 * 1024
    assert call("PUT", large, {"revision": 1, "record": record}, token)["record"] == record

    europe = {"name": "Europe", "revision": 1, "periods": [
        {"kind": "artwork", "years": 70, "after": "death", "anonymous": False},
        {"kind": "design", "years": 70, "after": "publication", "anonymous": True}]}
    assert call("GET", "/regions") == {"regions": [europe | {"code": "eu"}]}
    call("PUT", "/regions/eu", europe | {"revision": 0}, token, 409)
    assert call("PUT", "/regions/eu", europe, token)["revision"] == 2
