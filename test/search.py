#!/usr/bin/env python3
"""Searches 10,000 posters in the built server, and then the records that take the longest to search."""
import json, timeit, urllib.parse
from concurrent.futures import ThreadPoolExecutor
from pathlib import Path

from client import Server, call, release

POSTER = (Path(__file__).resolve().parent.parent / "examples" / "poster.json").read_text()
FREE = {"name": "A", "work": {"kind": "text", "authors": [], "created": "1500"}}


def cafe_poster():
    poster = json.loads(POSTER) | {"title": "Café by the Lake"}
    poster["captions"][0]["text"] = "A print for the summer timetable."
    poster["object"][1]["work"]["authors"] = [{"name": "Albrecht Dürer", "died": "1528"}]
    return poster


def slowest_records():
    """Each is close to 160 KiB, and is filled with one of the things that take the longest to search."""
    for text in ["a" * 10_000, "ǻ" * 5_000, "한" * 3_300, "\u0315\u0316" * 2_500, "\u05ae\u05b0" * 2_500]:
        captions = [{"name": f"c{i}", "text": text, "layers": [FREE]} for i in range(16)]
        yield {"title": "Long", "object": [], "captions": captions}
    work = {"kind": "artwork", "authors": [{"name": "é", "died": "1500"}] * 5_700}
    yield {"title": "Long", "object": [{"name": "A", "work": work}], "photographs": [{"name": "p", "layers": [FREE]}]}


def check_search(query, expected, token):
    """Both lists find just the expected records, in under a second."""
    for route in ["/records?", "/collection?region=eu&use=display&"]:
        path = route + urllib.parse.urlencode({"q": query})
        page = call("GET", path, token=token)
        assert [f"/records/{record['id']}" for record in page["records"]] == expected and "next" not in page, path
        assert min(timeit.repeat(lambda: call("GET", path, token=token), number=1, repeat=3)) < 1, path


with Server() as server:
    token = server.token
    periods = [{"kind": "artwork", "years": 70, "after": "death"},
               {"kind": "text", "years": 70, "after": "creation", "anonymous": True}]
    call("PUT", "/regions/eu", {"name": "Europe", "periods": periods}, token)

    # A's own permission ends in 2029, and this runs on the real clock.
    poster = json.loads(POSTER.replace("2029-06-30", "9000"))
    cafes = [release(cafe_poster(), token)]
    with ThreadPoolExecutor(32) as pool:
        list(pool.map(lambda _: release(poster, token), range(10_000)))
    cafes.append(release(cafe_poster(), token))
    check_search("timetable", cafes, token)
    check_search("summer DÜRER", cafes, token)
    check_search("zebra", [], token)

    for record in slowest_records():
        release(record, token)
    for query in ["a " * 49 + "az", "a" * 99 + "b", "\U00020000" * 100]:
        check_search(query, [], token)
