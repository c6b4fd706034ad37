#!/usr/bin/env python3
"""Tries the built server on real sockets and files, at its largest sizes. PROGRAM is its path, and URL its address."""
import datetime, random, struct, timeit

from client import Server, call, release, save_agreement


def largest_record():
    """Has the most photographs, under as many object permissions as fit in a request."""
    def layer(number, permissions):
        work = {"kind": "artwork", "authors": [], "created": "1500" if not permissions else "unknown"}
        return {"name": "A", "work": work, "credit": f"Credit {number}", "permissions": permissions}

    def permission(number):  # Each is larger than the next, and ends sooner.
        last_day = datetime.date.today() + datetime.timedelta(days=2 + number % 20 * 20 + number // 20)
        return {"grantor": "A", "regions": "everywhere", "uses": ["display"], "starts": "2020",
                "size": {"up_to": 9000 - number % 20 * 20 - number // 20},
                "lasts": {"through": str(last_day)}}

    return {
        "title": "The largest record",
        "object": [layer(i, [permission(i * 20 + j) for j in range(20)]) for i in range(20)],
        "photographs": [{"name": f"p{i}", "layers": [layer(i, [])]} for i in range(50)],
    }


def crowded_record(authors=1, codes=0, uses=1):
    """Has 400 permissions that end on different days, but all are hidden by the object's last layer.
    So no page of events fills up, and /upcoming has to search it to the end."""
    record = largest_record()
    for layer in record["object"]:
        layer["work"]["authors"] = [{"name": "A"}] * authors
        for permission in layer["permissions"]:
            permission["uses"] = ["display"] * uses
            if codes:
                permission["regions"] = {"only": ["zz"] * codes + ["r0"]}
    for permission in record["object"][-1]["permissions"]:
        permission.update(size={"up_to": 100}, lasts="indefinitely")
    return record


def crowded_terms(number):
    """Has 20 permissions with long lists and credits. Each is larger than the next, and ends sooner."""
    def permission(step):
        last_day = datetime.date.today() + datetime.timedelta(days=2 + step)
        return {"grantor": "A", "regions": {"only": [f"z{i}" for i in range(4_000)] + ["r0"]},
                "uses": ["editorial"] * 1_000 + ["display"], "size": {"up_to": 9000 - step},
                "starts": "2020", "lasts": {"through": str(last_day)}, "credit": f"{step}" + " é" * 245}

    return [permission(i * 10 + number) for i in reversed(range(20))]


def sharing_record(codes):
    """Has over a thousand layers, and each names five of the agreements. As in crowded_record,
    the object hides all of their changes."""
    chooser = random.Random(1)

    def layers(count):
        return [{"name": "A", "work": {"kind": "text", "authors": []}, "agreements": chooser.sample(codes, 5)}
                for _ in range(count)]

    return {
        "title": "A record that shares",
        "object": layers(19) + crowded_record()["object"][-1:],
        "photographs": [{"name": f"p{i}", "layers": layers(20)} for i in range(50)],
    }


def seconds_to_get(paths, token):
    """The best of many tries, so that a busy machine doesn't count."""
    return min(timeit.repeat(lambda: [call("GET", path, token=token) for path in paths], number=1, repeat=15))


def check_costs(record, token, times=4):
    """Deciding on a record for one region and use costs about as much as fetching its draft, whatever fills it."""
    paths = [release(record, token) for _ in range(10)]
    budget = times * seconds_to_get(paths, token)
    for route in ["/upcoming", "/collection"]:
        took = seconds_to_get([f"{route}?region=r0&use=display"], token)
        assert took < budget, f"{route} took {took:.3f} s, and may take {budget:.3f} s"
    for path in paths:
        call("DELETE", f"{path}/release", token=token, status=204)


def png(size, width=8000):
    def chunk(kind, contents):
        return struct.pack(">I", len(contents)) + kind + contents + b"csum"

    head = b"\x89PNG\r\n\x1a\n" + chunk(b"IHDR", struct.pack(">II5B", width, 6000, 8, 0, 0, 0, 0))
    return head + chunk(b"IDAT", bytes(size - len(head) - 24)) + chunk(b"IEND", b"")


def check_download_with_many_credits(token):
    """Comparing these 10,000 long credits takes more CPU time than a download gets."""
    codes, terms = [f"k{i}" for i in range(500)], crowded_terms(0)
    for code in codes:
        brief = {"regions": "everywhere", "uses": ["display"]}
        save_agreement(code, [each | brief | {"credit": code + each["credit"]} for each in terms], token)

    record = sharing_record(codes)
    record["object"].pop()  # It allows only 100 pixels.
    del record["photographs"][40:]  # to make room for the longer codes
    record_id, image = call("POST", "/records", record, token, 201)["id"], png(1_000)
    call("POST", f"/records/{record_id}/photographs/p0/images", image, token, 201)
    call("PUT", f"/records/{record_id}/release", {"revision": 2}, token)
    assert call("GET", f"/collection/{record_id}/photographs/p0/images/8000?region=r0&use=display") == image
    call("DELETE", f"/records/{record_id}/release", token=token, status=204)


def check_edits_with_most_images(token):
    """Each of 500 images has its layers compared, in a record that's close to 160 KiB."""
    layer = {"name": "A", "work": {"kind": "text", "authors": [{"name": "A"}] * 100}}
    record = {"title": "A", "object": [], "photographs": [{"name": f"p{i}", "layers": [layer]} for i in range(50)]}
    path = "/records/" + call("POST", "/records", record, token, 201)["id"]
    for number in range(500):
        call("POST", f"{path}/photographs/p{number // 10}/images", png(100, 7000 + number), token, 201)

    record["photographs"].reverse()
    assert len(call("PUT", path, {"revision": 501, "record": record}, token)["images"]) == 500
    record["photographs"].reverse()
    record["photographs"][-1]["layers"] = [layer | {"credit": "A"}]
    assert "p49" in call("PUT", path, {"revision": 502, "record": record}, token, 409)["message"]


def slowest_jpegs(size):
    """Each is filled with one of the things that take the longest to check."""
    def segment(marker, contents):
        return struct.pack(">BBH", 0xFF, marker, len(contents) + 2) + contents

    head = b"\xff\xd8" + segment(0xC0, struct.pack(">BHH4B", 8, 6000, 8000, 1, 1, 0x11, 0))
    head += segment(0xDA, bytes([1, 1, 0, 0, 63, 0])) + b"pixels"
    nested_headers = segment(0xE1, b"Exif\0\0" + segment(0xFE, b"\xff\xd8") * 10_000)
    strays = segment(0xE1, b"Exif\0\0\xff\xd8" + b"\xff\0" * 30_000)
    for filler in [b"\xff", b"\xff\0", segment(0xFE, b""), segment(0xE1, b"Exif\0\0\xff"), nested_headers, strays]:
        yield head + filler * ((size - len(head) - 2) // len(filler)) + b"\xff\xd9"


with Server() as server:
    token = server.token
    anonymous = {"kind": "artwork", "years": 70, "after": "creation", "anonymous": True}
    for number in range(10):
        call("PUT", f"/regions/r{number}", {"name": "A region", "periods": [anonymous] * 50}, token)

    record_id = call("POST", "/records", largest_record(), token, 201)["id"]
    path, purpose, image = f"/records/{record_id}", "region=r0&use=display", png(50_000_000)
    call("POST", f"{path}/photographs/p0/images", image, token, 201)
    call("PUT", f"{path}/release", {"revision": 2}, token)
    for jpeg in slowest_jpegs(50_000_000):
        call("POST", f"{path}/photographs/p1/images", jpeg, token, 201)

    server.restart()

    [shown] = call("GET", f"/collection?{purpose}")["records"]
    assert len(shown["photographs"]) == 50 and len(shown["credits"]) == 50
    assert call("GET", shown["photographs"][0]["images"][0]["url"]) == image
    assert len(call("GET", f"{path}/preview?{purpose}", token=token)["layers"]) == 70
    assert len(call("GET", "/upcoming?limit=200&through=9999-12-31", token=token)["events"]) == 200

    call("DELETE", f"{path}/release", token=token, status=204)
    period = {"kind": "artwork", "years": 70, "after": "death"}
    for number in range(10):
        region = {"name": "A region", "periods": [anonymous] + [period] * 49, "revision": 1}
        call("PUT", f"/regions/r{number}", region, token)

    for lists in [{}, {"authors": 130}, {"codes": 40}, {"uses": 20}]:
        check_costs(crowded_record(**lists), token)

    for number, code in enumerate("abcdefghij"):
        save_agreement(code, crowded_terms(number), token)
    check_costs(sharing_record("abcdefghij"), token, times=10)  # Its draft leaves out the agreements.
    check_download_with_many_credits(token)
    check_edits_with_most_images(token)

    release(crowded_record(authors=100), token)
    assert call("GET", "/upcoming", token=token) == {"events": []}

    server.process.terminate()
    assert server.process.wait(10) == 0, "the server didn't stop cleanly"
