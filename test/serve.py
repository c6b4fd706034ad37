#!/usr/bin/env python3
"""Tries the built server on real sockets and files. PROGRAM is its path, and URL its address."""
import json, os, subprocess, urllib.error, urllib.request

ADMIN = {"name": "ada", "password": "a long password"}


def start():
    settings = {"ADMIN_NAME": ADMIN["name"], "ADMIN_PASSWORD": ADMIN["password"]}
    server = subprocess.Popen([os.environ["PROGRAM"]], env=os.environ | settings, stdout=subprocess.PIPE)
    assert server.stdout.readline(), "the server didn't start"
    return server


def call(method, path, body=None, token=None, status=200):
    headers = {"authorization": f"Bearer {token}"} if token else {}
    if isinstance(body, dict):
        body = json.dumps(body, separators=(",", ":")).encode()
        headers["content-type"] = "application/json"
    request = urllib.request.Request(os.environ["URL"] + path, body, headers, method=method)
    try:
        reply = urllib.request.urlopen(request, timeout=60)
    except urllib.error.HTTPError as refusal:
        reply = refusal
    content = reply.read()
    assert reply.status == status, (method, path, reply.status, content[:300])
    return json.loads(content) if "json" in reply.headers.get("content-type", "") else content


server = start()
try:
    token = call("POST", "/login", ADMIN)["token"]
    call("PUT", "/regions/eu", {"name": "Europe", "periods": []}, token)

    server.terminate()
    assert server.wait(10) == 0, "the server didn't stop cleanly"
finally:
    server.kill()
