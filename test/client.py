"""Helpers for the scripts that try the built server. PROGRAM is its path, and URL its address."""
import json, os, subprocess, urllib.error, urllib.request

ADMIN = {"name": "ada", "password": "a long password"}


def start():
    settings = {"ADMIN_NAME": ADMIN["name"], "ADMIN_PASSWORD": ADMIN["password"]}
    server = subprocess.Popen([os.environ["PROGRAM"]], env=os.environ | settings, stdout=subprocess.PIPE)
    assert server.stdout.readline(), "the server didn't start"
    return server


def restart(server):
    server.kill()
    server.wait()
    return start()


def call(method, path, body=None, token=None, status=200):
    headers = {"authorization": f"Bearer {token}"} if token else {}
    if isinstance(body, dict):
        body = json.dumps(body, separators=(",", ":")).encode()
        headers["content-type"] = "application/json"
    request = urllib.request.Request(os.environ["URL"] + path, body, headers, method=method)
    try:
        reply = urllib.request.urlopen(request, timeout=60)
    except urllib.error.HTTPError as refusal:
        reply = refusal
    content = reply.read()
    assert reply.status == status, (method, path, reply.status, content[:300])
    return json.loads(content) if "json" in reply.headers.get("content-type", "") else content


def save_agreement(code, permissions, token, revision=0):
    call("PUT", f"/agreements/{code}", {"name": "A", "permissions": permissions, "revision": revision}, token)


def release(record, token):
    path = "/records/" + call("POST", "/records", record, token, 201)["id"]
    call("PUT", f"{path}/release", {"revision": 1}, token)
    return path
