"""Helpers for the scripts that try the built server. PROGRAM is its path, and URL its address."""
import json, os, subprocess, sys, tempfile, urllib.error, urllib.request

ADMIN = {"name": "ada", "password": "a long password"}


class Server:
    """Runs the server during a `with` block. `token` is the admin's, and outlasts a restart.
    The server logs each write, so only the end of its log is shown, and only if the block fails."""

    def __enter__(self):
        self.log, self.process = tempfile.TemporaryFile("a+", errors="replace"), None
        try:
            self._start()
            self.token = call("POST", "/login", ADMIN)["token"]
        except BaseException as failure:
            self.__exit__(failure)
            raise
        return self

    def __exit__(self, failure, *_):
        if self.process:
            self._kill()
        with self.log:
            if failure:
                self.log.seek(0)
                sys.stderr.writelines(self.log.readlines()[-20:])

    def restart(self):
        """Kills it, as a crash would, and starts it on the same data."""
        self._kill()
        self._start()

    def _start(self):
        settings = os.environ | {"ADMIN_NAME": ADMIN["name"], "ADMIN_PASSWORD": ADMIN["password"]}
        self.process = subprocess.Popen([os.environ["PROGRAM"]], env=settings, stdout=subprocess.PIPE, stderr=self.log)
        assert self.process.stdout.readline(), "the server didn't start"

    def _kill(self):
        self.process.kill()
        self.process.wait()


def call(method, path, body=None, token=None, status=200):
    headers = {"authorization": f"Bearer {token}"} if token else {}
    if isinstance(body, dict):
        body = json.dumps(body, separators=(",", ":")).encode()
        headers["content-type"] = "application/json"
    request = urllib.request.Request(os.environ["URL"] + path, body, headers, method=method)
    try:
        reply = urllib.request.urlopen(request, timeout=60)
    except urllib.error.HTTPError as refusal:
        reply = refusal
    content = reply.read()
    assert reply.status == status, (method, path, reply.status, content[:300])
    return json.loads(content) if "json" in reply.headers.get("content-type", "") else content


def save_agreement(code, permissions, token, revision=0):
    call("PUT", f"/agreements/{code}", {"name": "A", "permissions": permissions, "revision": revision}, token)


def release(record, token):
    path = "/records/" + call("POST", "/records", record, token, 201)["id"]
    call("PUT", f"{path}/release", {"revision": 1}, token)
    return path
