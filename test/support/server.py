"""Runs the built program, and calls it, for the scripts in test/ and slow/."""
import contextlib, http.client, json, os, subprocess, tempfile, threading
from concurrent.futures import ThreadPoolExecutor

TOKEN = "maintainer-token-0123456789"
local = threading.local()


@contextlib.contextmanager
def running(**settings):
    """Yields a function that returns the size of the server's data folder, in bytes."""
    with tempfile.TemporaryDirectory(dir=".") as folder:
        data = settings.pop("DATA", os.path.join(folder, "data"))
        env = dict(os.environ, DATA=data, BACKUP_SENT="none", MAINTAINER_TOKENS=f"mia:{TOKEN}",
                   FRONT_END_TOKENS="web:front-end-token-0123456789",
                   **{name: str(value) for name, value in settings.items()})
        server = subprocess.Popen([os.environ["PROGRAM"]], env=env, stdout=subprocess.PIPE,
                                  stderr=subprocess.DEVNULL)
        try:
            assert server.stdout.readline().startswith(b"ready")
            yield lambda: sum(file.stat().st_size for file in os.scandir(data))
        finally:
            server.terminate()
            server.wait()


def call(method, path, body=None, statuses=(200, 204), key=None):
    if not hasattr(local, "connection"):
        local.connection = http.client.HTTPConnection("127.0.0.1", int(os.environ["PORT"]))
    headers = {"authorization": f"Bearer {TOKEN}", "content-type": "application/json"}
    if key:
        headers["idempotency-key"] = key
    local.connection.request(method, path, body and json.dumps(body).encode(), headers)
    response = local.connection.getresponse()
    text = response.read()
    assert response.status in statuses, (method, path, response.status, text)
    return json.loads(text) if text else None


def report(caller, calls=1):
    return call("POST", "/calls", {"caller": caller, "calls": calls})


def refund(caller, calls, resets_at):
    body = {"caller": caller, "calls": calls, "resets_at": resets_at}
    return call("POST", "/refunds", body, statuses=[204])


def in_parallel(function, items):
    with ThreadPoolExecutor(16) as pool:
        return list(pool.map(function, items))


def longest_name(kind, number):
    return f"{kind}-{number}-".ljust(128, "x")
