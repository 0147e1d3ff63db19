"""Runs the built program, and calls it, for the scripts in test/ and slow/."""
import contextlib, dataclasses, http.client, json, os, pathlib, socket, subprocess, tempfile, threading
from concurrent.futures import ThreadPoolExecutor

TOKEN = "maintainer-token-0123456789"
FRONT_END_TOKEN = "front-end-token-0123456789"
local = threading.local()


class WontStart(Exception):
    """Has the server's exit code, and the last line of its log."""


@dataclasses.dataclass
class Server:
    data: pathlib.Path
    log: pathlib.Path

    def bytes_on_disk(self):
        return sum(file.stat().st_size for file in os.scandir(self.data))


@contextlib.contextmanager
def running(**settings):
    """Runs the program with these settings, and yields it as a Server once it's ready."""
    with tempfile.TemporaryDirectory(dir=".") as folder, open(f"{folder}/log", "w+") as log:
        data = settings.pop("DATA", os.path.join(folder, "data"))
        env = dict(os.environ, DATA=data, BACKUP_SENT="none", MAINTAINER_TOKENS=f"mia:{TOKEN}",
                   FRONT_END_TOKENS=f"web:{FRONT_END_TOKEN}",
                   **{name: str(value) for name, value in settings.items()})
        server = subprocess.Popen([os.environ["PROGRAM"]], env=env, stdout=subprocess.PIPE, stderr=log)
        try:
            if not server.stdout.readline().startswith(b"ready"):
                exit_code = server.wait()
                log.seek(0)
                raise WontStart(exit_code, log.readlines()[-1])
            yield Server(pathlib.Path(data), pathlib.Path(log.name))
        finally:
            vars(local).pop("connection", None)
            server.terminate()
            server.wait()


def least_memory(**settings):
    """Returns the lowest STET_MEMORY, in MB, with which the server starts."""
    for megabytes in range(16, 1024):
        try:
            with running(STET_MEMORY=f"{megabytes}M", **settings):
                return megabytes
        except WontStart as refusal:
            exit_code, message = refusal.args
            assert exit_code == 2 and "STET_MEMORY" in message, refusal


def call(method, path, body=None, statuses=(200, 204), key=None):
    if not hasattr(local, "connection"):
        local.connection = http.client.HTTPConnection("127.0.0.1", int(os.environ["PORT"]))
    headers = {"authorization": f"Bearer {TOKEN}", "content-type": "application/json"}
    if key:
        headers["idempotency-key"] = key
    local.connection.request(method, path, body and json.dumps(body).encode(), headers)
    response = local.connection.getresponse()
    text = response.read()
    assert response.status in statuses, (method, path, response.status, text)
    return json.loads(text) if text else None


def report(caller, calls=1):
    return call("POST", "/calls", {"caller": caller, "calls": calls})


def refund(caller, calls, resets_at):
    body = {"caller": caller, "calls": calls, "resets_at": resets_at}
    return call("POST", "/refunds", body, statuses=[204])


def in_parallel(function, items):
    with ThreadPoolExecutor(16) as pool:
        return list(pool.map(function, items))


def call_many(requests, token=TOKEN):
    """Sends each (method, path, body, key), 32 at a time, and returns each (status, body).

    It's several times faster than `call`.
    """
    def encode(method, path, body=None, key=None):
        text = json.dumps(body) if body else ""
        key_line = f"idempotency-key: {key}\r\n" if key else ""
        return (f"{method} {path} HTTP/1.1\r\nhost: localhost\r\nauthorization: Bearer {token}\r\n"
                f"{key_line}content-type: application/json\r\ncontent-length: {len(text)}\r\n\r\n{text}")

    def read_answer(stream):
        status, size = int(stream.readline().split()[1]), 0
        while (line := stream.readline()).strip():
            if line.startswith(b"content-length:"):
                size = int(line.split()[1])
        return status, json.loads(stream.read(size) or "null")

    requests, answers = list(requests), []
    with contextlib.ExitStack() as opened:
        address = ("127.0.0.1", int(os.environ["PORT"]))
        links = [opened.enter_context(socket.create_connection(address)) for _ in range(32)]
        streams = [opened.enter_context(link.makefile("rb")) for link in links]
        for at in range(0, len(requests), len(links)):
            batch = requests[at:at + len(links)]
            for link, request in zip(links, batch):
                link.sendall(encode(*request).encode())
            answers += [read_answer(stream) for stream in streams[:len(batch)]]
    return answers


def reports(callers, calls=1):
    return [("POST", "/calls", {"caller": caller, "calls": calls}) for caller in callers]


def expect_statuses(answers, *statuses):
    wrong = [answer for answer in answers if answer[0] not in statuses]
    assert not wrong, (len(wrong), wrong[0])


def longest_name(kind, number):
    return f"{kind}-{number}-".ljust(128, "x")
