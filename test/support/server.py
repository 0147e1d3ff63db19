"""Runs the built program, and calls it, for the scripts in test/ and slow/."""
import contextlib, dataclasses, json, os, pathlib, socket, subprocess, tempfile, threading, time
from concurrent.futures import ThreadPoolExecutor

MAINTAINER_TOKEN = "maintainer-token-0123456789"
FRONT_END_TOKEN = "front-end-token-0123456789"

# The scripts run by the real clock, and a window that ended midway would begin their counts again.
# So unless one sets WINDOW, its window lasts until 2069.
LONG_WINDOW = "36500d"

local = threading.local()  # Each thread has a connection of its own.


class WontStart(Exception):
    """Has the server's exit code, and the last line of its log."""


@dataclasses.dataclass
class Server:
    data: pathlib.Path
    log: pathlib.Path

    def bytes_on_disk(self):
        return sum(file.stat().st_size for file in os.scandir(self.data))


@contextlib.contextmanager
def running(**settings):
    """Runs the program with these settings, and yields it as a Server once it's ready."""
    with tempfile.TemporaryDirectory(dir=".") as folder, open(f"{folder}/log", "w+") as log:
        env = dict(os.environ, DATA=f"{folder}/data", BACKUP_SENT="none", WINDOW=LONG_WINDOW,
                   MAINTAINER_TOKENS=f"mia:{MAINTAINER_TOKEN}",
                   FRONT_END_TOKENS=f"web:{FRONT_END_TOKEN}")
        env.update((name, str(value)) for name, value in settings.items())
        server = subprocess.Popen([os.environ["PROGRAM"]], env=env, stdout=subprocess.PIPE, stderr=log)
        try:
            if not server.stdout.readline().startswith(b"ready"):
                exit_code = server.wait()
                log.seek(0)
                raise WontStart(exit_code, log.readlines()[-1])
            yield Server(pathlib.Path(env["DATA"]), pathlib.Path(log.name))
        finally:
            disconnect()
            server.terminate()
            server.wait()


def memory_refusal(**settings):
    """Returns what the server says if it has too little memory to start, or None if it starts."""
    try:
        with running(**settings):
            return None
    except WontStart as refusal:
        exit_code, message = refusal.args
        assert exit_code == 2 and "STET_MEMORY" in message, refusal
        return message


def wait_for_next_window(window_seconds):
    disconnect()  # The server would close a connection that was idle for so long.
    time.sleep(window_seconds - time.time() % window_seconds + 0.1)


def connection():
    if not hasattr(local, "stream"):
        with socket.create_connection(("127.0.0.1", int(os.environ["PORT"]))) as link:
            local.stream = link.makefile("rwb")  # This keeps the socket open.
    return local.stream


def disconnect():
    if stream := vars(local).pop("stream", None):
        stream.close()


def call(method, path, body=None, statuses=(200, 204), key=None, token=MAINTAINER_TOKEN):
    """Returns the reply's JSON, or None if it has no body. Its status has to be one of `statuses`.

    It writes the HTTP itself, since http.client is several times slower.
    """
    text = json.dumps(body) if body else ""
    key_line = f"idempotency-key: {key}\r\n" if key else ""
    stream = connection()
    stream.write(f"{method} {path} HTTP/1.1\r\nhost: localhost\r\nauthorization: Bearer {token}\r\n"
                 f"{key_line}content-type: application/json\r\ncontent-length: {len(text)}\r\n\r\n"
                 f"{text}".encode())
    stream.flush()

    status, size = int(stream.readline().split()[1]), 0
    while (line := stream.readline()).strip():
        if line.startswith(b"content-length:"):
            size = int(line.split()[1])
    reply = stream.read(size)
    assert status in statuses, (method, path, status, reply)
    return json.loads(reply or "null")


def report(caller, calls=1, statuses=(200,), key=None):
    return call("POST", "/calls", {"caller": caller, "calls": calls}, statuses, key, FRONT_END_TOKEN)


def refund(caller, calls, resets_at):
    body = {"caller": caller, "calls": calls, "resets_at": resets_at}
    call("POST", "/refunds", body, statuses=[204], token=FRONT_END_TOKEN)


def in_parallel(function, items, at_once=32):
    """Returns the function's result for each item, in order. Its threads all begin together."""
    items = list(items)
    results, waiting = [None] * len(items), enumerate(items)
    all_connected = threading.Barrier(at_once, timeout=60)

    def work():
        with contextlib.closing(connection()):
            all_connected.wait()
            for at, item in waiting:
                results[at] = function(item)

    with ThreadPoolExecutor(at_once) as pool:
        for worker in [pool.submit(work) for _ in range(at_once)]:
            worker.result()
    return results


def report_all(callers, calls=1):
    return in_parallel(lambda caller: report(caller, calls), callers)


def longest_name(kind, number):
    return f"{kind}-{number}-".ljust(128, "x")


def longest_names(kind, count):
    return [longest_name(kind, number) for number in range(count)]
