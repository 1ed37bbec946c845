"""Helpers for the scripts that run two copies of the built server on one database."""
import contextlib, csv, http.client, io, json, os, subprocess, time, urllib.error, urllib.request
from datetime import datetime, timezone

ADMIN = "an-admin-token-for-this-script"
DATABASE_URL = os.environ["DATABASE_URL"]
PORTS = [int(os.environ["PORT"]), int(os.environ["PORT"]) + 1]


def call(token, method, path, body=None, copy=0):
    request = urllib.request.Request(
        f"http://127.0.0.1:{PORTS[copy % 2]}{path}",
        data=None if body is None else json.dumps(body).encode(),
        method=method,
        headers={"authorization": f"Bearer {token}", "content-type": "application/json"},
    )
    with urllib.request.urlopen(request, timeout=60) as reply:
        text = reply.read().decode("utf-8-sig")
    return list(csv.DictReader(io.StringIO(text))) if path.endswith(".csv") else json.loads(text)


def send(token, path, body, copy=0):
    """Posts on a connection of its own, and leaves the reply for `answer`."""
    connection = http.client.HTTPConnection("127.0.0.1", PORTS[copy], timeout=60)
    headers = {"authorization": f"Bearer {token}", "content-type": "application/json"}
    connection.request("POST", path, json.dumps(body).encode(), headers)
    return connection


def answer(connection):
    with contextlib.closing(connection):
        reply = connection.getresponse()
        return reply.status, json.load(reply)


def health(copy=0):
    with contextlib.closing(http.client.HTTPConnection("127.0.0.1", PORTS[copy], timeout=60)) as connection:
        connection.request("GET", "/healthz")
        return connection.getresponse().status


@contextlib.contextmanager
def within(seconds):
    began = time.monotonic()
    yield
    took = time.monotonic() - began
    assert took < seconds, f"it took {took:.1f} s, and not under {seconds}"


def wait_until(test):
    deadline = time.monotonic() + 60
    while not test():
        assert time.monotonic() < deadline, "it didn't happen within a minute"
        time.sleep(0.1)


def is_up(copy):
    try:
        return "items" in call(ADMIN, "GET", "/instruments", copy=copy)
    except OSError:
        return False


def mails(subject):
    return sum(open(f"{port}.log").read().count(subject) for port in PORTS)


def register(name, allowed_seconds, size=1):
    standards = {
        "holmium": [{"reference_pm": 241130, "tolerance_pm": 1000}] * size,
        "dichromate": [{"wavelength_pm": 235000, "certified": 0.748, "tolerance": 0.01}] * size,
    }
    profile = {
        "name": name,
        "lead_email": "lead@lab.example",
        "allowed_seconds": allowed_seconds,
        "standards": standards,
    }
    return f"/instruments/{call(ADMIN, 'POST', '/instruments', profile)['id']}"


def readings(passing, size=1):
    return {"holmium_pm": [241130 if passing else 250000] * size, "dichromate": [0.748] * size}


def moment(text):
    return datetime.fromisoformat(text.replace("Z", "+00:00"))


SAMPLE = {"sample": "S-1", "wavelength_pm": 260000, "absorbance": 0.4312, "taken_at": "now"}


def refusal(*request, copy):
    """Returns the status and the code of a request that has to be refused."""
    try:
        saved = call(*request, copy=copy)
    except urllib.error.HTTPError as reply:
        return reply.code, json.load(reply).get("code")
    raise AssertionError(f"it was accepted: {saved}")


def now():
    return datetime.now(timezone.utc)


def measured(passing, at, size=1):
    return readings(passing, size) | {"measured_at": at.isoformat()}


def add_account(role):
    return call(ADMIN, "POST", "/accounts", {"name": role, "role": role})["token"]


@contextlib.contextmanager
def serving(*database_urls):
    """Runs a copy for each address, and prints the ends of their logs if the block fails."""
    servers = []
    try:
        for port, url in zip(PORTS, database_urls):
            settings = {"PORT": str(port), "DATABASE_URL": url, "ADMIN_TOKEN": ADMIN}
            settings |= {"SMTP": "log", "MAIL_FROM": "qc@lab.example"}
            with open(f"{port}.log", "w") as log:
                servers.append(
                    subprocess.Popen([os.environ["PROGRAM"]], env=os.environ | settings, stdout=log, stderr=log)
                )
        wait_until(lambda: is_up(0) and is_up(1))
        yield
    except BaseException:
        for port in PORTS[: len(servers)]:
            print(open(f"{port}.log").read()[-2000:])
        raise
    finally:
        for server in servers:
            server.terminate()
        for server in servers:
            server.wait()
