"""Helpers for the scripts that run two copies of the built server on one database."""
import contextlib, csv, http.client, io, json, os, subprocess, time
from datetime import datetime, timezone

ADMIN = "an-admin-token-for-this-script"
DATABASE_URL = os.environ["DATABASE_URL"]
PORTS = [int(os.environ["PORT"]), int(os.environ["PORT"]) + 1]


def send(token, method, path, body=None, copy=0):
    """Sends a request on a connection of its own, and leaves the reply for `answer`."""
    connection = http.client.HTTPConnection("127.0.0.1", PORTS[copy % 2], timeout=60)
    headers = {"content-type": "application/json", "connection": "close"}
    if token:
        headers["authorization"] = f"Bearer {token}"
    connection.request(method, path, None if body is None else json.dumps(body).encode(), headers)
    return connection


def answer(connection):
    """Returns the reply's status, and its JSON or a download's rows."""
    with contextlib.closing(connection):
        reply = connection.getresponse()
        is_download = reply.headers.get_content_type() == "text/csv"
        return reply.status, rows_of(reply.read()) if is_download else json.load(reply)


def rows_of(download):
    return list(csv.DictReader(io.StringIO(download.decode("utf-8-sig"))))


def call(token, method, path, body=None, copy=0):
    """Returns the answer to a request that has to succeed."""
    status, content = answer(send(token, method, path, body, copy))
    assert status in (200, 201), (method, path, status, content)
    return content


def refusal(token, method, path, body=None, copy=0):
    """Returns the status and the code of a request that has to be refused."""
    status, content = answer(send(token, method, path, body, copy))
    assert status >= 400, f"it was accepted: {content}"
    return status, content.get("code")


def health(copy=0):
    with contextlib.closing(send(None, "GET", "/healthz", copy=copy)) as connection:
        return connection.getresponse().status


@contextlib.contextmanager
def within(seconds):
    began = time.monotonic()
    yield
    took = time.monotonic() - began
    assert took < seconds, f"it took {took:.1f} s, and not under {seconds}"


def wait_until(test):
    deadline = time.monotonic() + 60
    while not test():
        assert time.monotonic() < deadline, "it didn't happen within a minute"
        time.sleep(0.1)


def is_up(copy):
    try:
        return answer(send(ADMIN, "GET", "/instruments", copy=copy))[0] == 200
    except OSError:
        return False


def mails(subject):
    return sum(open(f"{port}.log").read().count(subject) for port in PORTS)


def register(name, allowed_seconds, size=1):
    standards = {
        "holmium": [{"reference_pm": 241130, "tolerance_pm": 1000}] * size,
        "dichromate": [{"wavelength_pm": 235000, "certified": 0.748, "tolerance": 0.01}] * size,
    }
    profile = {
        "name": name,
        "lead_email": "lead@lab.example",
        "allowed_seconds": allowed_seconds,
        "standards": standards,
    }
    return f"/instruments/{call(ADMIN, 'POST', '/instruments', profile)['id']}"


def readings(passing, size=1):
    return {"holmium_pm": [241130 if passing else 250000] * size, "dichromate": [0.748] * size}


def moment(text):
    return datetime.fromisoformat(text.replace("Z", "+00:00"))


SAMPLE = {"sample": "S-1", "wavelength_pm": 260000, "absorbance": 0.4312, "taken_at": "now"}


def now():
    return datetime.now(timezone.utc)


def measured(passing, at, size=1):
    return readings(passing, size) | {"measured_at": at.isoformat()}


def add_account(role):
    return call(ADMIN, "POST", "/accounts", {"name": role, "role": role})["token"]


def execute(*statements):
    """Runs them in one transaction, as another program would."""
    subprocess.run(["psql", "-Xq", "-c", ";".join(statements), DATABASE_URL], check=True)


def copies_of(result_id, count):
    """Returns the statement that adds them."""
    columns = "instrument_id, sample, wavelength_pm, absorbance, taken_at, posted_at, analyst_id, flag, check_id"
    return f"""
        insert into sample_result ({columns})
        select {columns} from sample_result, generate_series(1, {count}) where id = {result_id}"""


@contextlib.contextmanager
def serving(*database_urls):
    """Runs a copy for each address, and prints the ends of their logs if the block fails."""
    servers = []
    try:
        for port, url in zip(PORTS, database_urls):
            settings = {"PORT": str(port), "DATABASE_URL": url, "ADMIN_TOKEN": ADMIN}
            settings |= {"SMTP": "log", "MAIL_FROM": "qc@lab.example"}
            with open(f"{port}.log", "w") as log:
                servers.append(
                    subprocess.Popen([os.environ["PROGRAM"]], env=os.environ | settings, stdout=log, stderr=log)
                )
        wait_until(lambda: is_up(0) and is_up(1))
        yield
    except BaseException:
        for port in PORTS[: len(servers)]:
            print(open(f"{port}.log").read()[-2000:])
        raise
    finally:
        for server in servers:
            server.terminate()
        for server in servers:
            server.wait()
