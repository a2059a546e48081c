"""Starts the built server and calls it, for the scripts beside this file."""
import contextlib, http.client, json, os, subprocess, time, uuid

ADMIN = {"email": "admin@example.com", "password": "a-long-password"}

headers = {"content-type": "application/json"}


def call(name, /, **arguments):
    return timed_call(name, **arguments)[0]


def timed_call(name, /, **arguments):
    """Also returns the seconds that the server took to take the call and send all of its reply."""
    key, request = {"idempotency-key": uuid.uuid4().hex}, json.dumps(arguments)
    started = time.monotonic()
    with contextlib.closing(http.client.HTTPConnection("127.0.0.1", int(os.environ["PORT"]), timeout=30)) as connection:
        connection.request("POST", f"/_calls/{name}", request, headers | key)
        reply = connection.getresponse()
        body = reply.read()
    seconds = time.monotonic() - started
    assert reply.status == 200, (name, reply.status, body)
    if cookies := reply.headers.get_all("set-cookie"):
        headers["cookie"] = "; ".join(cookie.split(";")[0] for cookie in cookies)
    return json.loads(body), seconds


def sign_in_once_started():
    for _ in range(300):
        try:
            return call("account/sign_in", **ADMIN)
        except ConnectionError:
            time.sleep(0.1)
    raise SystemExit("the server didn't start")


def add_copy(name, source_id=None):
    """Lists a daily copy of a table, or a table with no inputs."""
    inputs = [{"row": 0, "source_id": source_id, "draw": "daily"}] if source_id else []
    return call("tables/add", table={"name": name, "inputs": inputs})


def warn(table_id, first, last):
    return call("warnings/post", table_id=table_id, first=first, last=last, title="Wrong weights")


@contextlib.contextmanager
def serving(folder):
    settings = {"ADMIN_EMAIL": ADMIN["email"], "ADMIN_PASSWORD": ADMIN["password"], "DATA": f"{folder}/data"}
    server = subprocess.Popen([os.environ["PROGRAM"]], env=os.environ | settings, stderr=subprocess.DEVNULL)
    try:
        sign_in_once_started()
        yield
    finally:
        server.kill()
        server.wait()
