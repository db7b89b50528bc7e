"""Starts two copies of the built program, and sends them requests."""
import concurrent.futures
import contextlib
import json
import os
import subprocess
import time
import urllib.error
import urllib.request
from decimal import Decimal

ADMIN = "an-admin-token-for-this-script"
PORTS = [int(os.environ["PORT"]), int(os.environ["PORT"]) + 1]
LINES, MATERIALS = 1000, 100
OPENER = urllib.request.build_opener(urllib.request.ProxyHandler({}))


def send(token, method, path, body=None, port=PORTS[0]):
    request = urllib.request.Request(
        f"http://127.0.0.1:{port}{path}",
        method=method,
        data=None if body is None else json.dumps(body).encode(),
        headers={"authorization": f"Bearer {token}", "content-type": "application/json"},
    )
    began = time.monotonic()
    try:
        reply = OPENER.open(request, timeout=300)
    except urllib.error.HTTPError as refusal:
        reply = refusal
    text = reply.read()
    if time.monotonic() - began > 0.5:
        print(f"{method} {path}: {reply.status} in {time.monotonic() - began:.1f} s", flush=True)
    return reply.status, json.loads(text, parse_float=Decimal) if text else None


def call(token, method, path, body=None):
    status, reply = send(token, method, path, body)
    assert status < 300, (method, path, status, reply)
    return reply


def start(port, database_url):
    settings = {**os.environ, "PORT": str(port), "ADMIN_TOKEN": ADMIN, "DATABASE_URL": database_url}
    return subprocess.Popen([os.environ["PROGRAM"]], env=settings)


def wait_until_up(port):
    for _ in range(600):
        try:
            if OPENER.open(f"http://127.0.0.1:{port}/healthz", timeout=5).status == 200:
                return
        except OSError:
            time.sleep(0.1)
    raise AssertionError("the server didn't start")


def join(name, role="trader"):
    account = call(ADMIN, "POST", "/accounts", {"name": name, "role": role})
    return call(ADMIN, "POST", f"/accounts/{account['id']}/token")["token"]


def add_product(trader, code, materials, amount=1, salable_waste=0):
    """It has the same amount of each material."""
    parts = [{"material": material, "amount": amount, "salable_waste": salable_waste} for material in materials]
    return call(trader, "POST", "/products", {"code": code, "materials": parts})["id"]


def numbered(fields, lines):
    return [{"line": at + 1, **dict(zip(fields, line))} for at, line in enumerate(lines)]


def import_lines(lines):
    return numbered(["material", "quantity", "duty"], lines)


def declare(trader, path, number, date, lines, port=PORTS[0]):
    status, reply = send(trader, "POST", path, {"number": number, "date": date, "lines": lines}, port)
    assert status == 201, (path, number, status, reply)
    return reply["id"]


def imported(trader, number, lines, date="2026-01-10", port=PORTS[0]):
    """Each line has a material, its quantity and its duty."""
    return declare(trader, "/imports", number, date, import_lines(lines), port)


def exported(trader, number, lines, date="2026-06-01"):
    """Each line has a product and its quantity."""
    return declare(trader, "/exports", number, date, numbered(["product", "quantity"], lines))


def amend_import(trader, import_id, lines, date="2026-01-10"):
    body = {"reason": "Recounted", "date": date, "lines": import_lines(lines)}
    return call(trader, "POST", f"/imports/{import_id}/amendments", body)


def permit(materials, substitute):
    for material in materials:
        call(ADMIN, "PUT", f"/substitutes/{material}/{substitute}")


def claim(trader, *export_ids):
    return call(trader, "POST", "/claims", {"exports": export_ids})


@contextlib.contextmanager
def promptly():
    """For what should take a second at most. It allows three, since the scripts run side by side."""
    began = time.monotonic()
    yield
    assert time.monotonic() - began < 3, f"it took {time.monotonic() - began:.1f} s"


def sql(statement):
    command = ["psql", os.environ["DATABASE_URL"], "-XAtq", "-c", "set client_min_messages = error", "-c", statement]
    return subprocess.run(command, check=True, stdout=subprocess.PIPE, text=True).stdout.strip()


def at_once(requests, is_reversed=False):
    order = -1 if is_reversed else 1
    with concurrent.futures.ThreadPoolExecutor(len(requests)) as pool:
        return list(pool.map(lambda request: send(*request), requests[::order]))[::order]


def run(*scenes, schema="public"):
    """Each schema is an installation of its own, and starts empty."""
    url = os.environ["DATABASE_URL"]
    if schema != "public":
        sql(f"create schema {schema}")
        url += f"{'&' if '?' in url else '?'}schema={schema}"
    servers = [start(port, url) for port in PORTS]
    try:
        for port in PORTS:
            wait_until_up(port)
        call(ADMIN, "PUT", "/time-limits/general", {"days": 36500})
        for scene in scenes:
            scene()
    finally:
        for server in servers:
            server.terminate()
            server.wait()
