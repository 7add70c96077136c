"""What the scripts share: starting the built server, and calling it as the page would."""
import contextlib
import http.client
import json
import os
import subprocess
import time
import uuid

EMAIL, PASSWORD = "chief@example.com", "a-long-password"
cookie = ""


def call(export, status=200, **arguments):
    global cookie
    connection = http.client.HTTPConnection("127.0.0.1", int(os.environ["PORT"]), timeout=60)
    headers = {
        "content-type": "application/json",
        "cookie": cookie,
        "origin": os.environ["URL"].rstrip("/"),
        "idempotency-key": str(uuid.uuid4()),
    }
    connection.request("POST", f"/_calls/{export}", json.dumps(arguments), headers)
    reply = connection.getresponse()
    body = reply.read()
    assert reply.status == status, (export, reply.status, body[:300])
    cookie = reply.getheader("set-cookie", cookie).split(";")[0]
    return json.loads(body)


def wait_for_server():
    for _ in range(1200):
        try:
            return http.client.HTTPConnection("127.0.0.1", int(os.environ["PORT"])).connect()
        except ConnectionRefusedError:
            time.sleep(0.1)


def publish(exam_id, codes, status=200):
    preview = call("publishing/preview", exam_id=exam_id, left_out=[])
    fingerprint = preview["fingerprint"]
    call("publishing/publish", status, exam_id=exam_id, codes=codes, fingerprint=fingerprint)


@contextlib.contextmanager
def server_for(email):
    """Starts the server, and signs in as its chief. That's the only way to an account without mail."""
    global cookie
    cookie = ""
    settings = {**os.environ, "ADMIN_EMAIL": email, "ADMIN_PASSWORD": PASSWORD}
    with open("server.log", "a") as log:
        server = subprocess.Popen([os.environ["PROGRAM"]], env=settings, stdout=log, stderr=log)
        try:
            wait_for_server()
            call("account/sign_in", email=email, password=PASSWORD)
            yield
        finally:
            server.kill()
            server.wait()
