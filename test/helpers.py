"""What the scripts share: starting the built server, and calling it as the page would."""
import json
import os
import re
import subprocess
import time
import urllib.request
import uuid

URL = os.environ["URL"]
PASSWORD = "a-long-test-password"
SETTINGS = {"ADMIN_EMAIL": "admin@example.com", "ADMIN_PASSWORD": PASSWORD, "SMTP": "log"}


def wait_for(find):
    for _ in range(600):
        try:
            if found := find():
                return found
        except OSError:
            pass
        time.sleep(0.05)
    raise TimeoutError("the server took too long")


def start_server():
    log = open("server.log", "a")
    server = subprocess.Popen(os.environ["PROGRAM"], env=os.environ | SETTINGS, stdout=log, stderr=log)
    wait_for(lambda: urllib.request.urlopen(f"{URL}/healthz"))
    return server


class Person:
    def __init__(self):
        self.cookie = ""

    def call(self, export, **arguments):
        return self.post(export, "application/json", json.dumps(arguments).encode())

    def post(self, export, content_type, body):
        headers = {
            "Content-Type": content_type,
            "Cookie": self.cookie,
            "Idempotency-Key": str(uuid.uuid4()),
            "Origin": URL,
        }
        request = urllib.request.Request(f"{URL}/_calls/{export}", body, headers)
        with urllib.request.urlopen(request, timeout=60) as reply:
            self.cookie = reply.headers.get("Set-Cookie", self.cookie).split(";")[0]
            return json.loads(reply.read() or "null")


def mailed_codes():
    return re.findall(r"/reset#([\w.-]+)", open("server.log").read())


def add_owner(office, number):
    """Invites an owner, registers their boat, and gives it 100,000 kg."""
    email, owner = f"owner{number}@example.com", Person()
    office.call("people/invite", name=f"Owner {number}", email=email, role="owner")
    owner.call("reset/set_password", code=wait_for(lambda: mailed_codes()[number:])[0], password=PASSWORD)
    owner.call("account/sign_in", email=email, password=PASSWORD)
    owner_id = office.call("fleet/newcomers")[0]["id"]
    office.call("fleet/register", owner_id=owner_id, details={"name": "Tern", "registration": f"PD {number}"})
    entry = {"species_id": 1, "direction": "add", "kilograms": 100_000, "reason": "Allowance"}
    office.call("quota/adjust", owner_id=owner_id, entry=entry)
    return owner
