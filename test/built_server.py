"""What the scripts share: starting the built server, and calling it."""
import contextlib
import json
import os
import pathlib
import subprocess
import time
import urllib.error
import urllib.request

URL = os.environ["URL"]
PASSWORD = "a-long-password"


class Person:
    """Calls the server as the page would."""

    cookie = ""

    def call(self, export, **arguments):
        body = json.dumps(arguments, ensure_ascii=False).encode()
        headers = {"content-type": "application/json", "origin": URL, "cookie": self.cookie}
        request = urllib.request.Request(f"{URL}/_calls/{export}", body, headers)
        with urllib.request.urlopen(request, timeout=60) as reply:
            self.cookie = reply.headers.get("set-cookie", self.cookie).split(";")[0]
            return json.load(reply)


def refusal(person, export, **arguments):
    try:
        person.call(export, **arguments)
    except urllib.error.HTTPError as error:
        return error.read().decode()
    raise AssertionError(f"{export} was accepted")


def unpack(archive):
    subprocess.run(["tar", "--no-same-owner", "-xzf", pathlib.Path(__file__).with_name(archive)], check=True)


def wait_for(find):
    for _ in range(300):
        try:
            if found := find():
                return found
        except urllib.error.URLError:
            pass
        time.sleep(0.1)
    raise TimeoutError


def signed_in(name):
    person = Person()
    person.call("account/sign_in", email=f"{name}@example.com", password=PASSWORD)
    return person


def joined_class(instructor, student):
    class_id = instructor.call("classes/start", title="Workshop")
    student.call("enrollment/join", code=instructor.call("classes/overview", id=class_id)["join_code"])
    return class_id


@contextlib.contextmanager
def running():
    settings = {"ADMIN_EMAIL": "admin@example.com", "ADMIN_PASSWORD": PASSWORD, "SMTP": "log"}
    with open("server.log", "w") as output:
        server = subprocess.Popen([os.environ["PROGRAM"]], env=os.environ | settings, stdout=output, stderr=output)
    try:
        wait_for(lambda: urllib.request.urlopen(f"{URL}/healthz"))
        yield
    finally:
        server.terminate()
        server.wait()
