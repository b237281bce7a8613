"""Starts the built server for a script, and calls it."""
import contextlib, http.client, json, os, subprocess, time, uuid

ADMIN_TOKEN = "a token for these scripts alone"


class Caller:
    def __init__(self, token):
        self.token = token
        self.connection = http.client.HTTPConnection("127.0.0.1", os.environ["PORT"], timeout=600)

    def send(self, method, path, body=None):
        headers = {
            "authorization": f"Bearer {self.token}",
            "content-type": "application/json",
            "idempotency-key": str(uuid.uuid4()),
        }
        self.connection.request(method, path, body and json.dumps(body), headers)
        reply = self.connection.getresponse()
        return reply.status, json.loads(reply.read() or "null")

    def ok(self, method, path, body=None):
        status, reply = self.send(method, path, body)
        assert status < 300, (method, path, status, reply)
        return reply

    def every_item(self, path):
        page = self.ok("GET", path)
        while True:
            yield from page["items"]
            if not page.get("next"):
                return
            page = self.ok("GET", f"{path}?after={page['next']}")


def sign_in(treasurer, account_id):
    return Caller(treasurer.ok("POST", f"/accounts/{account_id}/token")["token"])


def add_account(treasurer, role):
    return treasurer.ok("POST", "/accounts", {"name": role, "role": role})["id"]


def wait_for_server():
    for _ in range(300):
        try:
            if Caller(ADMIN_TOKEN).send("GET", "/accounts")[0] == 200:
                return
        except OSError:
            pass
        time.sleep(0.1)
    raise SystemExit("the server didn't start")


@contextlib.contextmanager
def server():
    """Runs the server, and gives a caller who is its treasurer."""
    process = subprocess.Popen(
        [os.environ["PROGRAM"]],
        env={**os.environ, "ADMIN_TOKEN": ADMIN_TOKEN},
        stderr=open("server.log", "w"),
    )
    try:
        wait_for_server()
        yield Caller(ADMIN_TOKEN)
    except BaseException:
        print("".join(line for line in open("server.log") if "audit:" not in line)[-3000:])
        raise
    finally:
        process.terminate()
        process.wait()
