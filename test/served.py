"""Starts the built server for a script, and calls it."""
import contextlib, http.client, json, os, subprocess, time, uuid

ADMIN_TOKEN = "a token for these scripts alone"
PORT = int(os.environ["PORT"])


class Caller:
    def __init__(self, token, port=PORT):
        self.token = token
        self.connection = http.client.HTTPConnection("127.0.0.1", port, timeout=600)

    def send(self, method, path, body=None):
        headers = {
            "authorization": f"Bearer {self.token}",
            "content-type": "application/json",
            "idempotency-key": str(uuid.uuid4()),
        }
        self.connection.request(method, path, body and json.dumps(body), headers)
        reply = self.connection.getresponse()
        return reply.status, json.loads(reply.read() or "null")

    def ok(self, method, path, body=None):
        status, reply = self.send(method, path, body)
        assert status < 300, (method, path, status, reply)
        return reply

    def every_item(self, path):
        page = self.ok("GET", path)
        while True:
            yield from page["items"]
            if not page.get("next"):
                return
            page = self.ok("GET", f"{path}?after={page['next']}")


def sign_in(treasurer, account_id):
    return Caller(treasurer.ok("POST", f"/accounts/{account_id}/token")["token"])


def add_account(treasurer, role):
    return treasurer.ok("POST", "/accounts", {"name": role, "role": role})["id"]


def run_sql(statements):
    command = ["psql", "-q", "-v", "ON_ERROR_STOP=1", os.environ["DATABASE_URL"]]
    subprocess.run(command, input=statements, text=True, check=True)


def wait_for_server(port):
    for _ in range(300):
        try:
            if Caller(ADMIN_TOKEN, port).send("GET", "/accounts")[0] in (200, 401):
                return
        except OSError:
            pass
        time.sleep(0.1)
    raise SystemExit("the server didn't start")


@contextlib.contextmanager
def server(admin_token=ADMIN_TOKEN, port=PORT):
    """Runs the server, and gives a caller who sends its ADMIN_TOKEN."""
    log = f"server-{port}.log"
    process = subprocess.Popen(
        [os.environ["PROGRAM"]],
        env={**os.environ, "ADMIN_TOKEN": admin_token, "PORT": str(port)},
        stderr=open(log, "w"),
    )
    try:
        wait_for_server(port)
        yield Caller(admin_token, port)
    except BaseException:
        print("".join(line for line in open(log) if "audit:" not in line)[-3000:])
        raise
    finally:
        process.terminate()
        process.wait()
