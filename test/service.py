"""Starts the built program for the scripts, and calls it."""
import contextlib
import http.client
import json
import os
import shutil
import subprocess
import sys
import time

ADMIN = "the-admin-token-for-scripts"
PORT = int(os.environ["PORT"])


def send(token, method, path, body=None, port=PORT):
    headers = {"authorization": f"Bearer {token}", "content-type": "application/json"}
    data = None if body is None else json.dumps(body, separators=(",", ":"))
    with contextlib.closing(http.client.HTTPConnection("127.0.0.1", port, timeout=900)) as server:
        server.request(method, path, data, headers if token else {})
        reply = server.getresponse()
        return reply.status, reply.read()


def status_of(token, method, path, body=None):
    return send(token, method, path, body)[0]


def call(token, method, path, body=None, port=PORT, or_refused=None):
    """Returns the reply's JSON, and fails unless it's a success or has the code `or_refused`."""
    status, text = send(token, method, path, body, port)
    is_expected = status < 300 or (or_refused and json.loads(text).get("code") == or_refused)
    assert is_expected, (method, path, status, text)
    return json.loads(text) if text else None


def items(token, path):
    page = call(token, "GET", path)
    yield from page["items"]
    while page.get("next"):
        page = call(token, "GET", f"{path}?after={page['next']}")
        yield from page["items"]


def add_volunteer(name):
    account = call(ADMIN, "POST", "/accounts", {"name": name, "role": "volunteer"})["id"]
    return call(ADMIN, "POST", f"/accounts/{account}/token")["token"]


def add_galaxy(name):
    galaxy = {"name": name, "image_url": "https://sky.example/a.png"}
    return call(ADMIN, "POST", "/galaxies", galaxy)["id"]


def add_questionnaire(tree, applies_from=None):
    """`tree` has each question's answers, each with the question that it leads to or None."""
    questions = [
        {"key": key, "text": "?", "answers": [
            {"key": answer, "text": "!"} | ({"next": to} if to else {})
            for answer, to in answers.items()]}
        for key, answers in tree.items()]
    body = {"questions": questions, "applies_from": applies_from}
    return call(ADMIN, "POST", "/questionnaires", body)["id"]


def classification(galaxy, questionnaire, answers):
    return {"galaxy_id": galaxy, "questionnaire_id": questionnaire, "answers": answers}


def import_row(volunteer, galaxy, questionnaire, moment, answers):
    return classification(galaxy, questionnaire, answers) | {"volunteer_id": volunteer, "cast_at": moment}


def vote(token, galaxy, questionnaire, answers, port=PORT, or_refused=None):
    return call(token, "POST", "/classifications", classification(galaxy, questionnaire, answers), port, or_refused)


def skip_without_psql():
    if not shutil.which("psql"):
        with open(os.environ["SKIP_FILE"], "w") as reason:
            reason.write("psql isn't installed")
        sys.exit()


def psql(statements):
    command = ["psql", os.environ["DATABASE_URL"], "-qAt", "-v", "ON_ERROR_STOP=1", "-c", statements]
    return subprocess.run(command, check=True, stdout=subprocess.PIPE, text=True).stdout.strip()


def insert_volunteers(number):
    psql(f"insert into account (name, role) select n, 'volunteer' from generate_series(1, {number}) n")


def insert_galaxies(number):
    """Returns their ids."""
    return [int(id) for id in psql(f"""insert into galaxy (name, image_url)
        select gen_random_uuid(), 'https://sky.example' from generate_series(1, {number}) returning id""").split()]


def insert_votes(questionnaire, answers, pairs):
    """Adds a newcomer's vote for each row of the query `pairs` that lacks one. Its columns are a `volunteer`
    and a `galaxy`, and `answers` has an SQL expression for each question's answer."""
    path = ", ".join(f"'{question}', {answer}" for question, answer in answers.items())
    psql(f"""insert into classification (volunteer_id, galaxy_id, questionnaire_id, weight, path)
        select volunteer, galaxy, {questionnaire}, 500, jsonb_build_object('answers', jsonb_build_object({path}))
        from ({pairs}) pairs (volunteer, galaxy) on conflict do nothing""")


def sessions(condition):
    """Counts this database's sessions that meet a condition on pg_stat_activity."""
    return int(psql(f"select count(*) from pg_stat_activity where datname = current_database() and {condition}"))


@contextlib.contextmanager
def holding(statement):
    """Keeps the locks that the statement takes, until psql's input is closed."""
    command = ["psql", os.environ["DATABASE_URL"], "-qAt", "-v", "ON_ERROR_STOP=1"]
    with subprocess.Popen(command, stdin=subprocess.PIPE, stdout=subprocess.PIPE, text=True) as holder:
        print(f"begin; {statement}; select 'held';", file=holder.stdin, flush=True)
        assert "held\n" in holder.stdout
        yield


def wait_until(is_so, pause=0.02):
    deadline = time.monotonic() + 60
    while not is_so():
        assert time.monotonic() < deadline, "it didn't happen within a minute"
        time.sleep(pause)


@contextlib.contextmanager
def running(port=PORT):
    settings = os.environ | {"ADMIN_TOKEN": ADMIN, "PORT": str(port)}
    with open(f"server-{port}.log", "w") as log:
        server = subprocess.Popen([os.environ["PROGRAM"]], env=settings, stderr=log)
    try:
        deadline = time.monotonic() + 60
        while True:
            try:
                call(None, "GET", "/catalogs", port=port)
                break
            except ConnectionError:
                assert server.poll() is None and time.monotonic() < deadline, "it didn't start"
                time.sleep(0.1)
        yield server
    finally:
        server.terminate()
        server.wait()
