"""A shell in which the server is run, backed up and restored by README.md's own commands."""
import contextlib, itertools, os, subprocess, time
from . import readme
from .service import ADMIN, call, connections


class Shell:
    def __init__(self, bash):
        self.bash = bash

    def run(self, commands):
        """Returns what they printed, apart from the server's own line."""
        self.bash.stdin.write(f"{commands}\necho; echo finished\n")
        self.bash.stdin.flush()
        lines = itertools.takewhile(lambda line: line != "finished\n", self.bash.stdout)
        return "".join(line for line in lines if not line.startswith("ready "))

    def follow(self, title):
        assert readme.steps(title), f"README.md has no steps under {title}"
        printed = self.run(readme.steps(title))
        wait_for_server()
        return printed


def wait_for_server():
    for _ in range(600):
        connections.__dict__.clear()
        with contextlib.suppress(ConnectionError):
            return call(ADMIN, "GET", "/exams")
        time.sleep(0.1)
    raise AssertionError("the server didn't start")


@contextlib.contextmanager
def serving(folder="."):
    """Starts the server in that folder if it has data, and kills it afterward."""
    os.makedirs(f"{folder}/tmp", exist_ok=True)
    with contextlib.suppress(FileExistsError):
        os.symlink(os.environ["PROGRAM"], f"{folder}/tmp/main")
    with open("server.log", "a") as log:
        bash = subprocess.Popen("bash", cwd=folder, stdin=subprocess.PIPE, stdout=subprocess.PIPE, stderr=log,
                                text=True, env=dict(os.environ, ADMIN_TOKEN=ADMIN))
    shell = Shell(bash)
    try:
        if os.path.exists(f"{folder}/data"):
            shell.run("tmp/main & SERVER=$!")
            wait_for_server()
        yield shell
    finally:
        shell.run("kill -KILL $(jobs -p); wait")
        bash.communicate()
