"""A terminal that takes what to do about each reply from README.md's table. It gives up on a request
if the table doesn't say."""
import collections, http.client, itertools, json, os, random, re, time
from . import readme

ADVICE = {reply: action
          for replies, action in re.findall(r"^\| (.+?) \| \*\*(\w+)", readme.section("When a request fails"), re.M)
          for reply in replies.split(", ")}
failures = collections.Counter()


class Terminal:
    def __init__(self, token, path):
        self.token, self.path, self.sequence = token, path, itertools.count()
        self.held, self.redo = [], []  # `redo` has the events that were left out.

    def ask(self, method, path, body, headers={}):
        """Returns what to do, which is "Done" after a 200, and the reply."""
        connection = http.client.HTTPConnection("127.0.0.1", int(os.environ["PORT"]), timeout=60)
        headers = {"authorization": f"Bearer {self.token}", "content-type": "application/json", **headers}
        try:
            connection.request(method, path, body and json.dumps(body).encode(), headers)
            response = connection.getresponse()
            status, reply = response.status, json.loads(response.read())
        except (OSError, http.client.HTTPException):
            failures["No reply"] += 1
            return ADVICE.get("No reply"), {}
        finally:
            connection.close()
        if status == 200:
            return "Done", reply
        names = [f"{status} `{reply['error']}`", str(status), f"{status // 100}xx"]
        failures[names[0]] += 1
        reply["retry_after"] = int(response.getheader("retry-after", 0))
        return next((ADVICE[name] for name in names if name in ADVICE), None), reply

    def retrying(self, *request):
        pause = 1
        while True:
            action, reply = self.ask(*request)
            if action != "Retry":
                return action, reply
            time.sleep(max(pause, reply.get("retry_after", 0)) * random.uniform(1, 2))
            pause = min(2 * pause, 30)

    def seat(self, student_token):
        action, self.paper = self.retrying("PUT", self.path, None, {"student-token": student_token})
        return action

    def answer(self, question, option, at=None):
        """Finds them by their words, and saves the event."""
        index = [shown["text"] for shown in self.paper["questions"]].index(question)
        options = self.paper["questions"][index]["options"]
        self.held.append(dict(at=at or self.paper["now"], sequence=next(self.sequence), kind="answer",
                              question=index + 1, option=options.index(option) + 1))

    def upload(self):
        """Sends all that it holds, and returns what it was last told to do."""
        size = len(self.held)
        while self.held:
            batch = self.held[:size]
            action, reply = self.retrying("POST", f"{self.path}/events", {"events": batch})
            if action == "Done":
                del self.held[:len(batch)]
                self.redo += sorted(batch, key=lambda event: event["at"])[len(batch) - reply["after_move"]:]
            elif action == "Drop":
                del self.held[int(re.match(r"events\[(\d+)", reply["field"])[1])]
            elif action == "Split":
                size = (len(batch) + 1) // 2
            else:
                if action != "Hold":
                    self.held = []
                return action
        return "Done"
