"""Data that earlier builds saved, which is in saved/ and numbered from the oldest. Each .zip is a data
folder, and its .json has the tokens that the build issued and the replies that it gave."""
import decimal, json, os, pathlib, zipfile
from .service import call

FOLDER = pathlib.Path(__file__).parent / "saved"


def fill_in(items, **fields):
    for item in items:
        for name, value in fields.items():
            item.setdefault(name, value)


def add_newer_fields(path, reply):
    """Adds what today's build says beyond the old reply. Any field that the old one had stays."""
    if path.endswith("/ranks"):
        fill_in(reply["ranks"], mistimed=0, last_changed_at=None, reopened=False, terminals=1)
    elif path.endswith("/statistics"):
        fill_in(reply["questions"], kind="single", common_answers=[], disputed_answer=None)
    elif "/results/" in path:
        fill_in([reply], earlier_exams=[])
        fill_in(reply["questions"], kind="single", answer=None, ranges=[])
        fill_in(reply["topics"], partial=0, earlier=None)
    elif "versions" in reply:  # This is an exam.
        fill_in(reply["questions"], kind="single", keep_order=False, follows_previous=False)


def unpack(name):
    """Puts the data where the server will find it, and returns what the .json has."""
    os.umask(0o077)
    zipfile.ZipFile(FOLDER / f"{name}.zip").extractall(os.environ.get("DATA", "data"))
    saved = json.loads((FOLDER / f"{name}.json").read_text(), parse_float=decimal.Decimal)
    for path, reply in saved["replies"].items():
        add_newer_fields(path, reply)
    for paper in saved["papers"].values():
        fill_in(paper["questions"], kind="single")
    return saved


def check_replies(saved):
    """The teacher asks all that they asked the old build, and has to be told the same."""
    for path, reply in saved["replies"].items():
        assert call(saved["tokens"]["rao"], "GET", path) == reply, path
