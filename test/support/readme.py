"""Reads README.md, so that a script can do just as it says."""
import pathlib, re

TEXT = (pathlib.Path(__file__).parents[2] / "README.md").read_text()


def section(title):
    """What's under that heading, up to the next. It's empty if there's no such heading."""
    found = re.search(rf"^#+ {title}\n(.*?)(?=^#|\Z)", TEXT, re.M | re.S)
    return found[1] if found else ""


def steps(title):
    """The commands that are shown under that heading."""
    return "".join(re.findall(r"^    (.*\n)", section(title), re.M))
