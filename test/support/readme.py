"""The parts of README.md that the scripts try out."""
import re
from pathlib import Path

TEXT = Path("README.md").read_text()


def block(label):
    """Returns the code block that has this label after its language, as in ```stet example."""
    [found] = re.findall(rf"^```\w+ {label}\n(.*?)^```", TEXT, re.M | re.S)
    return found


def listed_calls():
    """Returns the names in the first column of the table of calls."""
    return set(re.findall(r"`(\w+)\(", "".join(re.findall(r"^\| `.*? \|", TEXT, re.M))))
