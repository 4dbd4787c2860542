"""What the scripts that compare the survey with GNU make have in common."""
import os
import shutil
import subprocess
import sys
from pathlib import Path

PROGRAM = os.environ["PROGRAM"]

# Make prints its database in English, and takes no flags from a make that runs the tests.
ENVIRONMENT = {"PATH": os.environ["PATH"], "LC_ALL": "C"}


def run(command, folder=".", text=""):
    """Gives the command `text` as its input. Carriage returns in its output are kept as they are."""
    result = subprocess.run(command, cwd=folder, input=text.encode(), env=ENVIRONMENT, capture_output=True)
    result.stdout, result.stderr = result.stdout.decode(), result.stderr.decode()
    return result


def skip_without_make():
    if not shutil.which("make"):
        Path(os.environ["SKIP_FILE"]).write_text("GNU make isn't installed")
        sys.exit(0)
