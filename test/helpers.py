"""What the Python scripts here share. With no #! line, it isn't run as a test."""
import os
import shutil
import subprocess
import sys
from pathlib import Path


def skip_without(*tools):
    """Ends the script as skipped, unless all these programs are installed."""
    for tool in tools:
        if not shutil.which(tool):
            Path(os.environ["SKIP_FILE"]).write_text(f"{tool} isn't installed")
            sys.exit()


def msgupdate(*arguments, check=True):
    """Runs the built program, whose output is text. With check=False, the caller judges its exit code."""
    result = subprocess.run([os.environ["PROGRAM"], *arguments], capture_output=True, encoding="utf-8")
    assert result.returncode == 0 or not check, (arguments, result.returncode, result.stderr)
    return result


def run_tool(*command, input=None):
    """Runs another program, which has to succeed, and returns the bytes that it printed."""
    return subprocess.run(command, input=input, check=True, stdout=subprocess.PIPE).stdout
