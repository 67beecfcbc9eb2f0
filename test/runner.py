"""What the Python scripts here share. Without a #! line, it isn't run as a script itself."""
import json
import os
import subprocess


def coldstart(command, site, *options, exit_code, timeout=None):
    """Runs the built program, $PROGRAM, on a site, checks its exit code and returns its report."""
    with open("site.json", "w") as file:
        json.dump(site, file)
    arguments = [os.environ["PROGRAM"], command, "site.json", *options]
    done = subprocess.run(arguments, capture_output=True, text=True, timeout=timeout)
    assert done.returncode == exit_code, (arguments, done.returncode, done.stderr)
    return done.stdout


def expect_text(report, text):
    assert text in report, (text, report[-500:])


def check(function):
    """A decorator that runs a check where it's defined, so that a failure names it."""
    print(function.__name__, flush=True)
    function()
