# Runs the built program for the other scripts. It has no #! line, so it isn't run as a test itself.
import os
import subprocess

PROGRAM = os.environ["PROGRAM"]
TIME_LIMIT = 60  # seconds, which is the owner's limit for `train --fit` on the default samples


# Returns the bytes that it prints, and fails unless it exits with 0 in time. Any other named
# arguments are added to its environment.
def run(*arguments, stdin=b"", **variables):
    command, env = [PROGRAM, *map(str, arguments)], os.environ | variables
    done = subprocess.run(
        command, input=stdin, env=env, capture_output=True, check=True, timeout=TIME_LIMIT
    )
    return done.stdout
