#!/usr/bin/env python3
"""README.md's example prints what README.md says, when bash is given all of it at once."""
import os
import pathlib
import re
import signal
import subprocess

from program import PORT, PROGRAM

readme = (pathlib.Path(__file__).parent.parent / "README.md").read_text().replace("7400", str(PORT))
example, printed = (re.search(f"```{kind}\n(.*?)```", readme, re.DOTALL)[1] for kind in ["bash", "text"])

os.mkdir("tmp")
os.symlink(PROGRAM, "tmp/main")
bash = subprocess.Popen("bash", stdin=subprocess.PIPE, stdout=subprocess.PIPE, text=True, start_new_session=True)
try:
    output, _ = bash.communicate(example, timeout=60)
except subprocess.TimeoutExpired:
    os.killpg(bash.pid, signal.SIGKILL)
    raise

assert (output, bash.returncode) == (printed, 0), output
