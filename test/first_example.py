#!/usr/bin/env python3
# Builds README.md's first example, and checks that it prints what the page shows.

import re
import subprocess
import tempfile
from pathlib import Path

example, shown = re.search(
    r"```stet\n(.*?)```.*?```text\n(.*?)```", Path("README.md").read_text(), re.S
).groups()

Path("tmp").mkdir(exist_ok=True)
with tempfile.TemporaryDirectory(dir="tmp") as scratch:
    folder = Path(scratch).resolve()
    source, program = folder / "app.stet", folder / "app"
    source.write_text(example.replace("local/", ""))
    subprocess.run(["stet", "build", source, "--dev", "-o", program], check=True)
    printed = subprocess.check_output([program], text=True)
    assert printed == shown, printed
