#!/usr/bin/env python3
# Checks that README.md shows its small season, and the report on it, just as they are.
import os
import pathlib
import subprocess
import textwrap

project = pathlib.Path(__file__).parent.parent
readme = (project / "README.md").read_text()
season = project / "examples" / "thaw.json"
report = subprocess.run([os.environ["PROGRAM"], season], stdout=subprocess.PIPE, text=True,
                        check=True).stdout

assert textwrap.indent(season.read_text(), "    ") in readme
assert textwrap.indent(report, "    ") in readme
