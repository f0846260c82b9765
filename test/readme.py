#!/usr/bin/env python3
"""Runs the examples in README.md as they're shown, with the built program as tmp/rug."""
import os
import pathlib
import re
import subprocess

if __name__ == "__main__":
    readme = (pathlib.Path(__file__).parent.parent / "README.md").read_text(encoding="utf-8")
    examples = re.findall(r"```sh\n(.*?)```", readme, re.DOTALL)
    os.mkdir("tmp")
    os.symlink(os.environ["PROGRAM"], "tmp/rug")
    for example in examples:
        subprocess.run(["sh", "-e", "-c", example], check=True, stdout=subprocess.DEVNULL)
    assert "Biscuit" in pathlib.Path("tmp/home.svg").read_text(encoding="utf-8")
