"""Runs the built program for the scripts beside this file, and reads the folder that it writes."""
import json
import os
import subprocess
from dataclasses import dataclass
from pathlib import Path


@dataclass
class Run:
    exit_code: int
    stderr: str
    out: Path

    def chunks(self):
        return sorted(self.out.glob("*.dump"))

    def first_chunk(self):
        return (self.out / "chunk-000001.dump").read_text()

    def held(self):
        return (self.out / "held.rows").read_bytes()

    def problems(self):
        *lines, unended = (self.out / "problems.jsonl").read_bytes().split(b"\n")
        assert not unended
        return [json.loads(line) for line in lines]

    def summary(self):
        return json.loads((self.out / "summary.json").read_bytes())


def run(source, destination, columns, dump, out, options=(), env=None):
    """Writes a plan, and passes the dump's bytes on standard input. `env` adds variables."""
    plan = {"source": source, "destination": destination, "columns": columns}
    Path("plan.json").write_text(json.dumps(plan))
    finished = subprocess.run(
        [os.environ["PROGRAM"], "plan.json", "--out", out, *options],
        input=dump,
        env={**os.environ, **(env or {})},
        capture_output=True,
    )
    return Run(finished.returncode, finished.stderr.decode(), Path(out))
