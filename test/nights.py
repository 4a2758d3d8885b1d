"""What the timed scripts share. It has no #! line, so it isn't run as one of them."""
import json
import os
import resource
import subprocess
import tempfile
from datetime import datetime, timedelta, timezone

# The shape of the tree that `stage` builds.
STAGES, STAGE_MINUTES = 4, 60


def minute(number):
    return (datetime(2027, 1, 7, tzinfo=timezone.utc) + timedelta(minutes=number)).isoformat()


def stage(name, cost_per_loaf, stages=STAGES):
    """A tree with three ways on from each stage. A stage's name is its parent's and one more digit,
    so a shared stage is a shared prefix."""
    ways = range(3 if stages > 1 else 0)
    return {"name": name, "minutes": STAGE_MINUTES, "cost_per_loaf": cost_per_loaf,
            "next": [stage(f"{name}{way}", cost_per_loaf, stages - 1) for way in ways]}


def stages_begun(start, at):
    """How many of that tree's stages a batch has begun. Both times are in minutes."""
    return min(max((at - start) // STAGE_MINUTES + 1, 0), STAGES)


def run(night, doughs, plan, at, totals, *, seconds, output="json"):
    """Runs the built program, and returns what it prints. `night` names the run if it fails.

    `totals` are pairs of an order and its loaves. `doughs` and `plan` may be JSON text already, which
    saves parsing a large one. The limit is on processor time, so a busy machine adds little.
    """
    changes = {"at": minute(at), "orders": [{"order": order, "loaves": n} for order, n in totals]}
    inputs = {"doughs.json": doughs, "plan.json": plan, "changes.json": changes}
    with tempfile.TemporaryDirectory() as work:
        for name, contents in inputs.items():
            with open(os.path.join(work, name), "w") as file:
                file.write(contents if isinstance(contents, str) else json.dumps(contents))
        done = subprocess.run(
            [os.environ["PROGRAM"], *inputs, "--print", output],
            cwd=work, stdout=subprocess.PIPE, text=True,
            preexec_fn=lambda: resource.setrlimit(resource.RLIMIT_CPU, (seconds, seconds)))
    assert done.returncode == 0, f"{night} failed, or took over {seconds} seconds"
    return done.stdout
