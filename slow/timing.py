"""What the scripts here share: the built server in an empty folder, a tab on it, and a timer."""
import contextlib
import os
import sys
import tempfile
import time

PROJECT = os.path.dirname(os.path.dirname(os.path.abspath(__file__)))
os.environ.setdefault("PROGRAM", f"{PROJECT}/tmp/main")
os.environ.setdefault("PORT", "18431")
sys.path.append(f"{PROJECT}/test")

import built_server
from chromium import PREVIEW, Tab

MOST_SECONDS = 10


@contextlib.contextmanager
def running():
    """Gives a customer and an admin, as `built_server.running` does."""
    with tempfile.TemporaryDirectory(ignore_cleanup_errors=True) as folder:
        os.chdir(folder)
        with built_server.running() as people:
            yield people


def tab_for(client):
    return Tab(built_server.ORIGIN, client.cookie, tempfile.mkdtemp(dir="."))


def seconds_for(tab, step, condition):
    """Takes the step, and returns how long the condition took to hold. It fails if that's too long."""
    start = time.monotonic()
    step()
    tab.wait_for(condition)
    seconds = time.monotonic() - start
    assert seconds < MOST_SECONDS, f"{condition[:200]} took {seconds:.1f} s"
    return seconds


def shows(selector, text):
    return f"[...document.querySelectorAll({selector!r})].some(it => it.textContent.includes({text!r}))"


def previews(text):
    return shows(PREVIEW, text)
