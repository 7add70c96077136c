"""What the scripts here share: building an earlier version or this one, for `server_for` to start."""
import contextlib
import os
import pathlib
import subprocess
import sys
import tempfile

PROJECT = pathlib.Path(__file__).resolve().parent.parent
sys.path.append(str(PROJECT / "test"))


def use_build_of(project):
    subprocess.run(["stet", "build"], cwd=project, check=True)
    os.environ["PROGRAM"] = os.path.abspath(f"{project}/tmp/main")


def use_old_version(commit):
    subprocess.run(["git", "clone", "-q", PROJECT, "old"], check=True)
    subprocess.run(["git", "checkout", "-q", commit], cwd="old", check=True)
    use_build_of("old")


def use_this_version():
    use_build_of(PROJECT)


@contextlib.contextmanager
def scratch_folder():
    with tempfile.TemporaryDirectory() as folder:
        os.chdir(folder)
        os.environ["URL"] = f"http://127.0.0.1:{os.environ['PORT']}"
        yield
