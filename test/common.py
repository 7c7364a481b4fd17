"""What the scripts share: naming frames, writing them, and running the built program."""
import datetime
import os
import subprocess

DUSK = datetime.datetime(2020, 1, 1, 22)
NAME_FORMAT = "%Y%m%dT%H%M%SZ.pgm"


def frame_names(count, seconds_apart, start=DUSK):
    times = (start + datetime.timedelta(seconds=seconds_apart * number) for number in range(count))
    return [taken.strftime(NAME_FORMAT) for taken in times]


def time_of(path):
    taken = datetime.datetime.strptime(os.path.basename(path), NAME_FORMAT)
    return taken.replace(tzinfo=datetime.timezone.utc)


def night_folder(days_later=0, sky="sky"):
    """Returns the folder of the night that begins at DUSK, or of a later one."""
    return f"{sky}/{DUSK.date() + datetime.timedelta(days=days_later)}"


def pgm(cells, side=16):
    """Returns a square 8-bit picture."""
    return b"P5 %d %d 255\n" % (side, side) + bytes(cells)


def small_picture(sky=20, line=()):
    """Returns a picture of 16 by 16 cells, with the levels of `line` in row 8, from column 2 on."""
    cells = [sky] * 256
    cells[130:130 + len(line)] = line
    return pgm(cells)


def write_frame(path, picture):
    os.makedirs(os.path.dirname(path), exist_ok=True)
    with open(path, "wb") as file:
        file.write(picture)


def read_index(folder):
    with open(f"{folder}/index.txt") as file:
        return file.read()


def events_in_index(folder):
    """Returns the names of the frames that a night's index calls events."""
    return [line.split()[0] for line in read_index(folder).splitlines() if "EVENT" in line]


def start(*arguments, **streams):
    """Starts the program, and returns its process without waiting for it."""
    return subprocess.Popen([os.environ["PROGRAM"], *arguments], text=True, **streams)


def run(*arguments, exit_codes=(0,)):
    """Runs the program to its end, checks its exit code, and returns that with what it printed."""
    process = start(*arguments, stdout=subprocess.PIPE, stderr=subprocess.PIPE)
    stdout, stderr = process.communicate()
    result = subprocess.CompletedProcess(arguments, process.returncode, stdout, stderr)
    assert result.returncode in exit_codes, result
    return result


def thin_with_no_room(*options, sky="sky"):
    return run("thin", sky, "--budget", "0", *options, exit_codes=[3])
