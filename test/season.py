#!/usr/bin/env python3
# Runs the built program on a season of the spec's size, and checks the real folder that it fills.
import collections
import os
import pathlib
import random
import subprocess

PLAYERS = "Ava Ben Cam Dev Eli Fay Gus Hal Ivy Jo Kit Lou Max".split()
POPULARITY = [30, 20, 15, 10, 8, 8, 6, 5, 4, 3, 3, 3, 5]
Picture = collections.namedtuple("Picture", "file game children stars pinned burst")
season, album = pathlib.Path("season"), pathlib.Path("album")


def make_season():
    rng = random.Random(1)
    pictures = {}
    while len(pictures) < 2000:
        game, burst = rng.randrange(12), len(pictures)
        children = sorted(set(rng.choices(PLAYERS, POPULARITY, k=rng.choice([1, 1, 2, 3]))))
        (season / f"game{game}").mkdir(parents=True, exist_ok=True)
        for _ in range(rng.choice([1, 1, 2, 6])):
            file = f"game{game}/{len(pictures)}.jpg"
            (season / file).write_bytes(rng.randbytes(2000))
            pinned = len(pictures) % 500 == 0
            picture = Picture(file, game, children, rng.randint(1, 5), pinned, burst)
            pictures[file.replace("/", "-")] = picture

    rows = [
        f"{p.file},{p.game},{';'.join(p.children)},{p.stars},{p.pinned},{p.burst}\n"
        for p in pictures.values()
    ]
    (season / "pictures.csv").write_text("file,game,children,rating,pinned,burst\n" + "".join(rows))
    return pictures


def run(*arguments):
    command = [os.environ["PROGRAM"], *arguments]
    return subprocess.run(command, capture_output=True, text=True, timeout=120)


# Fills the album, checks the spec's rules, and returns the names in the folder.
def fill(pictures, refusing, size):
    rows = [f"{name},{'no' if name in refusing else 'yes'}\n" for name in PLAYERS]
    (season / "permissions.csv").write_text("child,permission\n" + "".join(rows))
    preview = run("preview", season, album, f"--size={size}")
    filled = run("fill", season, album, f"--size={size}")
    assert (preview.returncode, filled.returncode) == (0, 0), preview.stderr + filled.stderr
    assert preview.stdout.splitlines()[:-1] == filled.stdout.splitlines()[:-1]

    names = set(os.listdir(album)) - {".fair-album"}
    allowed = {name for name, p in pictures.items() if not refusing & set(p.children)}
    assert {name for name in allowed if pictures[name].pinned} <= names <= allowed
    assert len(names) == min(size, len(allowed))
    for name in names:
        assert (album / name).read_bytes() == (season / pictures[name].file).read_bytes()

    rows = [line.split() for line in filled.stdout.splitlines() if line]
    reported = {row[0]: int(row[1]) for row in rows if row[0] in PLAYERS}
    assert reported == {who: sum(who in pictures[n].children for n in names) for who in PLAYERS}
    return names


def check_balance(picks, refusing):
    counts = [sum(who in p.children for p in picks) for who in PLAYERS if who not in refusing]
    assert max(counts) - min(counts) <= 1, counts
    games = [sum(p.game == game for p in picks) for game in range(12)]
    assert max(games) - min(games) <= 2, games
    assert len({p.burst for p in picks}) == len(picks)
    assert sum(p.stars for p in picks) >= 4 * len(picks)


pictures = make_season()
earlier = None
for refusing in [{"Max"}, {"Max", "Gus"}, {"Gus"}]:
    names = fill(pictures, refusing, 60)
    check_balance([pictures[name] for name in names], refusing)
    assert earlier is None or len(names & earlier) >= 48, "a revision should keep most picks"
    assert fill(pictures, refusing, 60) == names
    earlier = names

for size in [1000, 5000, 10]:
    fill(pictures, set(), size)

# Every copy in the largest album is edited, and every family then says no. The moves have to be
# within the program's limits, which only the built program enforces.
names = fill(pictures, set(), 5000)
for name in names:
    (album / name).write_text(f"edited {name}")
(season / "permissions.csv").write_text("child,permission\n")
aside = season / "set-aside"
aside.symlink_to("../album")
stopped = run("fill", season, album)
assert stopped.returncode == 1 and stopped.stderr.count(" lacks permission, but") == len(names)
aside.unlink()
assert fill(pictures, set(PLAYERS), 5000) == set()
assert {file.name: file.read_text() for file in aside.iterdir()} == {n: f"edited {n}" for n in names}

# An album with fewer places than players shows everyone, at the least size that can.
groups = {frozenset(p.children) for p in pictures.values()}
shown = {frozenset(who for p in pictures.values() if p.pinned for who in p.children)}
least = sum(p.pinned for p in pictures.values())
while frozenset(PLAYERS) not in shown:
    shown, least = {some | group for some in shown for group in groups}, least + 1
assert least < len(PLAYERS)
names = fill(pictures, set(), least)
assert {who for name in names for who in pictures[name].children} == set(PLAYERS)

# A minimum keeps out all but the pins that are below it, until another is given.
for minimum in [3, 5, 2, 0]:
    allowed = {name for name, p in pictures.items() if p.stars >= minimum or p.pinned}
    before = set(os.listdir(album)) - {".fair-album"}
    filled = run("fill", season, album, "--size=5000", f"--min-rating={minimum}")
    assert filled.returncode == 0, filled.stderr
    assert filled.stdout.count(f"  rated below {minimum}\n") == len(before - allowed)
    note = f"Left out {len(pictures) - len(allowed):,} pictures rated below {minimum}."
    assert (note in filled.stdout) == (minimum > 0)
    assert set(os.listdir(album)) - {".fair-album"} == allowed
    assert run("fill", season, album, "--fresh").stdout.startswith("No pictures to add or remove.")

# Two albums follow one set of lists, with up to a veto for each picture.
rows = [f"{name},{'team only' if name == 'Max' else 'yes'}\n" for name in PLAYERS]
(season / "permissions.csv").write_text("child,permission\n" + "".join(rows))
vetoes = season / "vetoes.csv"
for audience in ["team", "public"]:
    assert run("fill", season, audience, "--size=5000", "--audience", audience).returncode == 0
for step in [7, 1]:
    allows = {name: "team" if at % 3 else "" for at, name in enumerate(list(pictures)[::step])}
    vetoes.write_text("file,allow\n" + "".join(f"{n.upper()},{a}\n" for n, a in allows.items()))
    for audience in ["team", "public"]:
        bursts = {pictures[name].burst for name, allow in allows.items() if allow != audience}
        agreed = {n for n, p in pictures.items() if audience == "team" or "Max" not in p.children}
        allowed = {name for name in agreed if pictures[name].burst not in bursts}
        filled = run("fill", season, audience)
        assert filled.returncode == 0, filled.stderr
        assert set(os.listdir(audience)) - {".fair-album"} == allowed
        assert f"Left out {len(agreed - allowed):,} pictures because of vetoes." in filled.stdout

# A list that the program's limits keep it from reading isn't taken for an absent one.
vetoes.rename("elsewhere.csv")
vetoes.symlink_to("../elsewhere.csv")
stopped = run("fill", season, "public")
assert stopped.returncode == 1 and "vetoes.csv" in stopped.stderr
assert os.listdir("public") == [".fair-album"]
vetoes.unlink()

# One no for two players takes effect despite a misnamed veto list, and the fill that stops for the
# list names each copy that's left, since every original has been cropped.
assert fill(pictures, set(), 5000) == set(pictures)
for p in pictures.values():
    (season / p.file).write_text(f"cropped {p.file}")
with open(season / "permissions.csv", "a", encoding="utf-8") as answers:
    answers.write("K\u0130T; ivy,no\n")
(season / "Vetoes.csv").write_text("file\n")
gone = sorted(name for name, p in pictures.items() if {"Kit", "Ivy"} & set(p.children))
left = sorted(set(pictures) - set(gone))
lines = [f"took out {name}" for name in gone]
lines += [f"{name} is out of date, and may show someone who was cropped out" for name in left]
lines += ["Vetoes.csv must be called vetoes.csv"]
stopped = run("fill", season, album)
assert stopped.returncode == 1
assert stopped.stderr.splitlines()[:-1] == [f"fair-album: {line}" for line in lines]
(season / "Vetoes.csv").unlink()

# A forbidden file that the program's limits keep it from reading may be any pick's duplicate.
forbidden = season / pictures[gone[0]].file
forbidden.rename("camera.jpg")
forbidden.symlink_to("../../camera.jpg")
for command in ["preview", "fill"]:
    stopped = run(command, season, album)
    assert stopped.returncode == 1 and f"{pictures[gone[0]].file} can't be read" in stopped.stderr
forbidden.unlink()
assert run("fill", season, album).stdout.count("  its original changed\n") == len(left)

# A link in the season can't bring a file from elsewhere into the album.
pathlib.Path("private.txt").write_text("private")
(season / "link.jpg").symlink_to("../private.txt")
with open(season / "pictures.csv", "a") as listing:
    listing.write("link.jpg,0,nobody,5,yes,\n")
assert run("fill", season, album).returncode == 1 and not (album / "link.jpg").exists()

# A whole league has too many choices to try, so the search has to stop in good time and say so.
rng = random.Random(1)
league = [f"Kid{number}" for number in range(100)]
rows = [f"{p.file},0,{';'.join(rng.sample(league, 5))},3\n" for p in pictures.values()]
(season / "pictures.csv").write_text("file,game,children,rating\n" + "".join(rows))
rows = [f"{kid},yes\n" for kid in league]
(season / "permissions.csv").write_text("child,permission\n" + "".join(rows))
report = run("preview", season, "league", "--size=20").stdout
assert "Album: 20 pictures" in report and "too many choices to try" in report, report
assert "needs a larger album" not in report
