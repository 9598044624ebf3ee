#!/usr/bin/env python3
# Runs the built program on a season of the spec's size, and checks the real folders that it fills.
# Each check starts in a folder of its own, with a new season and no album.
import collections
import os
import pathlib
import random
import subprocess
import tempfile

PLAYERS = "Ava Ben Cam Dev Eli Fay Gus Hal Ivy Jo Kit Lou Max".split()
POPULARITY = [30, 20, 15, 10, 8, 8, 6, 5, 4, 3, 3, 3, 5]
ROOM_FOR_ALL = 5000
PROGRAM = os.path.abspath(os.environ["PROGRAM"])
Picture = collections.namedtuple("Picture", "file game children stars pinned burst")
season, album = pathlib.Path("season"), pathlib.Path("album")


# Returns the pictures by their copies' names. Every family has said yes.
def make_season():
    rng = random.Random(1)
    pictures = {}
    while len(pictures) < 2000:
        game, burst = rng.randrange(12), len(pictures)
        children = sorted(set(rng.choices(PLAYERS, POPULARITY, k=rng.choice([1, 1, 2, 3]))))
        (season / f"game{game}").mkdir(parents=True, exist_ok=True)
        for _ in range(rng.choice([1, 1, 2, 6])):
            file = f"game{game}/{len(pictures)}.jpg"
            (season / file).write_bytes(rng.randbytes(2000))
            pinned = len(pictures) % 500 == 0
            picture = Picture(file, game, children, rng.randint(1, 5), pinned, burst)
            pictures[file.replace("/", "-")] = picture

    rows = [
        f"{p.file},{p.game},{';'.join(p.children)},{p.stars},{p.pinned},{p.burst}"
        for p in pictures.values()
    ]
    write_list("pictures.csv", "file,game,children,rating,pinned,burst", rows)
    set_answers({})
    return pictures


def write_list(file, heading, rows):
    (season / file).write_text("".join(f"{row}\n" for row in [heading, *rows]), encoding="utf-8")


def add_row(file, row):
    with open(season / file, "a", encoding="utf-8") as rows:
        rows.write(f"{row}\n")


# Each player who isn't in `answers` has a yes.
def set_answers(answers):
    rows = [f"{name},{answers.get(name, 'yes')}" for name in PLAYERS]
    write_list("permissions.csv", "child,permission", rows)


def run(*arguments):
    return subprocess.run([PROGRAM, *arguments], capture_output=True, text=True, timeout=120)


def names_in(folder):
    return set(os.listdir(folder)) - {".fair-album"}


# Fills the album, checks the spec's rules, and returns the names in the folder.
def fill(pictures, refusing, size):
    set_answers({name: "no" for name in refusing})
    preview = run("preview", season, album, f"--size={size}")
    filled = run("fill", season, album, f"--size={size}")
    assert (preview.returncode, filled.returncode) == (0, 0), preview.stderr + filled.stderr
    assert preview.stdout.splitlines()[:-1] == filled.stdout.splitlines()[:-1]

    names = names_in(album)
    allowed = {name for name, p in pictures.items() if not refusing & set(p.children)}
    assert {name for name in allowed if pictures[name].pinned} <= names <= allowed
    assert len(names) == min(size, len(allowed))
    for name in names:
        assert (album / name).read_bytes() == (season / pictures[name].file).read_bytes()

    rows = [line.split() for line in filled.stdout.splitlines() if line]
    reported = {row[0]: int(row[1]) for row in rows if row[0] in PLAYERS}
    assert reported == {who: sum(who in pictures[n].children for n in names) for who in PLAYERS}
    return names


def expect_balance(picks, refusing):
    counts = [sum(who in p.children for p in picks) for who in PLAYERS if who not in refusing]
    assert max(counts) - min(counts) <= 1, counts
    games = [sum(p.game == game for p in picks) for game in range(12)]
    assert max(games) - min(games) <= 2, games
    assert len({p.burst for p in picks}) == len(picks)
    assert sum(p.stars for p in picks) >= 4 * len(picks)


# An album stays balanced and keeps most of its picks as answers change, and can then be resized.
def check_revisions(pictures):
    earlier = None
    for refusing in [{"Max"}, {"Max", "Gus"}, {"Gus"}]:
        names = fill(pictures, refusing, 60)
        expect_balance([pictures[name] for name in names], refusing)
        assert earlier is None or len(names & earlier) >= 48, "a revision should keep most picks"
        assert fill(pictures, refusing, 60) == names
        earlier = names

    for size in [1000, ROOM_FOR_ALL, 10, ROOM_FOR_ALL]:
        fill(pictures, set(), size)


# Every copy in the largest album is edited, and every family then says no. The moves have to be
# within the program's limits, which only the built program enforces.
def check_setting_aside(pictures):
    names = fill(pictures, set(), ROOM_FOR_ALL)
    for name in names:
        (album / name).write_text(f"edited {name}")
    write_list("permissions.csv", "child,permission", [])
    aside = season / "set-aside"
    aside.symlink_to("../album")
    stopped = run("fill", season, album)
    assert stopped.returncode == 1 and stopped.stderr.count(" lacks permission, but") == len(names)

    aside.unlink()
    assert fill(pictures, set(PLAYERS), ROOM_FOR_ALL) == set()
    kept = {file.name: file.read_text() for file in aside.iterdir()}
    assert kept == {name: f"edited {name}" for name in names}


# An album with fewer places than players shows everyone, at the least size that can.
def check_smallest_album(pictures):
    groups = {frozenset(p.children) for p in pictures.values()}
    shown = {frozenset(who for p in pictures.values() if p.pinned for who in p.children)}
    least = sum(p.pinned for p in pictures.values())
    while frozenset(PLAYERS) not in shown:
        shown, least = {some | group for some in shown for group in groups}, least + 1
    assert least < len(PLAYERS)
    names = fill(pictures, set(), least)
    assert {who for name in names for who in pictures[name].children} == set(PLAYERS)


# A minimum keeps out all but the pins that are below it, until another is given.
def check_minimum_rating(pictures):
    fill(pictures, set(), ROOM_FOR_ALL)
    for minimum in [3, 5, 2, 0]:
        allowed = {name for name, p in pictures.items() if p.stars >= minimum or p.pinned}
        before = names_in(album)
        filled = run("fill", season, album, f"--size={ROOM_FOR_ALL}", f"--min-rating={minimum}")
        assert filled.returncode == 0, filled.stderr
        assert filled.stdout.count(f"  rated below {minimum}\n") == len(before - allowed)
        note = f"Left out {len(pictures) - len(allowed):,} pictures rated below {minimum}."
        assert (note in filled.stdout) == (minimum > 0)
        assert names_in(album) == allowed
        again = run("fill", season, album, "--fresh")
        assert again.stdout.startswith("No pictures to add or remove.")


# Two albums follow one set of lists, with up to a veto for each picture.
def check_audiences_and_vetoes(pictures):
    set_answers({"Max": "team only"})
    for audience in ["team", "public"]:
        filled = run("fill", season, audience, f"--size={ROOM_FOR_ALL}", "--audience", audience)
        assert filled.returncode == 0, filled.stderr

    for step in [7, 1]:
        allows = {name: "team" if at % 3 else "" for at, name in enumerate(list(pictures)[::step])}
        write_list("vetoes.csv", "file,allow", [f"{n.upper()},{a}" for n, a in allows.items()])
        for audience in ["team", "public"]:
            bursts = {pictures[name].burst for name, allow in allows.items() if allow != audience}
            agreed = {
                n for n, p in pictures.items() if audience == "team" or "Max" not in p.children
            }
            allowed = {name for name in agreed if pictures[name].burst not in bursts}
            filled = run("fill", season, audience)
            assert filled.returncode == 0, filled.stderr
            assert names_in(audience) == allowed
            note = f"Left out {len(agreed - allowed):,} pictures because of vetoes."
            assert note in filled.stdout


# A list that the program's limits keep it from reading isn't taken for an absent one.
def check_veto_list_outside_the_season(pictures):
    write_list("vetoes.csv", "file", pictures)
    assert run("fill", season, album, f"--size={ROOM_FOR_ALL}").returncode == 0
    vetoes = season / "vetoes.csv"
    vetoes.rename("elsewhere.csv")
    vetoes.symlink_to("../elsewhere.csv")
    stopped = run("fill", season, album)
    assert stopped.returncode == 1 and "vetoes.csv" in stopped.stderr
    assert os.listdir(album) == [".fair-album"]


# Fills the largest album, crops every original, and adds one no for two players. Returns the
# copies that have lost permission, and the others.
def crop_all_and_refuse_two(pictures):
    assert fill(pictures, set(), ROOM_FOR_ALL) == set(pictures)
    for p in pictures.values():
        (season / p.file).write_text(f"cropped {p.file}")
    add_row("permissions.csv", "K\u0130T; ivy,no")
    gone = sorted(name for name, p in pictures.items() if {"Kit", "Ivy"} & set(p.children))
    return gone, sorted(set(pictures) - set(gone))


# The no takes effect despite a misnamed veto list, and the fill names each copy that's left.
def check_misnamed_veto_list(pictures):
    gone, left = crop_all_and_refuse_two(pictures)
    write_list("Vetoes.csv", "file", [])
    lines = [f"took out {name}" for name in gone]
    lines += [f"{name} is out of date, and may show someone who was cropped out" for name in left]
    lines += ["Vetoes.csv must be called vetoes.csv"]
    stopped = run("fill", season, album)
    assert stopped.returncode == 1
    assert stopped.stderr.splitlines()[:-1] == [f"fair-album: {line}" for line in lines]


# A forbidden file that the program's limits keep it from reading may be any pick's duplicate.
def check_forbidden_file_outside_the_season(pictures):
    gone, left = crop_all_and_refuse_two(pictures)
    file = pictures[gone[0]].file
    (season / file).rename("camera.jpg")
    (season / file).symlink_to("../../camera.jpg")
    for command in ["preview", "fill"]:
        stopped = run(command, season, album)
        assert stopped.returncode == 1 and f"{file} can't be read" in stopped.stderr

    (season / file).unlink()
    assert run("fill", season, album).stdout.count("  its original changed\n") == len(left)


# A link in the season can't bring a file from elsewhere into the album.
def check_pin_outside_the_season(pictures):
    fill(pictures, set(), 60)
    pathlib.Path("private.txt").write_text("private")
    (season / "link.jpg").symlink_to("../private.txt")
    add_row("pictures.csv", "link.jpg,0,nobody,5,yes,")
    assert run("fill", season, album).returncode == 1 and not (album / "link.jpg").exists()


# A whole league has too many choices to try, so the search has to stop in good time and say so.
def check_league(pictures):
    rng = random.Random(1)
    league = [f"Kid{number}" for number in range(100)]
    rows = [f"{p.file},0,{';'.join(rng.sample(league, 5))},3" for p in pictures.values()]
    write_list("pictures.csv", "file,game,children,rating", rows)
    write_list("permissions.csv", "child,permission", [f"{kid},yes" for kid in league])
    report = run("preview", season, album, "--size=20").stdout
    assert "Album: 20 pictures" in report and "too many choices to try" in report, report
    assert "needs a larger album" not in report


start = os.getcwd()
for check in [
    check_revisions,
    check_setting_aside,
    check_smallest_album,
    check_minimum_rating,
    check_audiences_and_vetoes,
    check_veto_list_outside_the_season,
    check_misnamed_veto_list,
    check_forbidden_file_outside_the_season,
    check_pin_outside_the_season,
    check_league,
]:
    with tempfile.TemporaryDirectory(dir=start) as folder:
        os.chdir(folder)
        check(make_season())
        os.chdir(start)
