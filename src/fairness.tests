// Checks the fair share from the text of the two lists to the printed report, against a model that
// tries every album and uses none of the program's code.
import random
import ./album
import ./audience { Audience }
import ./pictures { Stars }
import ./report
import ./season { Season }

const kids: List<Text> = ["Ann", "Bo", "Cy", "Di", "Ed", "Flo", "Gus", "Hal"]

type Family = player | player_listed_twice | guest | refusing | silent

data Shot {
  file: Text,
  kids: List<Text>,
  is_pinned: Bool,
  is_missing: Bool,
  was_picked: Bool,
  is_vetoed: Bool = false,
  is_poor: Bool = false,  // It's rated below the minimum.
}

data World {
  families: Map<Text, Family>,
  shots: List<Shot>,
  size: album.AlbumSize,
  audience: Audience = :public,
  team_only: List<Text> = [],
  min_rating: Stars = 0,
}

// Drawn values are mostly small or empty, and this needs crowded seasons with tight albums.
fn World.draw(edit rng: random.Rng) -> World {
  families = Map.of(kids, kid => {
    (kid, if rng.below(6) == 0 { Family.all[rng.below(Family.all.size)] } else { :player })
  })

  pins_in_ten = [0, 0, 3, 7][rng.below(4)]
  shots = List.filled_by(14, at => {
    is_pinned = rng.below(10) < pins_in_ten
    Shot {
      file: "{at}.jpg",
      kids: kids.filter(_ => rng.below(10) < 3),
      is_pinned,
      is_missing: not is_pinned and rng.below(15) == 0,
      was_picked: rng.below(4) == 0,
    }
  })

  room = [0, 2, 3, 3, 4, 4, 7, 16][rng.below(8)]
  World { families, shots, size: max(shots.count(shot => shot.is_pinned) + room, 1) }
}

fn World.season(self, edit rng: random.Rng) -> Season {
  var pictures = "file,game,children,rating,pinned,burst\n", answers = "child,permission,guest\n"
  for shot in @shots {
    names = shot.kids.map(kid => [kid, kid.upper_ascii(), "{kid}; {kid}"][rng.below(3)])
    children = if names.is_empty() { "nobody" } else { names.join(";") }
    game = rng.below(2)
    stars = if shot.is_poor {
      rng.below(@min_rating)
    } else {
      @min_rating + rng.below(6 - @min_rating)
    }

    burst = rng.below(4)
    (game_cell, label) = if shot.is_vetoed { ("0", "vetoed") } else { ("{game}", "{burst}") }
    pictures.add("{shot.file},{game_cell},{children},{stars},{shot.is_pinned},{label}\n")
  }

  for kid, family in @families {
    answers.add(match family {
      :player => "{kid},yes,\n"
      :player_listed_twice => "{kid},yes,\n{kid.lower_ascii()},y,\n"
      :guest => "{kid},yes,yes\n"
      :refusing => "{kid},yes,\n{kid},no,\n"
      :silent => ""
    })
  }

  for kid in @team_only { answers.add("{kid},team,\n") }

  // The vetoed shots are one burst, so it's enough to name the first.
  vetoes = "file\n{@shots.first_where(shot => shot.is_vetoed)?.file else ""}"
  Season.parse(pictures, answers, vetoes.bytes).for_audience(@audience)
}

fn World.family_of(self, kid: Str) -> Family? {
  family = @families.get(kid)
  if not @team_only.has(kid) { return family }
  if @audience == :team and family != :refusing { Family.player } else { Family.refusing }
}

fn World.players(self) -> List<Text> {
  kids.filter(kid => @family_of(kid) is some(:player | :player_listed_twice))
}

fn World.share(self) -> Int { max(@size / max(@players().size, 1), 1) }

fn World.usable_at_any_rating(self) -> List<Shot> {
  @shots.filter(shot => {
    not shot.is_missing
      and not shot.is_vetoed
      and shot.kids.all(kid => @family_of(kid) is not some(:refusing | :silent))
  })
}

fn World.usable(self) -> List<Shot> {
  @usable_at_any_rating().filter(shot => shot.is_pinned or not shot.is_poor)
}

fn World.shortfalls(self, shots: [Shot]) -> List<Int> {
  share = @share()
  @players().map(kid => max(share - shots.count(shot => shot.kids.has(kid)), 0))
}

fn World.possible_albums(self) -> List<List<Shot>> {
  usable = @usable()
  var albums: List<List<Shot>> = [usable.filter(shot => shot.is_pinned)]
  for shot in usable.filter(each => not each.is_pinned) {
    albums.append(albums.filter(shots => shots.size < @size).map(shots => shots + [shot]))
  }

  albums
}

fn expect_fairness(world: World, edit rng: random.Rng) {
  season = world.season(edit rng)
  missing = Set.of(world.shots.filter(shot => shot.is_missing).map(shot => shot.file))
  earlier = world.shots.filter(shot => shot.was_picked).map(shot => shot.file)
  planned = album.plan(season, missing, world.size, earlier, world.min_rating)
  files = planned.pictures.map(picture => picture.file)
  shortfalls = world.shortfalls(world.shots.filter(shot => files.has(shot.file)))
  expect files.all(file => world.usable().any(shot => shot.file == file))

  // No album leaves one player less short without leaving another more so.
  for shots in world.possible_albums() {
    other = world.shortfalls(shots)
    expect other == shortfalls or any at in 0..other.size { other[at] > shortfalls[at] }
  }

  // The report gives each shortfall, and blames the album's size just if a picture went unused.
  // Otherwise it blames the minimum, just if that kept one out.
  lines = report.describe(planned).lines().map(line => "{line}")
  unused = world.usable().filter(shot => not files.has(shot.file))
  left_out = world.usable_at_any_rating().filter(shot => not files.has(shot.file))
  for at, kid in world.players() {
    row = lines.first_where(line => line.starts_with("{kid} ")) else panic("{kid} has no row")
    expect row.words().get(2) == "{shortfalls[at]}"
    expect row.ends_with("needs a larger album or fewer pins")
      == (shortfalls[at] > 0 and unused.any(shot => shot.kids.has(kid)))
    expect row.ends_with("needs a lower --min-rating")
      == (shortfalls[at] > 0
        and not unused.any(shot => shot.kids.has(kid))
        and left_out.any(shot => shot.kids.has(kid)))
  }

  expect album.plan(season, missing, world.size, files, world.min_rating).pictures
    == planned.pictures
}

// A season that single swaps can't settle is rare, so these seeds run even in a quick test.
test "nobody is short of a share that some other album had room for" {
  var rng = random.new(u64(each(0..1500)))
  expect_fairness(World.draw(edit rng), edit rng)
}

test "in any drawn season, nobody is short of a share that there was room for" (seed: u64) {
  var rng = random.new(seed)
  expect_fairness(World.draw(edit rng), edit rng)
}

test "with team-only children and vetoes, nobody is short of a share that there was room for" (
  seed: u64,
  audience: Audience,
) {
  var rng = random.new(seed)
  var world = World.draw(edit rng)
  world.audience = audience
  world.team_only = kids.filter(_ => rng.below(5) == 0)
  for edit shot in world.shots { shot.is_vetoed = rng.below(5) == 0 }
  expect_fairness(world, edit rng)
}

test "with a minimum rating, nobody is short of a share that there was room for" (
  seed: u64,
  min_rating: Stars,
) {
  var rng = random.new(seed)
  var world = World.draw(edit rng)
  world.min_rating = min_rating
  for edit shot in world.shots {
    shot.is_poor = rng.below(8) < min_rating
    shot.is_vetoed = rng.below(10) == 0
  }

  expect_fairness(world, edit rng)
}
