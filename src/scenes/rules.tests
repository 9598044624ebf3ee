// The spec's rules, through drawn seasons and revisions.
import server/scenarios { read_file, write_file }
import /src/audience { Audience }
import /src/pictures { Stars }
import ./helpers/disk { in_album }
import ./helpers/kids { Kid, PictureId, Said, SmallSize }
import ./helpers/messages { public_message, team_message }
import ./helpers/runs { expect_fill_to_stop, fill }
import ./helpers/seasons { set_answers, set_vetoes, with_machine }

// Within a game, the shots with one of the last three are a burst.
table Grouping | label: Str | taken: Str {
  alone        | ""         | ""
  labeled      | "slide"    | "2026-05-02 10:15:03"
  early        | ""         | "2026-05-02 10:15:03"
  late         | ""         | "2026-05-02 10:15:06"
}

data DrawnPicture { kids: List<Kid>, is_pinned: Bool, is_home_game: Bool, grouping: Grouping }
data DrawnVeto { at: PictureId, allows_team: Bool }

data DrawnRun {
  said: [Said; 3],
  also_said: (Kid, Said)?,
  unlisted: Kid?,
  vetoes: [DrawnVeto?; 2],
  size: SmallSize,
  audience: Audience?,
  min_rating: Stars?,
  is_fresh: Bool,
}

// Most children get one row, since random rows would leave few pictures that may be shared.
fn DrawnRun.answers(self) -> List<(Kid, Said)> {
  var rows = Kid.all.filter(kid => kid != @unlisted).map(kid => (kid, @said[Int(kid)]))
  if @also_said is some(row) { rows.push(row) }
  rows
}

fn DrawnRun.vetoes_of(self, drawn: [DrawnPicture]) -> List<DrawnVeto> {
  @vetoes.filter_map(veto => veto).filter(veto => veto.at < drawn.size)
}

fn DrawnRun.families_agree(self, picture: DrawnPicture, is_for_team: Bool) -> Bool {
  not picture.kids.is_empty() and picture.kids.all(kid => {
    said = @answers().filter(answer => answer.0 == kid).map(answer => answer.1)
    not said.is_empty()
      and not said.has(:no)
      and not said.has(:blank)
      and (is_for_team or not said.has(:team))
  })
}

fn DrawnRun.allows(self, drawn: [DrawnPicture], at: Int, is_for_team: Bool) -> Bool {
  picture = drawn[at]
  @families_agree(picture, is_for_team) and @vetoes_of(drawn).all(veto => {
    named = drawn[veto.at]
    is_same_burst = named.grouping != :alone
      and named.grouping == picture.grouping
      and named.is_home_game == picture.is_home_game
    (is_for_team and veto.allows_team) or (veto.at != at and not is_same_burst)
  })
}

fn stars_of(at: Int) -> Int { at % 6 }

// The spec's rules, checked on what is printed and what is on the disk, with none of the code's
// help.
fn expect_rules_to_hold(
  drawn: [DrawnPicture],
  run: DrawnRun,
  is_for_team: Bool,
  min_rating: Int,
  report: Str,
) {
  var album = List<DrawnPicture>(), allowed = 0, poor = 0, pins = 0
  for at, picture in drawn {
    is_allowed = run.allows(drawn, at, is_for_team)
    is_poor = stars_of(at) < min_rating and not picture.is_pinned
    contents = read_file("album/{at}.jpg")
    if contents is some(text) {
      expect is_allowed and not is_poor and text == "picture {at}"
      album.push(picture)
    }

    if is_allowed { allowed += 1 }
    if is_allowed and is_poor { poor += 1 }
    if is_allowed and picture.is_pinned {
      expect contents is not none
      pins += 1
    }
  }

  vetoed = drawn.count(picture => run.families_agree(picture, is_for_team)) - allowed
  expect report.lines()
      .filter(line => line.ends_with("vetoes."))
      .map(line => line.words().get(2)?.to_int())
    == if vetoed > 0 { [some(vetoed)] } else { [] }
  expect report.lines()
      .filter(line => line.ends_with(" rated below {min_rating}."))
      .map(line => line.words().get(2)?.to_int())
    == if poor > 0 { [some(poor)] } else { [] }
  expect report.contains("For the team only.") == is_for_team
  expect in_album().words().count() == album.size == max(min(run.size, allowed - poor), pins)
  for kid in Kid.all {
    row = report.lines().first_where(line => line.starts_with("{kid.text} "))
    reported = if row is some(line) { line.words().get(1) } else { "0" }
    expect reported == "{album.count(picture => picture.kids.has(kid))}"
  }
}

test "the rules hold through any revision" (
  drawn: List<DrawnPicture>,
  first: DrawnRun,
  second: DrawnRun,
) with scenarios {
  with_machine(() => {
    var list = "file,game,children,rating,pinned,burst,taken\n"
    for at, picture in drawn {
      kids = picture.kids.map(kid => kid.text).join(";")
      list.add("{at}.jpg,{picture.is_home_game},{kids},{stars_of(at)},{picture.is_pinned},")
      list.add("{picture.grouping.label},{picture.grouping.taken}\n")
      write_file("season/{at}.jpg", "picture {at}")
    }

    write_file("season/pictures.csv", list)
    own = first.audience else :public
    var min_rating = 0
    for run in [first, second] {
      set_answers(run.answers().map(((kid, said)) => "{kid.text},{said.text}").join("\n"))
      rows = run.vetoes_of(drawn)
        .map(veto => "{veto.at}.JPG,{if veto.allows_team { "team" } else { "" }}\n")
      set_vetoes("file,allow\n{rows.join("")}")

      var options = "--size {run.size}{if run.is_fresh { " --fresh" } else { "" }}"
      if run.min_rating is some(stars) {
        options.add(" --min-rating {stars}")
        min_rating = stars
      }

      if run.audience == own {
        options.add(" --audience {own.name}")
      } else if run.audience is some(other) {
        due = List
          .filled_by(drawn.size, at => Int(at))
          .filter(at => not run.allows(drawn, at, own == :team))
        took_out =
          due.map(at => "{at}.jpg").filter(name => read_file("album/{name}") is not none).sorted()
        message = if own == :team { team_message } else { public_message }
        expect_fill_to_stop(message, "season album {options} --audience {other.name}", took_out)
        expect took_out.all(name => read_file("album/{name}") is none)
      }

      expect_rules_to_hold(drawn, run, own == :team, min_rating, fill(options))
    }
  })
}
