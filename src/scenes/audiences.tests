// Team albums and public ones.
import server/scenarios { CommandResult, check_concurrent, power_loss, read_file, run_command }
import ./helpers/disk { in_album }
import ./helpers/messages { public_message, team_message }
import ./helpers/runs { expect_fill_to_stop, expect_preview_to_stop, fill, stopped_with }
import ./helpers/seasons { set_answers, with_filled_album, with_team_season }

test "one season makes a team album and a public one" with scenarios {
  with_team_season(() => {
    expect run_command("fill season team --size 3 --audience team") == CommandResult {
      stdout: """
        add  owls-1.jpg  5/5  Ann
        add  owls-3.jpg  4/5 pinned  Bo
        add  cubs-1.jpg  3/5  Cy

        For the team only.
        Album: 3 pictures, from 5 usable of 5 listed.
        Fair share: 1 picture each. Nobody is short.

        Child  In album  Short by  Usable  Listed  Note
        Ann           1         0       3       3
        Bo            1         0       1       1
        Cy            1         0       1       1

        Game  In album
        Owls         2
        Cubs         1

        The album is finished.

        """,
    }

    expect run_command("fill season public --size 2 {each("", "--audience public")}")
      == CommandResult {
        stdout: """
          add  owls-1.jpg  5/5  Ann
          add  cubs-1.jpg  3/5  Cy

          Album: 2 pictures, from 4 usable of 5 listed.
          Fair share: 1 picture each. Nobody is short.

          Child  In album  Short by  Usable  Listed  Note
          Ann           1         0       3       3
          Bo            0         -       0       1  team only
          Cy            1         0       1       1

          Game  In album
          Owls         1
          Cubs         1

          Left out owls/3.jpg, which is pinned but lacks permission.

          The album is finished.

          """,
      }
  })
}

test "a team album remembers its audience, and nothing of the answers" with scenarios {
  with_team_season(() => {
    _ = fill("--size 3 --audience team")
    command = "{each("preview", "fill")} season album {each("", "--fresh", "--audience team")}"
    expect run_command(command).stdout
      .starts_with("No pictures to add or remove.\n\nFor the team only.\nAlbum: 3 pictures")
    record = read_file("album/.fair-album") else panic("it was filled")
    expect record.ends_with(`},"audience":"team"}`) and not record.contains("Bo")
  })
}

test "an earlier version's album is public, and withdraws as one if I say team" with scenarios {
  with_filled_album(() => {
    set_answers("Ann,yes\nBo,team\nCy,yes")
    arguments = "season album --audience team {each("", "--fresh")}"
    expect_preview_to_stop(public_message, arguments)
    expect_fill_to_stop(public_message, arguments, took_out: ["b.jpg"])
    expect in_album() == "a.jpg c.jpg"
    expect_fill_to_stop(public_message, arguments)
  })
}

test "a team album withdraws as one if I say public, and stays one when it's empty" with scenarios {
  with_team_season(() => {
    _ = fill("--size 3 --audience team")
    set_answers("Ann,yes\nBo,team\nCy,no")
    expect_fill_to_stop(team_message, "season album --audience public", took_out: ["cubs-1.jpg"])
    expect in_album() == "owls-1.jpg owls-3.jpg"

    set_answers("")
    expect fill("").contains("\nFor the team only.\nAlbum: 0 pictures")
    expect_fill_to_stop(team_message, "season album --audience public --fresh")
  })
}

test "wherever a first team fill is cut off, what it left can't pass for public" with scenarios {
  with_team_season(() => {
    _ = simulate(() => run_command("fill season album --size 3 --audience team"))
    power_loss()
    outcome = run_command("fill season album --size 3 --audience public")
    if outcome.exit_code == 0 {
      expect in_album() == "cubs-1.jpg cubs-2.jpg owls-1.jpg"
    } else {
      expect outcome == stopped_with([team_message])
    }
  })
}

test "first runs for both audiences at once act as if one ran after the other" with scenarios {
  with_team_season(() => {
    check_concurrent(
      "fill season album --size 3 --audience team",
      "fill season album --size 3 {each("", "--audience public")}",
    )
  })
}
