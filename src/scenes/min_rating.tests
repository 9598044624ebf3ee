// An album's minimum rating.
import server/scenarios {
  CommandResult, check_concurrent, power_loss, read_file, remove_file, run_command, write_file,
}
import ./helpers/disk { files_on_disk, has_set_aside, in_album }
import ./helpers/messages {
  lost_original_message, public_message, stranger_message, twins_message, unmatched_message,
}
import ./helpers/mistakes { Typo, mistype_rating, rating_message }
import ./helpers/runs { expect_fill_to_stop, fill }
import ./helpers/seasons {
  set_answers, set_vetoes, short_list, with_filled_album, with_short_season,
}

const rated_list = """
  file,game,children,rating
  a.jpg,Owls,Ann,5
  b.jpg,Owls,Bo,3
  c.jpg,Cubs,Cy,2
  d.jpg,Cubs,Ann,4
  e.jpg,Cubs,Bo,
  """

// The album has a.jpg, b.jpg and c.jpg, and no minimum.
fn with_rated_album(scene: fn()) {
  with_short_season(() => {
    write_file("season/e.jpg", "EEEEE")
    write_file("season/pictures.csv", rated_list)
    expect fill() == """
      add  a.jpg  5/5  Ann
      add  b.jpg  3/5  Bo
      add  c.jpg  2/5  Cy

      Album: 3 pictures, from 5 usable of 5 listed.
      Fair share: 1 picture each. Nobody is short.

      Child  In album  Short by  Usable  Listed  Note
      Ann           1         0       2       2
      Bo            1         0       2       2
      Cy            1         0       1       1

      Game  In album
      Owls         2
      Cubs         1

      The album is finished.

      """
    scene()
  })
}

const summary_from_3_stars = """
  Album: 3 pictures, from 3 usable of 5 listed.
  Fair share: 1 picture each. 1 player is short.

  Child  In album  Short by  Usable  Listed  Note
  Ann           2         0       2       2
  Bo            1         0       1       2
  Cy            0         1       0       1  needs a lower --min-rating

  Game  In album
  Owls         2
  Cubs         1

  Left out 2 pictures rated below 3.

  """

test "a minimum takes out a poor picture, and is remembered until I give another" with scenarios {
  with_rated_album(() => {
    changes = "remove  c.jpg  rated below 3\nadd     d.jpg  4/5  Ann\n"
    expect fill("--min-rating 3") == "{changes}\n{summary_from_3_stars}\nThe album is finished.\n"
    expect in_album() == "a.jpg b.jpg d.jpg"

    write_file("season/pictures.csv", rated_list.replace("Bo,3", "Bo,2"))
    expect run_command("preview season album --fresh") == CommandResult {
      stdout: """
        remove  b.jpg  rated below 3

        Album: 2 pictures, from 2 usable of 5 listed.
        That's 1 short of the 3 asked for.
        Fair share: 1 picture each. 2 players are short.

        Child  In album  Short by  Usable  Listed  Note
        Ann           2         0       2       2
        Bo            0         1       0       2  needs a lower --min-rating
        Cy            0         1       0       1  needs a lower --min-rating

        Game  In album
        Owls         1
        Cubs         1

        Left out 3 pictures rated below 3.

        This is a preview, so nothing has changed.

        """,
    }

    write_file("season/pictures.csv", rated_list + Typo.rating.cell)
    expect_fill_to_stop(rating_message(line: 6), "season album --min-rating 5")
    write_file("season/pictures.csv", rated_list)
    expect fill("")
      == "No pictures to add or remove.\n\n{summary_from_3_stars}\nThe album is finished.\n"

    expect fill("--min-rating 0 --size 5") == """
      add  c.jpg  2/5  Cy
      add  e.jpg  0/5  Bo

      Album: 5 pictures, from 5 usable of 5 listed.
      Fair share: 1 picture each. Nobody is short.

      Child  In album  Short by  Usable  Listed  Note
      Ann           2         0       2       2
      Bo            2         0       2       2
      Cy            1         0       1       1

      Game  In album
      Owls         2
      Cubs         3

      The album is finished.

      """
    expect fill("").starts_with("No pictures to add or remove.\n\nAlbum: 5 pictures")
  })
}

test "a poor picture that also lacks permission goes for that reason" with scenarios {
  with_rated_album(() => {
    _ = fill("--size 5")
    write_file("season/f.jpg", "FFFFFF")
    write_file(
      "season/pictures.csv",
      """
        file,game,children,rating,burst
        a.jpg,Owls,Ann,5,swing
        b.jpg,Owls,Bo,3,
        c.jpg,Cubs,Cy,2,
        d.jpg,Cubs,Ann,4,
        e.jpg,Cubs,Di,1,
        f.jpg,Owls,Ann,4,swing
        """,
    )
    set_answers("Ann,yes\nBo,yes\nCy,yes\nDi,no")
    set_vetoes("file\nc.jpg\n")
    expect fill("--min-rating 4") == """
      remove  b.jpg  rated below 4
      remove  c.jpg  no longer permitted or listed
      remove  e.jpg  no longer permitted or listed
      add     f.jpg  4/5  Ann

      Album: 3 pictures, from 3 usable of 6 listed.
      That's 2 short of the 5 asked for.
      Fair share: 1 picture each. 2 players are short.

      Child  In album  Short by  Usable  Listed  Note
      Ann           3         0       3       3
      Bo            0         1       0       1  needs a lower --min-rating
      Cy            0         1       0       1  their other pictures can't be used
      Di            0         -       0       1  family said no

      Game  In album
      Owls         2
      Cubs         1

      Left out 1 picture because of vetoes.
      Left out 1 picture rated below 4.
      Used 1 picture from the same burst as another.

      The album is finished.

      """
  })
}

test "a minimum is a whole number from 0 to 5" with scenarios {
  with_short_season(() => {
    command = each("preview", "fill")
    minimum = each("6", "-1", "2.5", "3.0", "three", "99999999999999999999")
    outcome = run_command("{command} season album --size 3 --min-rating {minimum}")
    expect outcome.exit_code == 2
      and outcome.stdout == ""
      and outcome.stderr.contains("--min-rating")
  })
}

test "an earlier version's album has no minimum, and 0 leaves no trace" with scenarios {
  with_filled_album(() => {
    write_file("season/pictures.csv", short_list.replace("Cy,3", "Cy,"))
    expect run_command("preview season album --min-rating 1").stdout
      .starts_with("remove  c.jpg  rated below 1\n")
    report = fill("")
    expect report.starts_with("No pictures to add or remove.")
    before = files_on_disk()
    expect fill("--min-rating 0") == report and files_on_disk() == before
    expect read_file("album/.fair-album")?.ends_with(`},"audience":"public"}`) == true
  })
}

test "a poor pin stays until it's unpinned" with scenarios {
  with_filled_album(() => {
    list = "file,game,children,rating,pinned\na.jpg,,Ann,5,\nb.jpg,,Bo,4,\nc.jpg,,Cy,1,"
    write_file("season/pictures.csv", list + "yes")
    report = fill("--min-rating 3 {each("", "--fresh")}")
    expect in_album() == "a.jpg b.jpg c.jpg" and not report.contains("rated below")
    write_file("season/pictures.csv", list)
    expect fill("").starts_with("remove  c.jpg  rated below 3\n\n")
    expect in_album() == "a.jpg b.jpg"
  })
}

// Each of these stops a fill after its withdrawals. The last two are about c.jpg, which has 3
// stars.
type Obstacle =
  | bad_rating
  | unmatched_veto
  | wrong_audience
  | stranger
  | twins
  | edited_copy
  | lost_original

test "a fill that stops takes nothing out for its rating, and keeps its minimum" with scenarios {
  with_short_season(() => {
    _ = fill("--size 3 --min-rating 1")
    set_answers("Ann,yes\nBo,no\nCy,yes")
    var arguments = "season album --min-rating 4"
    reason: Text = match each(Obstacle.all) {
      :bad_rating => {
        mistype_rating()
        rating_message()
      }
      :unmatched_veto => {
        set_vetoes("file\nx.jpg")
        unmatched_message
      }
      :wrong_audience => {
        arguments.add(" --audience team")
        public_message
      }
      :stranger => {
        write_file("album/z.jpg", "mine")
        "{stranger_message}: z.jpg"
      }
      :twins => {
        write_file("season/e.jpg", "A")
        write_file("season/pictures.csv", "{short_list}\ne.jpg,Owls,Bo,1")
        twins_message("a.jpg", "e.jpg")
      }
      :edited_copy => {
        write_file("album/c.jpg", "CCC, sharpened")
        "{stranger_message}: c.jpg"
      }
      :lost_original => {
        remove_file("season/c.jpg")
        lost_original_message("c.jpg")
      }
    }

    expect_fill_to_stop(reason, arguments, took_out: ["b.jpg"])
    expect read_file("album/c.jpg") is not none and not has_set_aside()
    expect read_file("album/.fair-album")?.ends_with(`"min_rating":1}`) == true
  })
}

test "wherever a fill with a new minimum is cut off, the next has it or the old one"
    with scenarios {
  with_short_season(() => {
    _ = fill("--size 4 --min-rating 3")
    outcome = simulate(() => run_command("fill season album --min-rating 4"))
    power_loss()
    is_raised = fill("").contains(" rated below 4.")
    expect is_raised or outcome.exit_code != 0
    expect in_album() == if is_raised { "a.jpg b.jpg" } else { "a.jpg b.jpg c.jpg" }
  })
}

test "two fills with different minimums at once act as if one ran after the other" with scenarios {
  with_filled_album(() => {
    check_concurrent(
      "fill season album --min-rating 4",
      "fill season album {each("--size 4", "--min-rating 3")}",
    )
  })
}
