// Originals that are missing or empty.
import server/scenarios { read_file, remove_file, run_command, write_file }
import ./helpers/disk { files_on_disk, in_album }
import ./helpers/kids { Kid, SmallSize, yes_from_all_but }
import ./helpers/messages { lost_original_message }
import ./helpers/runs { expect_fill_to_stop, fill, outcome_of }
import ./helpers/seasons {
  copies_with_bo, picture_list, set_answers, short_list, with_filled_album, with_season,
  with_short_season,
}

test "a picture whose file is missing isn't counted" with scenarios {
  with_season(() => {
    remove_file("season/cubs/1.jpg")
    report = run_command("preview season album --size 3").stdout
    expect report.contains("Bo            1 ")
    expect report.contains("Left out cubs/1.jpg, whose file is missing or empty.\n")
  })
}

test "an empty original isn't chosen or counted" with scenarios {
  with_short_season(() => {
    write_file("season/a.jpg", "")
    expect fill() == """
      add  b.jpg  4/5  Bo
      add  c.jpg  3/5  Cy
      add  d.jpg  2/5  Ann

      Album: 3 pictures, from 3 usable of 4 listed.
      Fair share: 1 picture each. Nobody is short.

      Child  In album  Short by  Usable  Listed  Note
      Ann           1         0       1       2
      Bo            1         0       1       1
      Cy            1         0       1       1

      Game  In album
      Owls         1
      Cubs         2

      Left out a.jpg, whose file is missing or empty.

      The album is finished.

      """
  })
}

test "the last copy of a picture isn't removed, unless it lacks permission" with scenarios {
  with_season(() => {
    _ = fill()
    remove_file("season/owls/1.jpg")
    remove_file("season/cubs/1.jpg")
    set_answers("Ann,yes\nBo,no")
    expect_fill_to_stop(lost_original_message("owls/1.jpg"), took_out: copies_with_bo)
    expect in_album() == "owls-1.jpg"
  })
}

test "an empty original doesn't replace its copy" with scenarios {
  with_filled_album(() => {
    write_file("season/b.jpg", "")
    expect_fill_to_stop(lost_original_message("b.jpg"), "season album")
    expect read_file("album/b.jpg") == "BB"
  })
}

test "a pin whose file is missing stops the album, but not a withdrawal" with scenarios {
  with_season(() => {
    _ = fill()
    write_file("season/pictures.csv", "{picture_list}\nlost.jpg,Owls,Ann,5,yes")
    set_answers("Ann,yes\nBo,no")
    expect_fill_to_stop(
      "lost.jpg is pinned, but its file is missing or empty",
      took_out: copies_with_bo,
    )
    expect in_album() == "owls-1.jpg"
  })
}

test "an empty original has just the effect of a missing one" (
  are_lost: [Bool; 4],
  are_pinned: [Bool; 4],
  refusing: Kid?,
  has_fingerprints: Bool,
  size: SmallSize,
) with scenarios {
  with_filled_album(() => {
    rows = short_list.lines()[1..]
    pinned_rows = List.filled_by(4, at => "{rows[at]},{are_pinned[at]}\n")
    write_file("season/pictures.csv", "file,game,children,rating,pinned\n{pinned_rows.join("")}")
    set_answers(yes_from_all_but(refusing))
    if not has_fingerprints {
      write_file("album/.fair-album", `{"size":3,"names":["a.jpg","b.jpg","c.jpg"]}`)
    }

    before = files_on_disk()
    outcomes = [true, false].map(is_empty => {
      for path in files_on_disk().keys() { remove_file(path) }
      for path, bytes in before { write_file(path, bytes) }
      for at, row in rows {
        if not are_lost[at] { continue }
        path = "season/{row.cut(',').0}"
        if is_empty { write_file(path, "") } else { remove_file(path) }
      }

      ["preview", "fill"].map(command => outcome_of("{command} season album --size {size}"))
    })

    expect outcomes[0] == outcomes[1]
  })
}
