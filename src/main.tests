// These tests run the real main on a simulated machine, from the command line to a first album.
// The folder scenes has the rest of them, in a file for each subject.
import server/scenarios { CommandResult, read_file, run_command, write_file }
import ./scenes/helpers/disk { files_on_disk, has_folder, in_album }
import ./scenes/helpers/runs { expect_preview_to_stop, fill }
import ./scenes/helpers/seasons { set_answers, with_season, with_short_season }

test "a preview shows each player's count" with scenarios {
  with_season(() => {
    expect run_command("preview season album --size 3") == CommandResult {
      stdout: """
        add  owls-1.jpg  5/5  Ann
        add  owls-2.jpg  2/5 pinned  Ann; Bo
        add  cubs-1.jpg  4/5  Bo

        Album: 3 pictures, from 5 usable of 6 listed.
        Fair share: 1 picture each. Nobody is short.

        Child  In album  Short by  Usable  Listed  Note
        Ann           2         0       4       4
        Bo            2         0       2       2
        Cy            0         -       0       1  no answer, taken as no

        Game  In album
        Owls         2
        Cubs         1

        This is a preview, so nothing has changed.

        """,
    }
  })
}

test "a preview says what it made of each odd cell, and changes nothing" with scenarios {
  with_short_season(() => {
    write_file("season/e.jpg", "EEEEE")
    write_file(
      "season/pictures.csv",
      """
        file,game,children,rating,pinned,notes
        a.jpg,Owls,Ann,2,yes,
        b.jpg,,nobody,1,yes,the field
        c.jpg,Cubs,Bo,5,,
        d.jpg,Cubs,,5,,
        e.jpg,Cubs,Cy,4,,
        """,
    )
    set_answers("Ann,yes\nBo,yes\nCy,maybe")
    before = files_on_disk()
    expect run_command("preview season album --size 1") == CommandResult {
      stdout: """
        add  a.jpg  2/5 pinned  Ann
        add  b.jpg  1/5 pinned  nobody

        Album: 2 pictures, from 3 usable of 5 listed.
        That's more than the 1 asked for, since every pin stays.
        Fair share: 1 picture each. 1 player is short.

        Child  In album  Short by  Usable  Listed  Note
        Ann           1         0       1       1
        Bo            0         1       1       1  needs a larger album or fewer pins
        Cy            0         -       0       1  unclear answer, taken as no

        Game    In album
        Owls           1
        (none)         1
        Cubs           0

        Left out 1 picture with a blank list of children.
        Ignored the column "notes".

        This is a preview, so nothing has changed.

        """,
    }

    expect files_on_disk() == before
  })
}

test "the largest size takes every usable picture" with scenarios {
  with_season(() => {
    expect run_command("preview season album --size {Int.max_value()}").stdout
      .contains("\nAlbum: 5 pictures")
  })
}

test "a wrong command line exits with 2, and a wrong list with 1" with scenarios {
  with_season(() => {
    for arguments in [
      "",
      "preview",
      "preview season album --size 0",
      "preview season album --size many",
      "preview season album --size 3 --audience family",
      "fill season album --size 3 --audience Team",
      "fill season album --size 3 --audience",
      "fill season album --size 3 --min-rating",
    ] {
      expect run_command(arguments).exit_code == 2
    }

    expect_preview_to_stop("nowhere/pictures.csv: no such file or folder", "nowhere album --size 3")

    set_answers(",no")
    expect_preview_to_stop("permissions.csv, line 2: the child's name is blank")
  })
}

test "fill copies the pictures that the preview counted" with scenarios {
  with_season(() => {
    before = files_on_disk()
    preview = run_command("preview season album --size 3").stdout
    expect files_on_disk() == before and not has_folder("album")
    expect fill()
      == preview.replace("This is a preview, so nothing has changed.", "The album is finished.")
    expect in_album() == "cubs-1.jpg owls-1.jpg owls-2.jpg"
    expect read_file("album/cubs-1.jpg") == "cubs/1.jpg"
  })
}
