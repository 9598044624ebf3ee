// These tests run the real main on a simulated machine.
import server/scenarios { CommandResult, remove_file, run_command, write_file }

const picture_list = """
  file,game,children,rating,pinned
  owls/1.jpg,Owls,Ann,5,
  owls/2.jpg,Owls,Ann;Bo,2,yes
  owls/3.jpg,Owls,Cy,5,
  cubs/1.jpg,Cubs,Bo,4,
  cubs/2.jpg,Cubs,Ann,3,
  cubs/3.jpg,Cubs,Ann,1,
  """

fn set_answers(rows: Str) {
  write_file("season/permissions.csv", "child,permission\n{rows}")
}

// Each picture's contents are its path.
fn with_season(scene: fn()) {
  scenarios.run(main, autostart: false, () => {
    write_file("season/pictures.csv", picture_list)
    set_answers("Ann,yes\nBo,yes")
    for line in picture_list.lines()[1..] {
      file = line.cut(',').0
      write_file("season/{file}", file)
    }

    scene()
  })
}

test "a preview shows each player's count" with scenarios {
  with_season(() => {
    expect run_command("preview season --size 3") == CommandResult {
      stdout: """
        Album: 3 pictures, from 5 usable of 6 listed.
        Fair share: 1 picture each. Nobody is short.

        Child  In album  Short by  Usable  Listed  Note
        Ann           2         0       4       4
        Bo            2         0       2       2
        Cy            0         -       0       1  no answer, taken as no

        Game  In album
        Owls         2
        Cubs         1

        """,
    }
  })
}

test "a picture whose file is missing isn't counted" with scenarios {
  with_season(() => {
    remove_file("season/cubs/1.jpg")
    report = run_command("preview season --size 3").stdout
    expect report.contains("Bo            1 ")
    expect report.contains("Left out cubs/1.jpg, whose file is missing.\n")
  })
}

test "the largest size takes every usable picture" with scenarios {
  with_season(() => {
    expect run_command("preview season --size {Int.max_value()}").stdout
      .starts_with("Album: 5 pictures")
  })
}

test "a wrong command line exits with 2, and a wrong list with 1" with scenarios {
  with_season(() => {
    for arguments in ["", "preview", "preview season --size 0", "preview season --size many"] {
      expect run_command(arguments).exit_code == 2
    }

    expect run_command("preview nowhere --size 3") == CommandResult {
      exit_code: 1,
      stderr: "fair-album: nowhere/pictures.csv: no such file or folder\n",
    }

    set_answers(",no")
    expect run_command("preview season --size 3") == CommandResult {
      exit_code: 1,
      stderr: "fair-album: permissions.csv, line 2: the child's name is blank\n",
    }
  })
}
