// These tests run the real main on a simulated machine.
import server/scenarios {
  CommandResult, check_concurrent, main_host, power_loss, read_file, run_command, write_file,
}
import ./scenes/helpers/disk { files_on_disk, has_folder, in_album }
import ./scenes/helpers/messages { stranger_message }
import ./scenes/helpers/runs { expect_fill_to_stop, expect_preview_to_stop, fill }
import ./scenes/helpers/seasons { copies_with_bo, set_answers, with_revision_due, with_season }

test "a preview shows each player's count" with scenarios {
  with_season(() => {
    expect run_command("preview season album --size 3") == CommandResult {
      stdout: """
        add  owls-1.jpg  5/5  Ann
        add  owls-2.jpg  2/5 pinned  Ann; Bo
        add  cubs-1.jpg  4/5  Bo

        Album: 3 pictures, from 5 usable of 6 listed.
        Fair share: 1 picture each. Nobody is short.

        Child  In album  Short by  Usable  Listed  Note
        Ann           2         0       4       4
        Bo            2         0       2       2
        Cy            0         -       0       1  no answer, taken as no

        Game  In album
        Owls         2
        Cubs         1

        This is a preview, so nothing has changed.

        """,
    }
  })
}

test "the largest size takes every usable picture" with scenarios {
  with_season(() => {
    expect run_command("preview season album --size {Int.max_value()}").stdout
      .contains("\nAlbum: 5 pictures")
  })
}

test "a wrong command line exits with 2, and a wrong list with 1" with scenarios {
  with_season(() => {
    for arguments in [
      "",
      "preview",
      "preview season album --size 0",
      "preview season album --size many",
      "preview season album --size 3 --audience family",
      "fill season album --size 3 --audience Team",
      "fill season album --size 3 --audience",
      "fill season album --size 3 --min-rating",
    ] {
      expect run_command(arguments).exit_code == 2
    }

    expect_preview_to_stop("nowhere/pictures.csv: no such file or folder", "nowhere album --size 3")

    set_answers(",no")
    expect_preview_to_stop("permissions.csv, line 2: the child's name is blank")
  })
}

test "fill copies the pictures that the preview counted" with scenarios {
  with_season(() => {
    before = files_on_disk()
    preview = run_command("preview season album --size 3").stdout
    expect files_on_disk() == before and not has_folder("album")
    expect fill()
      == preview.replace("This is a preview, so nothing has changed.", "The album is finished.")
    expect in_album() == "cubs-1.jpg owls-1.jpg owls-2.jpg"
    expect read_file("album/cubs-1.jpg") == "cubs/1.jpg"
  })
}

fn expect_revised_album() {
  expect in_album() == "cubs-2.jpg owls-1.jpg owls-3.jpg"
  for name in in_album().words() { expect read_file("album/{name}") == name.replace("-", "/") }
}

test "whatever fails in a revision, success is true and the next run finishes it" with scenarios {
  with_revision_due(() => {
    if simulate(() => run_command("fill season album")).exit_code != 0 { _ = fill("") }
    power_loss()
    expect_revised_album()
  })
}

test "a no takes out all that an interrupted first run left of that child" with scenarios {
  with_season(() => {
    _ = simulate(() => run_command("fill season album --size 3"))
    set_answers("Ann,yes\nBo,no\nCy,yes")
    _ = fill("--size 3 --fresh")
    power_loss()
    expect_revised_album()
  })
}

test "wherever a revision is cut off, a name that it left free isn't ours" with scenarios {
  with_revision_due(() => {
    _ = simulate(() => run_command("fill season album"))
    power_loss()  // Now, or a later one could undo the test's own writes.
    names = ["cubs-1.jpg", "cubs-2.jpg", "owls-2.jpg", "owls-3.jpg"]
    free = names.filter(name => read_file("album/{name}") is none)
    for name in free { write_file("album/{name}", "mine") }

    // Under a withdrawn name that's still in the record, a file can't be told from an edited copy.
    record = read_file("album/.fair-album") else panic("the first fill wrote it")
    due = copies_with_bo.filter(name => record.contains(name))
    staying = free.filter(name => not due.has(name))
    expect_fill_to_stop(
      "{stranger_message}: {staying.join(", ")}",
      took_out: due.map(name => if free.has(name) {
        "{name}, kept as set-aside/{name}"
      } else {
        name
      }),
    )
    for name in free {
      folder = if due.has(name) { "season/set-aside" } else { "album" }
      expect read_file("{folder}/{name}") == "mine"
    }
  })
}

test "a full disk doesn't stop a withdrawal" with scenarios {
  with_revision_due(() => {
    main_host().edit_disk(disk => disk.free_bytes = 0)
    expect run_command("fill season album").exit_code == 1
    expect not in_album().contains("cubs-1.jpg") and not in_album().contains("owls-2.jpg")
  })
}

table Concurrent | arguments: Str {
  smaller        | "fill season album --size 2"
  larger         | "fill season album --size 4"
  preview        | "preview season album"
}

test "two commands at once act as if one ran after the other" (
  first: Concurrent,
  second: Concurrent,
) with scenarios {
  with_revision_due(() => check_concurrent(first.arguments, second.arguments))
}

test "two first runs at once act as if one ran after the other" with scenarios {
  with_season(() => check_concurrent(Concurrent.smaller.arguments, Concurrent.larger.arguments))
}
