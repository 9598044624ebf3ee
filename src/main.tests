// These tests run the real main on a simulated machine.
import server/scenarios {
  CommandResult, check_concurrent, main_host, power_loss, read_file, remove_file, run_command,
  write_file,
}
import ./scenes/helpers/disk { files_on_disk, has_folder, in_album, set_mode }
import ./scenes/helpers/kids { Kid, yes_from_all_but }
import ./scenes/helpers/messages { out_of_date_message, stranger_message }
import ./scenes/helpers/mistakes { Typo, mistyped_rows, rating_message }
import ./scenes/helpers/runs { expect_fill_to_stop, expect_preview_to_stop, fill, stopped_with }
import ./scenes/helpers/seasons {
  copies_with_bo, set_answers, set_pictures, short_list, with_filled_album, with_revision_due,
  with_season,
}

test "a preview shows each player's count" with scenarios {
  with_season(() => {
    expect run_command("preview season album --size 3") == CommandResult {
      stdout: """
        add  owls-1.jpg  5/5  Ann
        add  owls-2.jpg  2/5 pinned  Ann; Bo
        add  cubs-1.jpg  4/5  Bo

        Album: 3 pictures, from 5 usable of 6 listed.
        Fair share: 1 picture each. Nobody is short.

        Child  In album  Short by  Usable  Listed  Note
        Ann           2         0       4       4
        Bo            2         0       2       2
        Cy            0         -       0       1  no answer, taken as no

        Game  In album
        Owls         2
        Cubs         1

        This is a preview, so nothing has changed.

        """,
    }
  })
}

test "the largest size takes every usable picture" with scenarios {
  with_season(() => {
    expect run_command("preview season album --size {Int.max_value()}").stdout
      .contains("\nAlbum: 5 pictures")
  })
}

test "a wrong command line exits with 2, and a wrong list with 1" with scenarios {
  with_season(() => {
    for arguments in [
      "",
      "preview",
      "preview season album --size 0",
      "preview season album --size many",
      "preview season album --size 3 --audience family",
      "fill season album --size 3 --audience Team",
      "fill season album --size 3 --audience",
      "fill season album --size 3 --min-rating",
    ] {
      expect run_command(arguments).exit_code == 2
    }

    expect_preview_to_stop("nowhere/pictures.csv: no such file or folder", "nowhere album --size 3")

    set_answers(",no")
    expect_preview_to_stop("permissions.csv, line 2: the child's name is blank")
  })
}

test "fill copies the pictures that the preview counted" with scenarios {
  with_season(() => {
    before = files_on_disk()
    preview = run_command("preview season album --size 3").stdout
    expect files_on_disk() == before and not has_folder("album")
    expect fill()
      == preview.replace("This is a preview, so nothing has changed.", "The album is finished.")
    expect in_album() == "cubs-1.jpg owls-1.jpg owls-2.jpg"
    expect read_file("album/cubs-1.jpg") == "cubs/1.jpg"
  })
}

fn expect_revised_album() {
  expect in_album() == "cubs-2.jpg owls-1.jpg owls-3.jpg"
  for name in in_album().words() { expect read_file("album/{name}") == name.replace("-", "/") }
}

test "whatever fails in a revision, success is true and the next run finishes it" with scenarios {
  with_revision_due(() => {
    if simulate(() => run_command("fill season album")).exit_code != 0 { _ = fill("") }
    power_loss()
    expect_revised_album()
  })
}

test "a no takes out all that an interrupted first run left of that child" with scenarios {
  with_season(() => {
    _ = simulate(() => run_command("fill season album --size 3"))
    set_answers("Ann,yes\nBo,no\nCy,yes")
    _ = fill("--size 3 --fresh")
    power_loss()
    expect_revised_album()
  })
}

test "wherever a revision is cut off, a name that it left free isn't ours" with scenarios {
  with_revision_due(() => {
    _ = simulate(() => run_command("fill season album"))
    power_loss()  // Now, or a later one could undo the test's own writes.
    names = ["cubs-1.jpg", "cubs-2.jpg", "owls-2.jpg", "owls-3.jpg"]
    free = names.filter(name => read_file("album/{name}") is none)
    for name in free { write_file("album/{name}", "mine") }

    // Under a withdrawn name that's still in the record, a file can't be told from an edited copy.
    record = read_file("album/.fair-album") else panic("the first fill wrote it")
    due = copies_with_bo.filter(name => record.contains(name))
    staying = free.filter(name => not due.has(name))
    expect_fill_to_stop(
      "{stranger_message}: {staying.join(", ")}",
      took_out: due.map(name => if free.has(name) {
        "{name}, kept as set-aside/{name}"
      } else {
        name
      }),
    )
    for name in free {
      folder = if due.has(name) { "season/set-aside" } else { "album" }
      expect read_file("{folder}/{name}") == "mine"
    }
  })
}

test "a full disk doesn't stop a withdrawal" with scenarios {
  with_revision_due(() => {
    main_host().edit_disk(disk => disk.free_bytes = 0)
    expect run_command("fill season album").exit_code == 1
    expect not in_album().contains("cubs-1.jpg") and not in_album().contains("owls-2.jpg")
  })
}

table Concurrent | arguments: Str {
  smaller        | "fill season album --size 2"
  larger         | "fill season album --size 4"
  preview        | "preview season album"
}

test "two commands at once act as if one ran after the other" (
  first: Concurrent,
  second: Concurrent,
) with scenarios {
  with_revision_due(() => check_concurrent(first.arguments, second.arguments))
}

test "two first runs at once act as if one ran after the other" with scenarios {
  with_season(() => check_concurrent(Concurrent.smaller.arguments, Concurrent.larger.arguments))
}

test "a fill that stops names the copy that a child wasn't cropped out of" with scenarios {
  with_filled_album(() => {
    write_file("season/b.jpg", "Bb")
    set_answers("Ann,yes\nBo,no\nCy,yes")
    rows = "a.jpg,Owls,Ann,4\nb.jpg,Owls,Ann,5\nc.jpg,Owls,Bo,4\nd.jpg,Owls,Cy,3\n"
    set_pictures(rows.replace("Ann,4", "Ann,{Typo.rating.cell}"))
    expect run_command("fill season album")
      == stopped_with(["took out c.jpg", out_of_date_message("b.jpg"), rating_message(line: 2)])

    set_pictures(rows)
    write_file("album/notes.txt", "mine")
    expect run_command("fill season album")
      == stopped_with([out_of_date_message("b.jpg"), "{stranger_message}: notes.txt"])
    expect read_file("album/b.jpg") == "BB"

    remove_file("album/notes.txt")
    expect fill("") == """
      update  b.jpg  its original changed
      add     d.jpg  3/5  Cy

      Album: 3 pictures, from 3 usable of 4 listed.
      Fair share: 1 picture each. Nobody is short.

      Child  In album  Short by  Usable  Listed  Note
      Ann           2         0       2       2
      Bo            0         -       0       1  family said no
      Cy            1         0       1       1

      Game  In album
      Owls         3

      The album is finished.

      """
    expect read_file("album/b.jpg") == "Bb"
  })
}

// What has become of an original since it was copied.
type Retouch = unchanged | same_size | resized | missing | emptied | unreadable

// What has become of its copy.
type Wear = untouched | edited | deleted | unreadable | replaced_by_original

// The last two come after the picks are made, and after the record is saved.
type Hitch = typo | stray_file | read_only_album | unreadable_pick | full_disk

test "whatever stops a fill, it names just the copies that it leaves with changed originals" (
  retouches: [Retouch; 3],
  wear: [Wear?; 3],
  refusing: Kid?,
  hitch: Hitch,
) with scenarios {
  with_filled_album(() => {
    // The rows aren't in the names' order.
    rows = short_list.lines()[1..].reversed().join("\n")
    set_pictures(if hitch == :typo { mistyped_rows(rows) } else { rows })
    set_answers(yes_from_all_but(refusing))
    for kid in Kid.all {
      (original, its_copy) = ("season/{kid.file()}", "album/{kid.file()}")
      bytes = read_file(original) else panic("the season has it")
      match retouches[Int(kid)] {
        :unchanged => {}
        :same_size | :unreadable => write_file(original, bytes.lower_ascii())
        :resized => write_file(original, "{bytes}, cropped")
        :missing => remove_file(original)
        :emptied => write_file(original, "")
      }

      match wear[Int(kid)] else :untouched {
        :untouched => {}
        :edited => write_file(its_copy, "edited")
        :deleted => remove_file(its_copy)
        :unreadable => set_mode("album/{kid.file()}", 0)
        :replaced_by_original => write_file(its_copy, read_file(original) else bytes)
      }

      if retouches[Int(kid)] == :unreadable { set_mode("season/{kid.file()}", 0) }
    }

    match hitch {
      :typo => {}
      :stray_file => write_file("album/notes.txt", "mine")
      :read_only_album => set_mode("album", 0o555)
      :unreadable_pick => set_mode("season/d.jpg", 0)
      :full_disk => {
        write_file("season/d.jpg", "D".repeat(2000))
        main_host().edit_disk(disk => disk.free_bytes = 1000)
      }
    }

    expect not run_command("preview season album --size 4").stderr.contains("out of date")
    outcome = run_command("fill season album --size 4")
    stale = Kid.all.filter(kid => {
      left = read_file("album/{kid.file()}")
      retouches[Int(kid)] is :same_size | :resized
        and left is not none
        and left != read_file("season/{kid.file()}")
    })

    if outcome.exit_code == 0 {
      expect stale.is_empty() and outcome.stderr == ""
      return
    }

    // The lines on withdrawals come first, and the reason and the warning last.
    lines = outcome.stderr.lines()
    first =
      lines.count(line => line.contains(": took out ") or line.contains(" lacks permission, "))
    expect lines[first..lines.size - 2].join("\n")
      == stale.map(kid => "fair-album: {out_of_date_message(kid.file())}").join("\n")
  })
}

// Just one call fails, since a second failure could make the original one that can't be read.
test "wherever the disk fails after a withdrawal, a copy is named if it's left as it was"
    with scenarios {
  with_filled_album(() => {
    write_file("season/b.jpg", "Bb")
    set_answers("Ann,yes\nBo,yes\nCy,no")
    calls = each(0..=200)
    main_host().edit_disk(disk => disk.failing_calls = [calls])
    outcome = run_command("fill season album")
    if calls == 200 { expect outcome.exit_code == 0 }  // So each of its calls has had a turn.
    if outcome.stderr.contains("c.jpg") {
      expect outcome.stderr.contains(out_of_date_message("b.jpg"))
        == (read_file("album/b.jpg") == "BB")
    }
  })
}
