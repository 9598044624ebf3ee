// The copies that a fill names when it stops, since their originals have changed.
import server/scenarios { main_host, read_file, remove_file, run_command, write_file }
import ./helpers/disk { set_mode }
import ./helpers/kids { Kid, yes_from_all_but }
import ./helpers/messages { lost_original_message, out_of_date_message, stranger_message }
import ./helpers/mistakes { Typo, mistyped_rows, rating_message }
import ./helpers/runs { fill, stopped_with }
import ./helpers/seasons { set_answers, set_pictures, short_list, with_filled_album }

test "a fill that stops names the copy that a child wasn't cropped out of" with scenarios {
  with_filled_album(() => {
    write_file("season/b.jpg", "Bb")
    set_answers("Ann,yes\nBo,no\nCy,yes")
    rows = "a.jpg,Owls,Ann,4\nb.jpg,Owls,Ann,5\nc.jpg,Owls,Bo,4\nd.jpg,Owls,Cy,3\n"
    set_pictures(rows.replace("Ann,4", "Ann,{Typo.rating.cell}"))
    expect run_command("fill season album")
      == stopped_with(["took out c.jpg", out_of_date_message("b.jpg"), rating_message(line: 2)])

    set_pictures(rows)
    write_file("album/notes.txt", "mine")
    expect run_command("fill season album")
      == stopped_with([out_of_date_message("b.jpg"), "{stranger_message}: notes.txt"])
    expect read_file("album/b.jpg") == "BB"

    remove_file("album/notes.txt")
    expect fill("") == """
      update  b.jpg  its original changed
      add     d.jpg  3/5  Cy

      Album: 3 pictures, from 3 usable of 4 listed.
      Fair share: 1 picture each. Nobody is short.

      Child  In album  Short by  Usable  Listed  Note
      Ann           2         0       2       2
      Bo            0         -       0       1  family said no
      Cy            1         0       1       1

      Game  In album
      Owls         3

      The album is finished.

      """
    expect read_file("album/b.jpg") == "Bb"
  })
}

test "a copy whose original is empty is a reason to stop, and isn't out of date" with scenarios {
  with_filled_album(() => {
    write_file("season/a.jpg", "A, cropped")
    write_file("season/c.jpg", "")
    rows = short_list.lines()[1..].map(row => "{row},\n").join("")
    write_file(
      "season/pictures.csv",
      "file,game,children,rating,pinned\nlost.jpg,Owls,Ann,5,yes\n{rows}",
    )
    set_answers("Ann,yes\nBo,no\nCy,yes")
    expect run_command("fill season album") == stopped_with([
      "took out b.jpg",
      out_of_date_message("a.jpg"),
      lost_original_message("c.jpg"),
    ])
  })
}

// What has become of an original since it was copied.
type Retouch = unchanged | same_size | resized | missing | emptied | unreadable

// What has become of its copy.
type Wear = untouched | edited | deleted | unreadable | replaced_by_original

// The last two come after the picks are made, and after the record is saved.
type Hitch = typo | stray_file | read_only_album | unreadable_pick | full_disk

test "whatever stops a fill, it names just the copies that it leaves with changed originals" (
  retouches: [Retouch; 3],
  wear: [Wear?; 3],
  refusing: Kid?,
  hitch: Hitch,
) with scenarios {
  with_filled_album(() => {
    // The rows aren't in the names' order.
    rows = short_list.lines()[1..].reversed().join("\n")
    set_pictures(if hitch == :typo { mistyped_rows(rows) } else { rows })
    set_answers(yes_from_all_but(refusing))
    for kid in Kid.all {
      (original, its_copy) = ("season/{kid.file()}", "album/{kid.file()}")
      bytes = read_file(original) else panic("the season has it")
      match retouches[Int(kid)] {
        :unchanged => {}
        :same_size | :unreadable => write_file(original, bytes.lower_ascii())
        :resized => write_file(original, "{bytes}, cropped")
        :missing => remove_file(original)
        :emptied => write_file(original, "")
      }

      match wear[Int(kid)] else :untouched {
        :untouched => {}
        :edited => write_file(its_copy, "edited")
        :deleted => remove_file(its_copy)
        :unreadable => set_mode("album/{kid.file()}", 0)
        :replaced_by_original => write_file(its_copy, read_file(original) else bytes)
      }

      if retouches[Int(kid)] == :unreadable { set_mode("season/{kid.file()}", 0) }
    }

    match hitch {
      :typo => {}
      :stray_file => write_file("album/notes.txt", "mine")
      :read_only_album => set_mode("album", 0o555)
      :unreadable_pick => set_mode("season/d.jpg", 0)
      :full_disk => {
        write_file("season/d.jpg", "D".repeat(2000))
        main_host().edit_disk(disk => disk.free_bytes = 1000)
      }
    }

    expect not run_command("preview season album --size 4").stderr.contains("out of date")
    outcome = run_command("fill season album --size 4")
    stale = Kid.all.filter(kid => {
      left = read_file("album/{kid.file()}")
      retouches[Int(kid)] is :same_size | :resized
        and left is not none
        and left != read_file("season/{kid.file()}")
    })

    if outcome.exit_code == 0 {
      expect stale.is_empty() and outcome.stderr == ""
      return
    }

    // The lines on withdrawals come first, and the reason and the warning last.
    lines = outcome.stderr.lines()
    first =
      lines.count(line => line.contains(": took out ") or line.contains(" lacks permission, "))
    expect lines[first..lines.size - 2].join("\n")
      == stale.map(kid => "fair-album: {out_of_date_message(kid.file())}").join("\n")
  })
}

// Just one call fails, since a second failure could make the original one that can't be read.
test "wherever the disk fails after a withdrawal, a copy is named if it's left as it was"
    with scenarios {
  with_filled_album(() => {
    write_file("season/b.jpg", "Bb")
    set_answers("Ann,yes\nBo,yes\nCy,no")
    calls = each(0..=200)
    main_host().edit_disk(disk => disk.failing_calls = [calls])
    outcome = run_command("fill season album")
    if calls == 200 { expect outcome.exit_code == 0 }  // So each of its calls has had a turn.
    if outcome.stderr.contains("c.jpg") {
      expect outcome.stderr.contains(out_of_date_message("b.jpg"))
        == (read_file("album/b.jpg") == "BB")
    }
  })
}
