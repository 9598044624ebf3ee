// Which reason a run gives for stopping, and what a fill has done by then.
import server/scenarios { read_file, remove_file, run_command, write_file }
import ./helpers/disk { files_on_disk, has_folder, in_album, set_mode }
import ./helpers/kids { Kid, Said, permitted_files, refused_files }
import ./helpers/messages {
  lost_original_message, originals_message, public_message, stranger_message, stuck_message,
  summary_without_bo, twins_message, unchecked_message, unmatched_message,
}
import ./helpers/mistakes {
  Blunder, Typo, mistype_rating, mistyped_rows, rating_message, write_lists,
}
import ./helpers/runs { expect_fill_to_stop, expect_preview_to_stop, fill, reason_of }
import ./helpers/seasons {
  copies_with_bo, set_answers, set_vetoes, short_list, with_filled_album, with_revision_due,
  with_season, with_short_season,
}

test "a wrong folder or a damaged record changes nothing" with scenarios {
  with_season(() => {
    write_file("album/.fair-album", "?")
    before = files_on_disk()
    expect_fill_to_stop("album/.fair-album is damaged. Start again with an empty folder")
    expect_fill_to_stop(
      "the album needs a folder of its own, without the season in it",
      "season season --size 3",
    )
    expect_fill_to_stop("{stranger_message}: 1.jpg, 2.jpg, 3.jpg", "season season/owls --size 3")
    expect_fill_to_stop("typo/pictures.csv: no such file or folder", "typo new --size 3")
    expect files_on_disk() == before and not has_folder("new")
  })
}

test "a wrong rating stops the album, but not a withdrawal" with scenarios {
  with_filled_album(() => {
    mistype_rating()
    set_answers("Ann,yes\nBo,no\nCy,yes")
    expect_fill_to_stop(rating_message(), "season album", took_out: ["b.jpg"])
    expect in_album() == "a.jpg c.jpg"
    expect_fill_to_stop(rating_message(), "season album")

    write_file("season/pictures.csv", short_list)
    expect fill("") == "add  d.jpg  2/5  Ann\n\n{summary_without_bo}\nThe album is finished.\n"
  })
}

test "a later row's serious mistake is reported before a typo, and changes nothing" with scenarios {
  with_filled_album(() => {
    rows = short_list.replace("Ann,5", "Ann,{Typo.rating.cell}")
    write_file("season/pictures.csv", "{rows}\nB.JPG,Owls,Cy,3")
    set_answers("Ann,yes\nBo,no\nCy,yes")
    before = files_on_disk()
    expect_fill_to_stop(
      `pictures.csv, line 6: the picture on line 3 would also be copied as "B.JPG"`,
      "season album",
    )
    expect files_on_disk() == before

    write_file("season/pictures.csv", short_list)
    expect fill("--size 2") == """
      remove  b.jpg  no longer permitted or listed

      Album: 2 pictures, from 3 usable of 4 listed.
      Fair share: 1 picture each. Nobody is short.

      Child  In album  Short by  Usable  Listed  Note
      Ann           1         0       2       2
      Bo            0         -       0       1  family said no
      Cy            1         0       1       1

      Game  In album
      Owls         1
      Cubs         1

      The album is finished.

      """
  })
}

test "a mistake holds up a withdrawal only if it may be about permission" (
  said: [Said; 3],
  typo: Typo,
  more_typos: [Typo?; 2],
  mistyped: Kid,
  blunder: Blunder?,
) with scenarios {
  with_filled_album(() => {
    typos = Typo.all.filter(each => each == typo or more_typos.has(each))
    write_lists(said, typos, mistyped, blunder)
    before = files_on_disk()
    reason = reason_of(run_command("preview season album"))
    expect files_on_disk() == before

    if blunder is some(made) {
      expect reason.starts_with("{made.file}, line 5: ")
      expect_fill_to_stop(reason)
      expect files_on_disk() == before
      return
    }

    expect reason == typos[0].message_at(Int(mistyped) + 2)
    withdrawn = refused_files(said)
    expect_fill_to_stop(reason, "season album --size 1", took_out: withdrawn)
    staying = permitted_files(said)
    expect in_album() == staying.join(" ")
  })
}

test "a bad cell is reported first, then a veto, then the audience, then the rest" with scenarios {
  with_filled_album(() => {
    first = each(0..4)
    if first <= 0 { mistype_rating() }

    set_vetoes("file\n{if first <= 1 { "x.jpg" } else { "" }}\nb.jpg")
    arguments = "season album {if first <= 2 { "--audience team" } else { "" }}"
    write_file("album/z.jpg", "mine")

    reasons: List<Text> = [
      rating_message(),
      unmatched_message,
      public_message,
      "{stranger_message}: z.jpg",
    ]
    expect_preview_to_stop(reasons[first], arguments)
    expect_fill_to_stop(reasons[first], arguments, took_out: ["b.jpg"])
  })
}

// The reasons that can all apply to one revision, in the order in which they're given.
table Stop        | message: Text {
  bad_cell        | rating_message()
  misnamed_vetoes | "Vetoes.csv must be called vetoes.csv"
  wrong_audience  | public_message
  unreadable_copy | "season/album/a.jpg: access is denied"
  original_inside | "{originals_message}: d.jpg"
  stuck_copy      | "{stuck_message}: b.jpg"
  stranger        | "{stranger_message}: z.jpg"
  lost_original   | lost_original_message("c.jpg")
  lost_pin        | "lost.jpg is pinned, but its file is missing or empty"
  twins           | twins_message("a.jpg", "e.jpg")
  unchecked       | unchecked_message(["fav/f.jpg"])
}

test "of all the reasons to stop, both commands give the first" with scenarios {
  with_short_season(() => {
    expect run_command("fill season season/album --size 4").exit_code == 0
    set_answers("Ann,yes\nBo,no\nCy,yes")
    var list = "file,game,children,rating,pinned\n", options = ""
    for row in short_list.lines()[1..] { list.add("{row},\n") }

    first = each(Stop.all)
    for stop in Stop.all[Int(first)..] {
      match stop {
        :bad_cell => list = mistyped_rows(list)
        :misnamed_vetoes => write_file("season/Vetoes.csv", "file")
        :wrong_audience => options = "--audience team"
        :unreadable_copy => set_mode("season/album/a.jpg", 0)
        :original_inside => list.add("album/d.jpg,Owls,,3,\n")
        :stuck_copy => {
          write_file("season/album/b.jpg", "BB, rotated")
          write_file("season/set-aside", "a file")
        }
        :stranger => write_file("season/album/z.jpg", "mine")
        :lost_original => remove_file("season/c.jpg")
        :lost_pin => list.add("lost.jpg,Owls,Ann,5,yes\n")
        :twins => {
          write_file("season/e.jpg", "A")
          list.add("e.jpg,Owls,Bo,3,\n")
        }
        :unchecked => {
          write_file("season/fav/f.jpg", "F")
          set_mode("season/fav", 0)
          list.add("fav/f.jpg,Owls,Bo,3,\n")
        }
      }
    }

    write_file("season/pictures.csv", list)
    line = "fair-album: {first.message}"
    expect run_command("preview season season/album {options}").stderr.lines().last() == line
    expect run_command("fill season season/album {options}").stderr.lines().last_items(2)[0] == line
  })
}

test "a missing size is reported before a missing pin, and makes no folder" with scenarios {
  with_short_season(() => {
    write_file(
      "season/pictures.csv",
      "file,game,children,rating,pinned\na.jpg,Owls,Ann,5,\nlost.jpg,Owls,Ann,5,yes",
    )
    expect_fill_to_stop("a new album needs a --size", "season album")
    expect not has_folder("album")
  })
}

test "whatever stops a fill, it first says what it took out" with scenarios {
  with_revision_due(() => {
    outcome = simulate(
      except: [:crash, :power_loss],  // A run that's killed can't say anything.
      () => run_command("fill season album"),
    )
    if outcome.exit_code == 0 {
      expect outcome.stderr == ""
      return
    }

    said = outcome.stderr.lines().filter_map(line => line.strip_prefix("fair-album: took out "))
    expect outcome.stderr.starts_with(said.map(name => "fair-album: took out {name}\n").join(""))
    expect said.all(name => copies_with_bo.has(name))
    for name in copies_with_bo {
      // A removal that fails may still have happened, and then its error names the file.
      is_gone = read_file("album/{name}") is none
      expect if said.has(name) { is_gone } else { not is_gone or outcome.stderr.contains(name) }
    }
  })
}
