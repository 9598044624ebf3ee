// What a revision keeps and changes, and what it says that it changed.
import server/scenarios { read_file, remove_file, run_command, write_file }
import ./helpers/disk { files_on_disk, in_album }
import ./helpers/kids { Kid, SmallSize, yes_from_all_but }
import ./helpers/runs { expect_fill_to_stop, fill, outcome_of }
import ./helpers/seasons {
  picture_list, set_answers, set_pictures, with_filled_album, with_season, with_short_season,
}

test "a revision keeps its size and its picks, unless it's told otherwise" with scenarios {
  with_season(() => {
    expect_fill_to_stop("a new album needs a --size", "season album")
    _ = fill()
    write_file("season/pictures.csv", picture_list.replace("Owls,Ann,5", "Owls,Ann,0"))
    _ = fill("")
    expect in_album() == "cubs-1.jpg owls-1.jpg owls-2.jpg"
    _ = fill("--fresh")
    expect in_album() == "cubs-1.jpg cubs-2.jpg owls-2.jpg"
    _ = fill("--size 2")
    _ = fill("")
    expect in_album() == "cubs-1.jpg owls-2.jpg"
  })
}

test "a revision gives up a picture of nobody for a player's, however poor" with scenarios {
  with_short_season(() => {
    write_file("album/a.jpg", "A")
    write_file("album/b.jpg", "BB")
    write_file("album/.fair-album", `{"size":2,"names":["a.jpg","b.jpg"]}`)
    set_pictures("a.jpg,Owls,Ann; Bo,5\nb.jpg,Owls,nobody,5\nc.jpg,Owls,Ann,0")
    set_answers("Ann,yes\nBo,yes")
    expect fill("") == """
      remove  b.jpg  to make room
      add     c.jpg  0/5  Ann

      Album: 2 pictures, from 3 usable of 3 listed.
      Fair share: 1 picture each. Nobody is short.

      Child  In album  Short by  Usable  Listed  Note
      Ann           2         0       2       2
      Bo            1         0       1       1

      Game  In album
      Owls         2

      The album is finished.

      """
  })
}

test "a revision is previewed with what it would add and remove, and why" with scenarios {
  with_season(() => {
    _ = fill()
    expect fill().starts_with("No pictures to add or remove.\n\nAlbum: 3 pictures")
    set_answers("Ann,yes\nBo,no\nCy,yes")
    before = files_on_disk()
    expect run_command("preview season album --size 2").stdout.lines()[..4] == [
      "remove  cubs-1.jpg  no longer permitted or listed",
      "remove  owls-2.jpg  no longer permitted or listed",
      "add     owls-3.jpg  5/5  Cy",
      "",
    ]
    expect files_on_disk() == before
    set_answers("Ann,yes\nBo,yes\nCy,yes")
    expect fill().starts_with("remove  owls-1.jpg  to make room\nadd     owls-3.jpg  5/5  Cy\n\n")
  })
}

test "a copy that was deleted, or whose original has changed, is made again" with scenarios {
  with_season(() => {
    _ = fill()
    remove_file("album/owls-1.jpg")
    write_file("season/cubs/1.jpg", "cropped!!!")
    _ = fill()
    expect read_file("album/owls-1.jpg") == "owls/1.jpg"
      and read_file("album/cubs-1.jpg") == "cropped!!!"
  })
}

test "a copy whose original has changed is listed between removals and additions" with scenarios {
  with_filled_album(() => {
    write_file("season/b.jpg", "BB, brighter")
    set_answers("Ann,yes\nBo,yes\nCy,no")
    expect run_command("{each("preview", "fill")} season album").stdout.lines()[..4] == [
      "remove  c.jpg  no longer permitted or listed",
      "update  b.jpg  its original changed",
      "add     d.jpg  2/5  Ann",
      "",
    ]
  })
}

test "an update alone isn't reported as no change" with scenarios {
  with_filled_album(() => {
    write_file("season/b.jpg", "BB, brighter")
    expect fill("").starts_with("update  b.jpg  its original changed\n\nAlbum: 3 pictures")
    expect read_file("album/b.jpg") == "BB, brighter"
    expect fill("").starts_with("No pictures to add or remove.\n\n")
  })
}

type Mishap = nothing | original_changed | original_saved_again | copy_deleted

test "both commands list just the changes that a fill makes to the album" (
  mishaps: [Mishap; 4],
  refusing: Kid?,
  size: SmallSize,
  is_fresh: Bool,
) with scenarios {
  with_filled_album(() => {
    names = ["a.jpg", "b.jpg", "c.jpg", "d.jpg"]
    for at, name in names {
      original = read_file("season/{name}") else panic("the season has it")
      match mishaps[at] {
        :nothing => {}
        :original_changed => write_file("season/{name}", original.lower_ascii())
        :original_saved_again => write_file("season/{name}", original)
        :copy_deleted => if name != "d.jpg" { remove_file("album/{name}") }
      }
    }

    set_answers(yes_from_all_but(refusing))
    arguments = "season album --size {size}{if is_fresh { " --fresh" } else { "" }}"
    (preview, before) = outcome_of("preview {arguments}")
    (filled, after) = outcome_of("fill {arguments}")

    var removed = List<Text>(), updated = List<Text>(), added = List<Text>()
    for at, name in names {
      if before[at] == after[at] { continue }
      if after[at] is none {
        removed.push("remove {name}")
      } else if before[at] is none {
        added.push("add {name}")
      } else {
        updated.push("update {name}")
      }
    }

    made = removed + updated + added
    for outcome in [preview, filled] {
      rows = outcome.stdout.cut_text("\n\n").0.lines()
      if made.is_empty() {
        expect rows == ["No pictures to add or remove."]
      } else {
        expect rows.map(row => row.words().list()[..2].join(" ")) == made
      }
    }
  })
}
