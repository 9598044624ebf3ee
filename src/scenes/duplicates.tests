// A picture that's listed under two names.
import server/scenarios { read_file, remove_file, run_command, write_file }
import ./helpers/disk { in_album, make_link, set_mode }
import ./helpers/kids {
  Kid, PictureId, Said, SmallSize, answers_of, permitted_files, refused_files, yes_from_all_but,
}
import ./helpers/messages { twins_message, unchecked_message }
import ./helpers/runs { expect_fill_to_stop, expect_preview_to_stop, fill, reason_of }
import ./helpers/seasons {
  picture_list, set_answers, set_pictures, set_vetoes, short_list, with_filled_album, with_machine,
  with_season, with_short_season,
}

test "a picture that's listed under two names doesn't go in twice" with scenarios {
  with_season(() => {
    write_file("season/best/1.jpg", "cubs/1.jpg")
    write_file("season/pictures.csv", "{picture_list}\nbest/1.jpg,Cubs,Bo,4,")
    expect_fill_to_stop(twins_message("cubs/1.jpg", "best/1.jpg"), "season album --size 6")
    expect read_file("album/best-1.jpg") is none or read_file("album/cubs-1.jpg") is none
  })
}

test "a picture with two rows stays out if one has a child without permission" with scenarios {
  with_season(() => {
    write_file("season/best/1.jpg", "cubs/1.jpg")
    write_file("season/pictures.csv", "{picture_list}\nbest/1.jpg,Cubs,Bo;Cy,4,")
    expect_fill_to_stop(twins_message("cubs/1.jpg", "best/1.jpg"))
    expect read_file("album/cubs-1.jpg") is none
  })
}

test "a team-only child's picture can't go in a public album under another name" with scenarios {
  with_season(() => {
    write_file("season/best/1.jpg", "cubs/1.jpg")
    write_file("season/pictures.csv", "{picture_list}\nbest/1.jpg,Cubs,Bo;Cy,4,")
    set_answers("Ann,yes\nBo,yes\nCy,team")
    expect_fill_to_stop(twins_message("cubs/1.jpg", "best/1.jpg"))
    expect read_file("album/cubs-1.jpg") is none
  })
}

test "a vetoed picture can't go in under another name, even with its children blank"
    with scenarios {
  with_season(() => {
    write_file("season/best/1.jpg", "cubs/1.jpg")
    write_file("season/pictures.csv", "{picture_list}\nbest/1.jpg,Cubs,{each("Bo", "")},4,")
    set_vetoes("file,allow\nbest/1.jpg,{each("", "team")}")
    expect_fill_to_stop(twins_message("cubs/1.jpg", "best/1.jpg"))
    expect read_file("album/cubs-1.jpg") is none
  })
}

test "a duplicate is no reason to stop if its children are blank" with scenarios {
  with_filled_album(() => {
    write_file("season/fav/a.jpg", "A")
    write_file("season/fav/c.jpg", "CCC")
    write_file("season/pictures.csv", "{short_list}\nfav/a.jpg,Owls,,5\nfav/c.jpg,Cubs,Cy; Bo,3")
    set_answers("Ann,yes\nBo,no\nCy,yes")
    expect_fill_to_stop(twins_message("c.jpg", "fav/c.jpg"), "season album", took_out: ["b.jpg"])
  })
}

test "a picture with two rows doesn't stop a withdrawal, or an album without it" with scenarios {
  with_season(() => {
    _ = fill()
    write_file("season/best/1.jpg", "cubs/1.jpg")
    write_file("season/pictures.csv", "{picture_list}\nbest/1.jpg,Cubs,Bo,4,")
    set_answers("Ann,no\nBo,yes")
    expect_fill_to_stop(twins_message("cubs/1.jpg", "best/1.jpg"), took_out: [
      "owls-1.jpg", "owls-2.jpg",
    ])
    expect in_album() == "cubs-1.jpg"

    set_answers("Ann,yes\nBo,no")

    // It lacks permission and has no pick's size, so it needn't be readable.
    write_file("season/owls/3.jpg", "a larger picture")
    set_mode("season/owls/3.jpg", 0)
    _ = fill()
  })
}

data DrawnFile { kids: List<Kid>, is_pinned: Bool, picture: PictureId }

test "whatever its files are called, a picture goes in once, and only with permission" (
  drawn: [DrawnFile; 4],
  refusing: Kid,
  size: SmallSize,
) with scenarios {
  with_machine(() => {
    var list = "file,game,children,rating,pinned\n"
    for at, file in drawn {
      list.add("{at}.jpg,,{file.kids.map(kid => kid.text).join(";")},3,{file.is_pinned}\n")
      write_file("season/{at}.jpg", "picture {file.picture}")
    }

    write_file("season/pictures.csv", list)
    set_answers(yes_from_all_but(refusing))
    preview = run_command("preview season album --size {size}")
    outcome = run_command("fill season album --size {size}")
    expect preview.exit_code == outcome.exit_code

    // Rows that couldn't put a picture in the album are no reason to stop.
    listed = drawn.filter(file => not file.kids.is_empty())
    usable = listed.filter(file => not file.kids.has(refusing))
    if usable.all(file => listed.count(each => each.picture == file.picture) == 1) {
      expect outcome.exit_code == 0
    }

    copies = in_album().words().filter_map(name => read_file("album/{name}"))
    expect Set.of(copies).size == copies.size
    for file in drawn {
      if file.kids.has(refusing) { expect not copies.has("picture {file.picture}") }
    }
  })
}

type Barrier = file_mode | folder_mode | link_out

// Puts the bytes at this folder's b.jpg, where the program can't read them.
fn write_behind(barrier: Barrier, folder: Str, bytes: Str) {
  write_file("season/{folder}/b.jpg", bytes)
  match barrier {
    :file_mode => set_mode("season/{folder}/b.jpg", 0)
    :folder_mode => set_mode("season/{folder}", 0)
    :link_out => {
      remove_file("season/{folder}/b.jpg")
      write_file("camera/{folder}.jpg", bytes)
      make_link("../../camera/{folder}.jpg", "season/{folder}/b.jpg")
    }
  }
}

test "a forbidden picture doesn't go in under another name if its file can't be read"
    with scenarios {
  with_short_season(() => {
    set_pictures("a.jpg,Owls,Ann,5\nfav/b.jpg,Owls,Ann; Bo,5")
    if each(false, true) { set_vetoes("file\nfav/b.jpg") } else { set_answers("Ann,yes\nBo,no") }
    write_behind(each(Barrier.all), "fav", "A")
    reason = unchecked_message(["fav/b.jpg"])
    expect_preview_to_stop(reason, "season album --size 2")
    expect_fill_to_stop(reason, "season album --size 2")
    expect in_album() == ""
  })
}

// Why a row is left out of a public album. A blank list of children forbids nothing.
type Exclusion = said_no | team_only | unanswered | vetoed | blank

// The album's pictures have the bytes A, BB, CCC and DDDD.
table Duplicate | bytes: Str {
  of_a          | "A"
  of_b          | "BB"
  size_of_c     | "XXX"
  own_size      | "XXXXX"
  empty         | ""
}

data ExcludedRow { exclusion: Exclusion, file: Duplicate?, barrier: Barrier? }

test "an album is finished only if each forbidden file is missing or known to be no pick" (
  rows: [ExcludedRow; 2],
  said: [Said; 3],
) with scenarios {
  with_filled_album(() => {
    set_answers("{answers_of(said)}\nDi,no\nEd,team\nFlo,yes")
    var picks = permitted_files(said)
    if picks.has("a.jpg") { picks.push("d.jpg") }
    picked = picks.filter_map(name => read_file("season/{name}"))

    var list: Text = short_list, vetoes = "file", has_twin = false, unchecked = List<Text>()
    for at, row in rows {
      file = "fav{at}/b.jpg"
      child = match row.exclusion {
        :said_no => "Flo; Di"
        :team_only => "Ed"
        :unanswered => "Gus"
        :vetoed => "Flo"
        :blank => ""
      }

      list.add("\n{file},Owls,{child},5")
      if row.exclusion == :vetoed { vetoes.add("\n{file}") }
      bytes = row.file?.bytes else continue
      if row.barrier is some(barrier) {
        write_behind(barrier, "fav{at}", bytes)
      } else {
        write_file("season/{file}", bytes)
      }

      if row.exclusion == :blank { continue }
      match row.barrier {
        none => if picked.has(bytes) { has_twin = true }
        some(:file_mode) => if picked.any(pick => pick.size == bytes.size) { unchecked.push(file) }
        some(:folder_mode | :link_out) => if not picks.is_empty() { unchecked.push(file) }
      }
    }

    write_file("season/pictures.csv", list)
    set_vetoes(vetoes)
    preview = run_command("preview season album --size 4")
    withdrawn = refused_files(said)
    if not has_twin and unchecked.is_empty() {
      _ = fill("--size 4")
      expect preview.exit_code == 0 and in_album() == picks.join(" ")
      return
    }

    reason = reason_of(preview)
    expect if has_twin {
      reason.contains(" is the same as ")
    } else {
      reason == unchecked_message(unchecked)
    }

    expect_fill_to_stop(reason, "season album --size 4", took_out: withdrawn)
    expect in_album() == picks.filter(name => name != "d.jpg").join(" ")
  })
}
