// Edited copies that have lost permission, and files that can't be taken out.
import server/scenarios {
  CommandResult, check_concurrent, main_host, power_loss, read_file, read_file_bytes, remove_file,
  run_command, write_file,
}
import ./helpers/disk { files_on_disk, has_set_aside, in_album, make_link, set_mode }
import ./helpers/kids { Kid, Said }
import ./helpers/messages { originals_message, stuck_message, summary_without_bo }
import ./helpers/mistakes { Typo, write_lists }
import ./helpers/runs { expect_fill_to_stop, expect_preview_to_stop, fill, stopped_with }
import ./helpers/seasons { set_answers, short_list, with_filled_album, with_short_season }

// Bo's picture has been edited in the album, and then his family has said no.
fn with_edited_copy_refused(scene: fn()) {
  with_filled_album(() => {
    write_file("album/b.jpg", "BB, rotated")
    set_answers("Ann,yes\nBo,no\nCy,yes")
    scene()
  })
}

fn report_on_setting_aside(kept_as: Str) -> Text {
  reason = "no longer permitted or listed; edited, so kept as set-aside/{kept_as}"
  "remove  b.jpg  {reason}\nadd     d.jpg  2/5  Ann\n\n{summary_without_bo}"
}

test "an edited copy is set aside after a no, as the preview said" with scenarios {
  with_edited_copy_refused(() => {
    before = files_on_disk()
    report = report_on_setting_aside("b.jpg")
    expect run_command("preview season album")
      == CommandResult { stdout: "{report}\nThis is a preview, so nothing has changed.\n" }
    expect files_on_disk() == before and not has_set_aside()

    expect fill("") == "{report}\nThe album is finished.\n"
    expect in_album() == "a.jpg c.jpg d.jpg"
      and read_file("season/set-aside/b.jpg") == "BB, rotated"
  })
}

test "what was set aside before isn't replaced" with scenarios {
  with_edited_copy_refused(() => {
    write_file("season/set-aside/b.jpg", "BB, cropped")
    expect fill("") == "{report_on_setting_aside("b-2.jpg")}\nThe album is finished.\n"
    expect read_file("season/set-aside/b.jpg") == "BB, cropped"
      and read_file("season/set-aside/b-2.jpg") == "BB, rotated"
  })
}

// What has been done to the album's copy of a picture.
type Handling = untouched | edited | emptied | deleted

type SetAside = absent | in_use | a_file | read_only | linked_to_album | linked_to_season

fn prepare_set_aside(state: SetAside) {
  match state {
    :absent => {}
    :in_use => for name in ["a.jpg", "b.jpg", "b-2.jpg"] {
      write_file("season/set-aside/{name}", "earlier {name}")
    }
    :a_file => write_file("season/set-aside", "notes")
    :read_only => {
      write_file("season/set-aside/notes.txt", "notes")
      set_mode("season/set-aside", 0o555)
    }
    :linked_to_album => make_link("../album", "season/set-aside")
    :linked_to_season => make_link(".", "season/set-aside")
  }
}

fn put_album_on_own_disk() { main_host().edit_disk(disk => disk.mount("album")) }

// Nothing in the season has changed, or is new outside set-aside, and every edit is still
// somewhere.
fn expect_nothing_lost(before: Map<Text, List<u8>>) {
  after = files_on_disk()
  for path, bytes in before {
    if path.starts_with("season/") { expect after.get(path) == bytes }
    if bytes.starts_with("edited") { expect after.values().has(bytes) }
  }

  for path, _ in after {
    expect before.has(path) or path.starts_with("album/") or path.starts_with("season/set-aside/")
  }
}

test "after a no, each picture is out of the album or said to be stuck, and no edit is lost" (
  handling: [Handling; 3],
  said: [Said; 3],
  unlisted: Kid?,
  set_aside: SetAside,
  is_on_own_disk: Bool,
  has_typo: Bool,
) with scenarios {
  with_filled_album(() => {
    write_lists(said, if has_typo { [Typo.guest] } else { [] }, :ann, none)
    rows = Kid.all.filter(kid => kid != unlisted).map(kid => "{kid.file()},,{kid.text},3\n")
    write_file("season/pictures.csv", "file,game,children,rating\n{rows.join("")}")
    for kid in Kid.all {
      match handling[Int(kid)] {
        :untouched => {}
        :edited => write_file("album/{kid.file()}", "edited {kid.file()}")
        :emptied => write_file("album/{kid.file()}", "")
        :deleted => remove_file("album/{kid.file()}")
      }
    }

    prepare_set_aside(set_aside)
    if is_on_own_disk { put_album_on_own_disk() }
    before = files_on_disk()
    preview = run_command("preview season album")
    expect files_on_disk() == before
    outcome = run_command("fill season album")
    expect_nothing_lost(before)
    again = run_command("fill season album")

    var should_finish = not has_typo, needs_set_aside = false
    for kid in Kid.all {
      name = kid.file()
      was = before.get("album/{name}") else continue
      now = read_file_bytes("album/{name}")
      is_edited = handling[Int(kid)] != :untouched
      if not kid.has_refused(said) and kid != unlisted {
        expect now == was
        if is_edited { should_finish = false }
      } else if is_edited and set_aside is not (:absent | :in_use) {
        expect now == was
        for run in [outcome, again] { expect run.stderr.contains(": {name} lacks permission") }
        should_finish = false
      } else {
        expect now is none
        var told = "took out {name}\n"
        if is_edited {
          kept_as = if set_aside == :in_use { ["a-2.jpg", "b-3.jpg", name][Int(kid)] } else { name }
          expect read_file_bytes("season/set-aside/{kept_as}") == was
          told = "took out {name}, kept as set-aside/{kept_as}\n"
          needs_set_aside = true
        }

        expect outcome.exit_code == 0 or outcome.stderr.contains(told)
      }
    }

    expect outcome.exit_code == again.exit_code == Int(not should_finish)
    if set_aside == :absent { expect has_set_aside() == needs_set_aside }

    // Only trying to write shows that a folder is read-only.
    if set_aside != :read_only {
      expect preview.exit_code == outcome.exit_code
      expect preview.stdout.cut_text("This is a").0 == outcome.stdout.cut_text("The album is").0
    }
  })
}

test "wherever a fill is cut off, no edit is lost, and the next one sets it aside" with scenarios {
  with_edited_copy_refused(() => {
    write_file("album/b.jpg", "edited")
    if each(false, true) { put_album_on_own_disk() }
    before = files_on_disk()
    outcome = simulate(() => run_command("fill season album"))
    power_loss()
    expect_nothing_lost(before)
    if outcome.exit_code == 0 or outcome.stderr.contains("took out b.jpg") {
      expect read_file("album/b.jpg") is none
    }

    _ = fill("")
    power_loss()
    expect_nothing_lost(before)
    expect in_album() == "a.jpg c.jpg d.jpg" and read_file("season/set-aside/b.jpg") == "edited"
  })
}

test "an edited copy stays if set-aside is the album, and the others go" with scenarios {
  with_short_season(() => {
    expect run_command("fill season season/set-aside --size 3").exit_code == 0
    write_file("season/set-aside/b.jpg", "BB, rotated")
    set_answers("Ann,yes\nBo,no\nCy,no")
    stuck = "b.jpg lacks permission, but couldn't be taken out: set-aside is the album"
    reason = "{stuck_message}: b.jpg"
    expect_preview_to_stop(reason, "season season/set-aside", stuck: [stuck])
    expect run_command("fill season season/set-aside")
      == stopped_with(["took out c.jpg", stuck, reason])
    expect read_file("season/set-aside/b.jpg") == "BB, rotated"
  })
}

test "a stuck copy is the reason for stopping, even beside someone else's file" with scenarios {
  with_edited_copy_refused(() => {
    prepare_set_aside(:a_file)
    write_file("album/notes.txt", "mine")
    set_answers("Ann,yes\nBo,no\nCy,no")
    expect run_command("fill season album") == stopped_with([
      "took out c.jpg",
      "b.jpg lacks permission, but couldn't be taken out: set-aside has to be a folder, and not a file or a link",
      "{stuck_message}: b.jpg",
    ])
    expect read_file("album/b.jpg") == "BB, rotated"
  })
}

test "the next fill sets aside a copy that was stuck" with scenarios {
  with_edited_copy_refused(() => {
    prepare_set_aside(:a_file)
    expect run_command("fill season album").exit_code == 1
    remove_file("season/set-aside")
    expect fill("") == "{report_on_setting_aside("b.jpg")}\nThe album is finished.\n"
  })
}

test "a full disk doesn't hide that an edited copy is stuck" with scenarios {
  with_edited_copy_refused(() => {
    put_album_on_own_disk()
    main_host().edit_disk(disk => disk.free_bytes = 0)
    expect run_command("fill season album").stderr.starts_with("fair-album: b.jpg lacks permission")
    expect read_file("album/b.jpg") == "BB, rotated"
  })
}

test "each copy that can't be removed is said to lack permission" with scenarios {
  with_filled_album(() => {
    set_answers("Ann,yes")
    set_mode("album", 0o555)
    expect run_command("fill season album") == stopped_with([
      "b.jpg lacks permission, but couldn't be taken out: album/b.jpg: access is denied",
      "c.jpg lacks permission, but couldn't be taken out: album/c.jpg: access is denied",
      "{stuck_message}: b.jpg, c.jpg",
    ])
  })
}

test "an edited copy that a row leads to isn't set aside" with scenarios {
  with_short_season(() => {
    expect run_command("fill season season/album --size 3").exit_code == 0
    write_file("season/album/b.jpg", "BB, rotated")
    write_file("season/pictures.csv", short_list.replace("b.jpg", "album/b.jpg"))
    set_answers("Ann,yes\nBo,no\nCy,yes")
    expect_fill_to_stop("{originals_message}: b.jpg", "season season/album")
    expect read_file("season/album/b.jpg") == "BB, rotated" and not has_set_aside()
  })
}

test "an edited copy doesn't become the original of a row whose file is missing" with scenarios {
  with_edited_copy_refused(() => {
    write_file("season/pictures.csv", "{short_list}\nset-aside/b.jpg,Owls,Ann,5")
    _ = fill("")
    expect in_album() == "a.jpg c.jpg d.jpg"
      and read_file("season/set-aside/b-2.jpg") == "BB, rotated"
  })
}

test "two edited copies that want one name get the names that were previewed" with scenarios {
  with_short_season(() => {
    write_file("season/b-2.jpg", "BB2")
    write_file("season/pictures.csv", "{short_list}\nb-2.jpg,Owls,Bo,4")
    _ = fill("--size 5")
    for name in ["b.jpg", "b-2.jpg"] { write_file("album/{name}", "edited {name}") }
    write_file("season/set-aside/b.jpg", "earlier")
    set_answers("Ann,no\nBo,no\nCy,yes")
    for command in ["preview", "fill"] {
      expect run_command("{command} season album").stdout.lines()[..5] == [
        "remove  a.jpg    no longer permitted or listed",
        "remove  b-2.jpg  no longer permitted or listed; edited, so kept as set-aside/b-2.jpg",
        "remove  b.jpg    no longer permitted or listed; edited, so kept as set-aside/b-3.jpg",
        "remove  d.jpg    no longer permitted or listed",
        "",
      ]
    }

    expect read_file("season/set-aside/b-3.jpg") == "edited b.jpg"
  })
}

test "fills of two albums at once each set aside their own edit" with scenarios {
  with_edited_copy_refused(() => {
    write_file("other/b.jpg", "BB, cropped")
    write_file("other/.fair-album", read_file("album/.fair-album") else panic("it was filled"))
    check_concurrent("fill season album", "fill season other")
  })
}
