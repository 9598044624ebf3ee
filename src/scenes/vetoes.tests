// Vetoes, and veto lists that are unreadable or misnamed.
import server/scenarios { CommandResult, read_file, run_command, write_file }
import ./helpers/disk { files_on_disk, has_folder, in_album, make_link, set_mode }
import ./helpers/kids { Said, answers_of, refused_files }
import ./helpers/messages { public_message, unmatched_message }
import ./helpers/mistakes { Typo, mistype_rating, mistyped_rows, rating_message }
import ./helpers/runs { expect_fill_to_stop, expect_preview_to_stop, fill }
import ./helpers/seasons {
  set_answers, set_pictures, set_vetoes, short_list, with_filled_album, with_short_season,
  with_team_season,
}

test "a veto takes a picture out of each album, and its burst doesn't replace it" with scenarios {
  with_team_season(() => {
    _ = fill("--size 3 --audience team")
    expect run_command("fill season public --size 2").exit_code == 0
    set_vetoes("file\nOWLS-1.JPG\n")
    expect fill("") == """
      remove  owls-1.jpg  no longer permitted or listed
      add     cubs-2.jpg  1/5  Ann

      For the team only.
      Album: 3 pictures, from 3 usable of 5 listed.
      Fair share: 1 picture each. Nobody is short.

      Child  In album  Short by  Usable  Listed  Note
      Ann           1         0       1       3
      Bo            1         0       1       1
      Cy            1         0       1       1

      Game  In album
      Owls         1
      Cubs         2

      Left out 2 pictures because of vetoes.

      The album is finished.

      """
    expect_fill_to_stop(public_message, "season public --audience team --fresh", took_out: [
      "owls-1.jpg",
    ])
  })
}

test "a vetoed copy that was edited is set aside, and its child keeps a share" with scenarios {
  with_filled_album(() => {
    write_file("album/c.jpg", "CCC, cropped")
    set_answers("Ann,yes\nBo,Team Only\nCy,yes")
    set_vetoes("file,allow\nb.jpg,\nc.jpg,team\n")
    expect fill("") == """
      remove  b.jpg  no longer permitted or listed
      remove  c.jpg  no longer permitted or listed; edited, so kept as set-aside/c.jpg
      add     d.jpg  2/5  Ann

      Album: 2 pictures, from 2 usable of 4 listed.
      That's 1 short of the 3 asked for.
      Fair share: 1 picture each. 1 player is short.

      Child  In album  Short by  Usable  Listed  Note
      Ann           2         0       2       2
      Bo            0         -       0       1  team only
      Cy            0         1       0       1  their other pictures can't be used

      Game  In album
      Owls         1
      Cubs         1

      Left out 1 picture because of vetoes.

      The album is finished.

      """
    expect read_file("season/set-aside/c.jpg") == "CCC, cropped"
  })
}

test "a veto that allows the team grants nothing, and a pin is no defense" with scenarios {
  with_team_season(() => {
    set_answers("Ann,yes\nAnn,team\nBo,yes\nCy,team\nCy,no")
    set_vetoes("file,allow\nowls/1.jpg,team\nowls/3.jpg,team\nowls-3.jpg,yes\ncubs/1.jpg,team\n")
    expect run_command("preview season team --size 4 --audience team") == CommandResult {
      stdout: """
        add  owls-1.jpg  5/5  Ann
        add  owls-2.jpg  4/5  Ann
        add  cubs-2.jpg  1/5  Ann

        For the team only.
        Album: 3 pictures, from 3 usable of 5 listed.
        That's 1 short of the 4 asked for.
        Fair share: 2 pictures each. 1 player is short.

        Child  In album  Short by  Usable  Listed  Note
        Ann           3         0       3       3
        Bo            0         2       0       1  their other pictures can't be used
        Cy            0         -       0       1  family said no

        Game  In album
        Owls         2
        Cubs         1

        Left out owls/3.jpg, which is pinned but lacks permission.
        Left out 1 picture because of vetoes.
        Used 1 picture from the same burst as another.

        This is a preview, so nothing has changed.

        """,
    }
  })
}

test "a veto that names no picture stops the album, but not a withdrawal" with scenarios {
  with_filled_album(() => {
    set_vetoes("file\nx.jpg\nb.jpg\n")
    expect_fill_to_stop(unmatched_message, "season album --audience team", took_out: ["b.jpg"])
    expect in_album() == "a.jpg c.jpg"
    expect_fill_to_stop(unmatched_message, "season new --size 3")
    expect not has_folder("new")
  })
}

test "a typo doesn't hold up the withdrawal of a vetoed burst" with scenarios {
  with_filled_album(() => {
    typo = each(Typo.all)
    [rating, pinned, taken, guest] = [Typo.rating, Typo.pinned, Typo.taken, Typo.guest].map(
      other => if other == typo { typo.cell } else { "" }
    ) else panic("there are four")
    write_file(
      "season/pictures.csv",
      """
        file,game,children,rating,pinned,taken
        a.jpg,Owls,Ann,5,,2026-05-02 10:15:03
        b.jpg,Owls,Bo,4,,2026-05-02 10:15:05
        c.jpg,Cubs,Cy,3,,
        d.jpg,Cubs,Ann,{rating},{pinned},{taken}
        """,
    )
    write_file(
      "season/permissions.csv",
      "child,permission,guest\nAnn,yes,\nBo,yes,\nCy,yes,\nDi,yes,{guest}",
    )
    set_vetoes("file\nb.jpg\n")
    expect_fill_to_stop(typo.message_at(5), "season album", took_out: ["a.jpg", "b.jpg"])
  })
}

table BadVetoes   | message: Str {
  empty           | `vetoes.csv needs a column headed "file"`
  spilled         | `vetoes.csv, line 2: "c.jpg" has no column heading`
  not_utf8        | `vetoes.csv isn't UTF-8 text. Save it as "CSV UTF-8"`
  unreadable      | "season/vetoes.csv: access is denied"
  folder          | "season/vetoes.csv: it's a folder"
  link_to_nothing | "season/vetoes.csv: no such file or folder"
}

test "a vetoes.csv that can't be read stops a fill before any change" with scenarios {
  with_filled_album(() => {
    set_answers("Ann,yes\nBo,no\nCy,yes")
    if each(false, true) { mistype_rating() }

    bad = each(BadVetoes.all)
    match bad {
      :empty => set_vetoes("")
      :spilled => set_vetoes("file,\na.jpg,c.jpg")
      :not_utf8 => write_file("season/vetoes.csv", concat(["file\n", [0xe9]]))
      :unreadable => {
        set_vetoes("file\na.jpg")
        set_mode("season/vetoes.csv", 0)
      }
      :folder => write_file("season/vetoes.csv/list.csv", "file\na.jpg")
      :link_to_nothing => make_link("moved.csv", "season/vetoes.csv")
    }

    before = files_on_disk()
    expect_preview_to_stop(bad.message, "season album")
    expect_fill_to_stop(bad.message)
    expect files_on_disk() == before
  })
}

test "a misnamed veto list stops the album, but not a withdrawal" with scenarios {
  with_filled_album(() => {
    set_pictures("a.jpg,Owls,Ann,5\nb.jpg,Owls,Bo,5\nc.jpg,Owls,Cy,4\nd.jpg,Owls,Bo,3\n")
    set_answers("Ann,yes\nBo,yes\nCy,no")
    write_file("season/Vetoes.csv", "file\nb.jpg\n")
    write_file("season/vetoes.xlsx", "sheet")
    expect_fill_to_stop("Vetoes.csv must be called vetoes.csv", "season album", took_out: ["c.jpg"])
    expect in_album() == "a.jpg b.jpg"

    set_vetoes("file\nb.jpg\n")
    expect fill("") == """
      remove  b.jpg  no longer permitted or listed
      add     d.jpg  3/5  Bo

      Album: 2 pictures, from 2 usable of 4 listed.
      That's 1 short of the 3 asked for.
      Fair share: 1 picture each. Nobody is short.

      Child  In album  Short by  Usable  Listed  Note
      Ann           1         0       1       1
      Bo            1         0       1       2
      Cy            0         -       0       1  family said no

      Game  In album
      Owls         2

      Left out 1 picture because of vetoes.

      The album is finished.

      """
  })
}

test "a misnamed veto list stops a first fill before it makes a folder" with scenarios {
  with_short_season(() => {
    write_file("season/vetoes.csv.csv", "file\na.jpg\n")
    expect_fill_to_stop("vetoes.csv.csv must be called vetoes.csv", "season album --size 1")
    expect not has_folder("album")
  })
}

test "neither a listed picture nor a folder is taken for a veto list" with scenarios {
  with_short_season(() => {
    write_file("season/Veto-at-bat.jpg", "A")
    write_file("season/vetoed/b.jpg", "BB")
    set_pictures("Veto-at-bat.jpg,Owls,Veto,5\nvetoed/b.jpg,Owls,Bo,4\n")
    set_answers("Veto,yes\nBo,yes")
    expect run_command("preview season album --size 2") == CommandResult {
      stdout: """
        add  Veto-at-bat.jpg  5/5  Veto
        add  vetoed-b.jpg     4/5  Bo

        Album: 2 pictures, from 2 usable of 2 listed.
        Fair share: 1 picture each. Nobody is short.

        Child  In album  Short by  Usable  Listed  Note
        Veto          1         0       1       1
        Bo            1         0       1       1

        Game  In album
        Owls         2

        This is a preview, so nothing has changed.

        """,
    }
  })
}

// Names at the top of the season's folder, in byte order.
table TopName | text: Str         | may_be_list: Bool {
  lock_file   | ".~veto.csv"      | false
  shouted     | "VETOES.CSV"      | true
  picture     | "Veto-at-bat.jpg" | true
  earlier     | "old vetoes.csv"  | false
  too_short   | "vet.csv"         | false
  bare        | "veto"            | true
  spreadsheet | "vetoes.xlsx"     | true
  misspelled  | "vetos.csv"       | true
}

type TopEntry = file | listed | folder | link_to_file | link_to_folder | link_to_nothing | link_out

test "whatever may be a veto list is read, or else stops the album after its withdrawals" (
  entries: [(TopName, TopEntry); 3],
  has_real_list: Bool,
  has_typo: Bool,
  has_wrong_audience: Bool,
  said: [Said; 3],
) with scenarios {
  with_filled_album(() => {
    var list = if has_typo { mistyped_rows(short_list) } else { short_list }
    var suspects = List<TopName>()
    write_file("season/lists/mine.csv", "file\nd.jpg")
    for name in TopName.all {
      (_, entry) = entries.first_where(each => each.0 == name) else continue
      path: Path = "season/{name.text}"
      match entry {
        :file | :listed => write_file("{path}", "file\nd.jpg")
        :folder => write_file("{path}/vetoes.csv", "file\nd.jpg")
        :link_to_file => make_link("lists/mine.csv", path)
        :link_to_folder => make_link("lists", path)
        :link_to_nothing => make_link("moved.csv", path)
        :link_out => make_link("../elsewhere.csv", path)
      }

      if not name.may_be_list or entry is :folder | :link_to_folder { continue }
      if entry == :listed { list.add("\n{name.text},Owls,,3") } else { suspects.push(name) }
    }

    write_file("season/pictures.csv", list)
    set_answers(answers_of(said))
    if has_real_list { set_vetoes("file\nd.jpg") }

    var reasons = List<Text>()
    if has_typo { reasons.push(rating_message()) }
    if not has_real_list and suspects.first() is some(first) {
      reasons.push("{first.text} must be called vetoes.csv")
    }

    if has_wrong_audience { reasons.push(public_message) }
    options = if has_wrong_audience { "--audience team" } else { "" }
    withdrawn = refused_files(said)
    if reasons.first() is some(reason) {
      expect_preview_to_stop(reason, "season album {options}")
      expect_fill_to_stop(reason, "season album {options}", took_out: withdrawn)
    } else {
      expect run_command("preview season album {options}").exit_code == 0
      _ = fill(options)
    }

    expect withdrawn.all(name => read_file("album/{name}") is none)
  })
}

test "a season that can't be searched for a veto list stops the album, but not a withdrawal"
    with scenarios {
  with_filled_album(() => {
    set_answers("Ann,yes\nBo,no\nCy,yes")
    write_file("season/Vetoes.csv", "file\na.jpg")
    set_mode("season", 0o311)
    expect_fill_to_stop("season: access is denied", "season album", took_out: ["b.jpg"])
    set_vetoes("file\na.jpg")
    _ = fill("")
    expect in_album() == "c.jpg d.jpg"
  })
}
