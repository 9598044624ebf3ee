// What's hidden in the album's folder.
import server/scenarios { CommandResult, read_file, run_command, write_file }
import ./helpers/disk { in_album }
import ./helpers/runs { fill }
import ./helpers/seasons { with_filled_album, with_revision_due }

test "a hidden folder isn't taken for an unfinished save" with scenarios {
  with_revision_due(() => {
    write_file("album/.partial-tree-of-site/index.html", "mine")
    _ = fill("")
    expect in_album() == ".partial-tree-of-site/index.html cubs-2.jpg owls-1.jpg owls-3.jpg"
  })
}

test "hidden backups are named in the last note, and stop nothing" with scenarios {
  with_filled_album(() => {
    write_file("season/b.jpg", "BB, brighter")
    write_file("album/.picasaoriginals/b.jpg", "BB")
    write_file("album/Thumbs.db", "T")
    write_file("album/.DS_Store", "S")
    report = """
      update  b.jpg  its original changed

      Album: 3 pictures, from 4 usable of 4 listed.
      Fair share: 1 picture each. Nobody is short.

      Child  In album  Short by  Usable  Listed  Note
      Ann           1         0       2       2
      Bo            1         0       1       1
      Cy            1         0       1       1

      Game  In album
      Owls         2
      Cubs         1

      Hidden in the album, and not checked: .picasaoriginals, Thumbs.db
      """
    expect run_command("preview season album")
      == CommandResult { stdout: "{report}\n\nThis is a preview, so nothing has changed.\n" }
    expect fill("") == "{report}\n\nThe album is finished.\n"
    expect in_album() == ".DS_Store .picasaoriginals/b.jpg Thumbs.db a.jpg b.jpg c.jpg"
  })
}

// Those that have to be named are in byte order.
table Hidden     | path: Str                       | is_named: Bool {
  capital_folder | ".Trash/b.jpg"                  | true
  resource_fork  | "._b.jpg"                       | true
  backup         | ".b.jpg.bak"                    | true
  record_backup  | ".fair-album.bak"               | true
  partial_folder | ".partial-tree-of-site/old.jpg" | true
  editors_folder | ".picasaoriginals/b.jpg"        | true
  accented       | ".\u{e9}t\u{e9}.jpg"            | true
  thumbnails     | "Thumbs.db"                     | true
  mac_settings   | ".DS_Store"                     | false
  windows_icon   | "desktop.ini"                   | false
}

test "whatever is hidden in the album stays, and is named if it may hold a picture" (
  are_there: [Bool; 10],
  has_other_note: Bool,
) with scenarios {
  with_filled_album(() => {
    hidden = Hidden.all.filter(each => are_there[Int(each)])
    for each in hidden { write_file("album/{each.path}", "hidden") }
    if has_other_note { write_file("season/d.jpg", "") }

    names = hidden.filter(each => each.is_named).map(each => each.path.cut('/').0)
    var notes = if has_other_note {
      "Left out d.jpg, whose file is missing or empty.\n"
    } else {
      ""
    }

    if not names.is_empty() {
      more = if names.size > 5 { " and {names.size - 5} more" } else { "" }
      notes.add("Hidden in the album, and not checked: {names.first_items(5).join(", ")}{more}\n")
    }

    ending = "\nCubs         1\n\n{notes}{if notes.is_empty() { "" } else { "\n" }}"
    expect run_command("preview season album").stdout
      .ends_with("{ending}This is a preview, so nothing has changed.\n")
    expect fill("").ends_with("{ending}The album is finished.\n")
    for each in hidden { expect read_file("album/{each.path}") == "hidden" }
  })
}
