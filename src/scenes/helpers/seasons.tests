// The seasons that the scenes start from, and ways to change their lists.
import server/scenarios { read_file, write_file }
import /src/main
import ./runs { fill }

pub fn set_pictures(rows: Str) {
  write_file("season/pictures.csv", "file,game,children,rating\n{rows}")
}

pub fn set_answers(rows: Str) {
  write_file("season/permissions.csv", "child,permission\n{rows}")
}

pub fn set_vetoes(text: Str) { write_file("season/vetoes.csv", text) }

// The machine's disk is empty, and `run_command` runs the real main on it.
pub fn with_machine(scene: fn()) { scenarios.run(main.main, autostart: false, scene) }

// Each picture's contents are its path.
fn with_lists(list: Str, answers: Str, scene: fn()) {
  with_machine(() => {
    write_file("season/pictures.csv", list)
    set_answers(answers)
    for line in list.lines()[1..] {
      file = line.cut(',').0
      write_file("season/{file}", file)
    }

    scene()
  })
}

pub const picture_list = """
  file,game,children,rating,pinned
  owls/1.jpg,Owls,Ann,5,
  owls/2.jpg,Owls,Ann;Bo,2,yes
  owls/3.jpg,Owls,Cy,5,
  cubs/1.jpg,Cubs,Bo,4,
  cubs/2.jpg,Cubs,Ann,3,
  cubs/3.jpg,Cubs,Ann,1,
  """

pub const copies_with_bo: List<Text> = ["cubs-1.jpg", "owls-2.jpg"]

// Cy hasn't answered.
pub fn with_season(scene: fn()) { with_lists(picture_list, "Ann,yes\nBo,yes", scene) }

// Bo's two pictures have to come out, and two others go in.
pub fn with_revision_due(scene: fn()) {
  with_season(() => {
    _ = fill()
    set_answers("Ann,yes\nBo,no\nCy,yes")
    scene()
  })
}

const burst_list = """
  file,game,children,rating,pinned,burst,taken
  owls/1.jpg,Owls,Ann,5,,,2026-05-02 10:15:03
  owls/2.jpg,Owls,Ann,4,,,2026-05-02 10:15:04
  owls/3.jpg,Owls,Bo,4,yes,,
  cubs/1.jpg,Cubs,Cy,3,,,
  cubs/2.jpg,Cubs,Ann,1,,,
  """

// Bo is for the team only, and Ann's two best pictures are one burst.
pub fn with_team_season(scene: fn()) { with_lists(burst_list, "Ann,yes\nBo,team\nCy,yes", scene) }

pub const short_list = """
  file,game,children,rating
  a.jpg,Owls,Ann,5
  b.jpg,Owls,Bo,4
  c.jpg,Cubs,Cy,3
  d.jpg,Cubs,Ann,2
  """

pub fn with_short_season(scene: fn()) {
  with_machine(() => {
    for (name, bytes) in [("a", "A"), ("b", "BB"), ("c", "CCC"), ("d", "DDDD")] {
      write_file("season/{name}.jpg", bytes)
    }

    write_file("season/pictures.csv", short_list)
    set_answers("Ann,yes\nBo,yes\nCy,yes")
    scene()
  })
}

// The album has a.jpg, b.jpg and c.jpg, and a record as an earlier version wrote it.
pub fn with_filled_album(scene: fn()) {
  with_short_season(() => {
    for name in ["a.jpg", "b.jpg", "c.jpg"] {
      write_file("album/{name}", read_file("season/{name}") else panic("it was just written"))
    }

    write_file(
      "album/.fair-album",
      `{"size":3,"names":["a.jpg","b.jpg","c.jpg"],"fingerprints":{"a.jpg":1371800463213966980,"b.jpg":5185924440818285491,"c.jpg":832013708995120863}}`,
    )
    scene()
  })
}
