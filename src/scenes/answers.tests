// What a family's answer does to the album.
import server/scenarios { write_file }
import ./helpers/disk { in_album }
import ./helpers/runs { fill }
import ./helpers/seasons { picture_list, set_answers, set_pictures, with_filled_album, with_season }

test "a family that changes its mind is taken out, pins and all" with scenarios {
  with_season(() => {
    _ = fill()
    set_answers("Ann,yes\n{each("Bo,no", "Bo,", "", "Bo,yes\nBo,please remove")}")
    _ = fill()
    expect in_album() == "cubs-2.jpg cubs-3.jpg owls-1.jpg"
    set_answers("")
    _ = fill()
    expect in_album() == ""
  })
}

test "a late yes gets its share of a finished album" with scenarios {
  with_season(() => {
    _ = fill()
    set_answers("Ann,yes\nBo,yes\nCy,yes")
    _ = fill("")
    expect in_album() == "cubs-1.jpg owls-2.jpg owls-3.jpg"
  })
}

test "a no counts under a name that looks the same" with scenarios {
  with_season(() => {
    write_file("season/pictures.csv", picture_list.replace("Bo", "Bo O'Neil"))
    set_answers("Ann,yes\nBo O'Neil,yes")
    _ = fill()
    name = each("Bo\u{a0}O'Neil", "Bo  O'Neil", "Bo O\u{2019}Neil", "\u{feff}Bo O'Neil")
    set_answers("Ann,yes\nBo O'Neil,yes\n{name},no")
    _ = fill()
    expect in_album() == "cubs-2.jpg cubs-3.jpg owls-1.jpg"
  })
}

test "a no counts whatever its capitals, apostrophe or hyphen" with scenarios {
  with_filled_album(() => {
    for (name, bytes) in [("e", "EEEEE"), ("f", "FFFFFF"), ("g", "GGGGGGG"), ("h", "HHHHHHHH")] {
      write_file("season/{name}.jpg", bytes)
    }

    set_pictures("""
      a.jpg,Owls,Emre Yılmaz,5
      b.jpg,Owls,İpek,5
      c.jpg,Owls,Νίκος,5
      e.jpg,Owls,D'Andre,5
      f.jpg,Owls,Ka'iulani,5
      g.jpg,Owls,Mary-Jo,5
      d.jpg,Owls,José,3
      h.jpg,Owls,Jose,5
      """)
    yeses = ["Emre Yılmaz", "İpek", "Νίκος", "D'Andre", "Ka'iulani", "Mary-Jo", "José"]
    noes = ["EMRE YILMAZ", "ipek", "ΝΙΚΟΣ", "D\u{b4}Andre", "Ka\u{2bb}iulani", "Mary\u{ff0d}Jo"]
    set_answers((yeses.map(name => "{name},yes") + noes.map(name => "{name},no")).join("\n"))
    expect fill("") == """
      remove  a.jpg  no longer permitted or listed
      remove  b.jpg  no longer permitted or listed
      remove  c.jpg  no longer permitted or listed
      add     d.jpg  3/5  José

      Album: 1 picture, from 1 usable of 8 listed.
      That's 2 short of the 3 asked for.
      Fair share: 3 pictures each. 1 player is short.

      Child        In album  Short by  Usable  Listed  Note
      Emre Yılmaz         0         -       0       1  family said no
      İpek                0         -       0       1  family said no
      Νίκος               0         -       0       1  family said no
      D'Andre             0         -       0       1  family said no
      Ka'iulani           0         -       0       1  family said no
      Mary-Jo             0         -       0       1  family said no
      José                1         2       1       1  needs more pictures
      Jose                0         -       0       1  no answer, taken as no

      Game  In album
      Owls         1

      The album is finished.

      """
  })
}

test "one answer for two siblings counts for both" with scenarios {
  with_filled_album(() => {
    write_file("season/e.jpg", "EEEEE")
    set_pictures("""
      a.jpg,Owls,Ann,5
      b.jpg,Owls,Bo,5
      c.jpg,Owls,Cy,4
      d.jpg,Owls,Di; Sis,3
      e.jpg,Owls,Ed; Bro,4
      """)
    write_file(
      "season/permissions.csv",
      "child,permission,guest\nAnn,yes,\nBo,yes,\nCy,yes,\nEd;Di;,yes,\nSis; Bro,yes,yes\nAnn; Bo,no,\n",
    )
    expect fill("") == """
      remove  a.jpg  no longer permitted or listed
      remove  b.jpg  no longer permitted or listed
      add     d.jpg  3/5  Di; Sis
      add     e.jpg  4/5  Ed; Bro

      Album: 3 pictures, from 3 usable of 5 listed.
      Fair share: 1 picture each. Nobody is short.

      Child  In album  Short by  Usable  Listed  Note
      Ann           0         -       0       1  family said no
      Bo            0         -       0       1  family said no
      Cy            1         0       1       1
      Ed            1         0       1       1
      Di            1         0       1       1
      Sis           1         -       1       1  guest
      Bro           1         -       1       1  guest

      Game  In album
      Owls         3

      The album is finished.

      """
  })
}
