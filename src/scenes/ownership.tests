// Which of the album's files are the command's, and what becomes of the others.
import server/scenarios { read_file, remove_file, run_command, write_file }
import ./helpers/disk { in_album, make_link, set_mode }
import ./helpers/kids { Kid, Said, SmallSize, answers_of }
import ./helpers/messages { originals_message, stranger_message, unchecked_message }
import ./helpers/runs { expect_fill_to_stop, fill, stopped_with }
import ./helpers/seasons { copies_with_bo, picture_list, set_answers, with_machine, with_season }

test "someone else's file is left alone and stops the album, but not a withdrawal" with scenarios {
  with_season(() => {
    _ = fill()
    write_file("album/.DS_Store", "")
    write_file("album/cubs-2.jpg", "mine")
    set_answers("Ann,yes\nBo,no")
    expect_fill_to_stop("{stranger_message}: cubs-2.jpg", took_out: copies_with_bo)
    expect in_album() == ".DS_Store cubs-2.jpg owls-1.jpg"
      and read_file("album/cubs-2.jpg") == "mine"
  })
}

test "a file that takes the name of a withdrawn copy isn't ours" with scenarios {
  with_season(() => {
    _ = fill()
    set_answers("Ann,yes\nBo,no")
    write_file("album/zz.jpg", "mine")
    expect_fill_to_stop("{stranger_message}: zz.jpg", took_out: copies_with_bo)
    expect in_album() == "owls-1.jpg zz.jpg"

    remove_file("album/zz.jpg")
    mine = each("mine", "cubs/1.jpg")  // The second is the same picture, put back by hand.
    write_file("album/cubs-1.jpg", mine)
    set_answers("Ann,yes\nBo,{each("no", "yes")}")
    expect_fill_to_stop("{stranger_message}: cubs-1.jpg")
    expect read_file("album/cubs-1.jpg") == mine
  })
}

test "a file that is saved over a copy isn't ours" with scenarios {
  with_season(() => {
    _ = fill()
    write_file("album/cubs-1.jpg", "cubs/1.png")
    size = each(1, 3)
    expect_fill_to_stop("{stranger_message}: cubs-1.jpg", "season album --size {size}")
    expect read_file("album/cubs-1.jpg") == "cubs/1.png"

    set_answers("Ann,yes\nBo,no")
    _ = fill("--size {size}")
    expect read_file("album/cubs-1.jpg") is none
      and read_file("season/set-aside/cubs-1.jpg") == "cubs/1.png"
  })
}

test "with a record that has only names, a copy is ours if it matches its original" with scenarios {
  with_season(() => {
    _ = fill()
    write_file("album/.fair-album", `{"size":3,"names":["owls-1.jpg","owls-2.jpg","cubs-1.jpg"]}`)
    expect fill("").starts_with("No pictures to add or remove.")

    write_file("album/.fair-album", `{"size":3,"names":["owls-1.jpg","owls-2.jpg","cubs-1.jpg"]}`)
    write_file("album/cubs-1.jpg", "mine")
    expect_fill_to_stop("{stranger_message}: cubs-1.jpg")
    expect read_file("album/cubs-1.jpg") == "mine"

    set_answers("Ann,yes\nBo,no")
    _ = fill()
    expect in_album() == "cubs-2.jpg cubs-3.jpg owls-1.jpg"
    expect read_file("season/set-aside/cubs-1.jpg") == "mine"
      and read_file("season/set-aside/owls-2.jpg") is none
  })
}

test "a copy that can't be read stops the album, but not the others' withdrawal" with scenarios {
  with_season(() => {
    _ = fill()
    set_mode("album/cubs-1.jpg", 0)

    set_answers("Ann,yes\nBo,no")
    expect run_command("fill season album") == stopped_with([
      "took out owls-2.jpg",
      "cubs-1.jpg lacks permission, but couldn't be taken out: album/cubs-1.jpg: access is denied",
      "album/cubs-1.jpg: access is denied",
    ])
    expect in_album() == "cubs-1.jpg owls-1.jpg"

    set_mode("album/cubs-1.jpg", 0x1a4)
    _ = fill()
    expect in_album() == "cubs-2.jpg cubs-3.jpg owls-1.jpg"
  })
}

test "a copy that a row names as its original isn't removed" with scenarios {
  with_season(() => {
    expect run_command("fill season season/album --size 3").exit_code == 0
    remove_file("season/owls/1.jpg")
    write_file("season/pictures.csv", picture_list.replace("owls/1.jpg", "album/owls-1.jpg"))
    expect_fill_to_stop("{originals_message}: owls-1.jpg", "season season/album")
    expect read_file("season/album/owls-1.jpg") == "owls/1.jpg"
  })
}

test "a row that leads nowhere doesn't stop a withdrawal from inside the season" with scenarios {
  with_season(() => {
    expect run_command("fill season season/album --size 3").exit_code == 0
    make_link("loop.jpg", "season/loop.jpg")
    make_link("gone.jpg", "season/dangling.jpg")
    make_link("../private.jpg", "season/outside.jpg")
    make_link(".", "season/top")
    file = each("gone/1.jpg", "loop.jpg", "dangling.jpg", "outside.jpg", "owls/1.jpg/a", "top")
    write_file("season/pictures.csv", "{picture_list}\n{file},Owls,Bo,5,")
    set_answers("Ann,yes\nBo,no")
    if file == "outside.jpg" {
      expect_fill_to_stop(
        unchecked_message([file]),
        "season season/album",
        took_out: copies_with_bo,
      )
    } else {
      expect run_command("fill season season/album").exit_code == 0
    }

    expect read_file("season/album/cubs-1.jpg") is none
  })
}

// How a row leads to its picture, once the volunteer has rearranged the season.
type Route = as_before | to_the_copy | by_linked_file | by_linked_folder

test "whatever a row leads to, it's still there after a fill" (
  routes: [Route; 3],
  said: [Said; 3],
  size: SmallSize,
) with scenarios {
  with_machine(() => {
    header = "file,game,children,rating\n"
    for kid in Kid.all { write_file("season/{kid.name}.jpg", kid.name) }
    write_file(
      "season/pictures.csv",
      header + Kid.all.map(kid => "{kid.name}.jpg,,{kid.text},3\n").join(""),
    )
    set_answers("Ann,yes\nBo,yes\nCy,yes")
    expect run_command("fill season season/album --size 3").exit_code == 0

    make_link("album", "season/shared")
    files = Kid.all.map(kid => {
      name = "{kid.name}.jpg"
      route = routes[Int(kid)]
      if route != :as_before { remove_file("season/{name}") }
      if route == :by_linked_file { make_link("album/{name}", "season/{name}") }
      match route {
        :as_before | :by_linked_file => name
        :to_the_copy => "album/{name}"
        :by_linked_folder => "shared/{name}"
      }
    })

    write_file(
      "season/pictures.csv",
      header + Kid.all.map(kid => "{files[Int(kid)]},,{kid.text},3\n").join(""),
    )
    set_answers(answers_of(said))
    outcome = run_command("fill season season/album --size {size}")
    if routes.all(route => route == :as_before) { expect outcome.exit_code == 0 }
    for kid in Kid.all {
      its_copy = read_file("season/album/{kid.name}.jpg")
      if routes[Int(kid)] == :as_before {
        // Sparing one file is no excuse for keeping another.
        if kid.has_refused(said) { expect its_copy is none }
        expect read_file("season/{kid.name}.jpg") == kid.name
      } else {
        expect its_copy == kid.name
      }
    }
  })
}
