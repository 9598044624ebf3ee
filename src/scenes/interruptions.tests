// Runs that are cut off, meet a failing disk or overlap.
import server/scenarios {
  check_concurrent, main_host, power_loss, read_file, run_command, write_file,
}
import ./helpers/disk { in_album }
import ./helpers/messages { stranger_message }
import ./helpers/runs { expect_fill_to_stop, fill }
import ./helpers/seasons { copies_with_bo, set_answers, with_revision_due, with_season }

fn expect_revised_album() {
  expect in_album() == "cubs-2.jpg owls-1.jpg owls-3.jpg"
  for name in in_album().words() { expect read_file("album/{name}") == name.replace("-", "/") }
}

test "whatever fails in a revision, success is true and the next run finishes it" with scenarios {
  with_revision_due(() => {
    if simulate(() => run_command("fill season album")).exit_code != 0 { _ = fill("") }
    power_loss()
    expect_revised_album()
  })
}

test "a no takes out all that an interrupted first run left of that child" with scenarios {
  with_season(() => {
    _ = simulate(() => run_command("fill season album --size 3"))
    set_answers("Ann,yes\nBo,no\nCy,yes")
    _ = fill("--size 3 --fresh")
    power_loss()
    expect_revised_album()
  })
}

test "wherever a revision is cut off, a name that it left free isn't ours" with scenarios {
  with_revision_due(() => {
    _ = simulate(() => run_command("fill season album"))
    power_loss()  // Now, or a later one could undo the test's own writes.
    names = ["cubs-1.jpg", "cubs-2.jpg", "owls-2.jpg", "owls-3.jpg"]
    free = names.filter(name => read_file("album/{name}") is none)
    for name in free { write_file("album/{name}", "mine") }

    // Under a withdrawn name that's still in the record, a file can't be told from an edited copy.
    record = read_file("album/.fair-album") else panic("the first fill wrote it")
    due = copies_with_bo.filter(name => record.contains(name))
    staying = free.filter(name => not due.has(name))
    expect_fill_to_stop(
      "{stranger_message}: {staying.join(", ")}",
      took_out: due.map(name => if free.has(name) {
        "{name}, kept as set-aside/{name}"
      } else {
        name
      }),
    )
    for name in free {
      folder = if due.has(name) { "season/set-aside" } else { "album" }
      expect read_file("{folder}/{name}") == "mine"
    }
  })
}

test "a full disk doesn't stop a withdrawal" with scenarios {
  with_revision_due(() => {
    main_host().edit_disk(disk => disk.free_bytes = 0)
    expect run_command("fill season album").exit_code == 1
    expect not in_album().contains("cubs-1.jpg") and not in_album().contains("owls-2.jpg")
  })
}

table Concurrent | arguments: Str {
  smaller        | "fill season album --size 2"
  larger         | "fill season album --size 4"
  preview        | "preview season album"
}

test "two commands at once act as if one ran after the other" (
  first: Concurrent,
  second: Concurrent,
) with scenarios {
  with_revision_due(() => check_concurrent(first.arguments, second.arguments))
}

test "two first runs at once act as if one ran after the other" with scenarios {
  with_season(() => check_concurrent(Concurrent.smaller.arguments, Concurrent.larger.arguments))
}
