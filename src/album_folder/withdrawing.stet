// Takes out of the album's folder what lacks permission. Only this module, copying and set_aside
// write or remove a file.
import io
import json
import ../season { Season, is_permitted }
import ../set_aside { SetAside }
import ../withdrawal { Fate, Withdrawal }
import ./inspection { Contents, is_of_permitted, permitted_names }
import ./record { Record, record_name }

// Takes out the files that lack permission, and sets `withdrawals` to what became of them. It needs
// no plan.
pub fn withdraw(
  folder: io.Folder,
  contents: Contents,
  season: Season,
  take aside: SetAside,
  edit withdrawals: List<Withdrawal>,
) {
  claim never uses files except [io.Folder.remove, SetAside.keep]
  claim before io.Folder.remove(_, name, _) { contents.is_ours(name) }
  claim before SetAside.keep(_, name) {
    contents.edited.has(name) and not is_of_permitted(season, name)
  }

  // Each file that lacks permission is taken out, or else is said to be stuck.
  claim every name: Text {
    withdrawals.any(each => each.name == name)
      == (contents.may_show(name) and not is_of_permitted(season, name))
  }

  claim every each in withdrawals { is_done_unless_stuck(each) }

  // No picture in which any child lacks permission is overlooked.
  claim every picture in season.pictures {
    if contents.may_show(picture.copy_name()) and not is_permitted(season, picture) {
      withdrawals.any(each => each.name == picture.copy_name())
    }
  }

  // A copy that still has permission is spared, and only the disk can stop a withdrawal.
  claim before io.Folder.remove(_, name, _) {
    not (contents.copies.has(name) and is_of_permitted(season, name))
  }

  claim if fails { io.Folder.remove failed _ }

  withdrawals = withdraw_each(contents, season, (name, exit) => match exit {
    :remove => {
      folder.remove(name)
      Fate.removed
    }
    :set_aside => aside.keep(name)
  })

  for name in contents.unfinished { folder.remove(name) }
}

// Returns what `withdraw` would do, as far as that can be told without trying.
pub fn foresee_withdrawals(
  contents: Contents,
  season: Season,
  take aside: SetAside,
) -> List<Withdrawal> {
  withdraw_each(contents, season, (name, exit) => match exit {
    :remove => Fate.removed
    :set_aside => aside.foresee(name)
  })
}

// How a file that lacks permission leaves the album.
type Exit = remove | set_aside

// Decides what becomes of each file that lacks permission, for a fill and a preview alike.
// `take_out` does that, or foresees it. A file that's stuck doesn't hold up the rest.
fn withdraw_each(
  contents: Contents,
  season: Season,
  take_out: fn(Str, Exit) -> Fate fails io.Error,
) -> List<Withdrawal> {
  var withdrawals = List<Withdrawal>()
  for name in lacking_permission(contents, season) {
    fate = take_out(name, exit_for(contents, name)) catch e { Fate.stuck(e.unquoted()) }
    withdrawals.push(Withdrawal { name, fate })
  }

  withdrawals
}

// Fails for a file that couldn't be read, since it isn't known whether that has been edited.
fn exit_for(contents: Contents, name: Str) -> Exit {
  if contents.read_errors.get(name) is some(error) { fail error }
  if contents.edited.has(name) { :set_aside } else { :remove }
}

// Returns those files that aren't of a listed picture with permission, in order of name.
fn lacking_permission(contents: Contents, season: Season) -> List<Text> {
  claim every name: Text {
    result.has(name) == (contents.may_show(name) and not is_of_permitted(season, name))
  }

  names = permitted_names(season)
  (contents.copies + contents.edited + contents.read_errors.keys())
    .filter(name => not names.has(name))
    .sorted()
}

// Drops the withdrawn pictures from the record, which a fill that goes on to stop wouldn't rewrite.
pub fn forget_withdrawn(
  folder: io.Folder,
  contents: Contents,
  season: Season,
  withdrawals: [Withdrawal],
) {
  claim never uses files except [io.Folder.save]
  claim before io.Folder.save(_, name, _, _, _) { name == record_name }
  claim before io.Folder.save(_, _, bytes, _, _) {
    last Record.keeping returned saved
      and bytes == json.encode(saved).bytes
      and saved.audience == contents.record?.audience
      and saved.min_rating == contents.record?.min_rating
  }

  found = contents.record else return

  // A file that's stuck is still there, and the next run has to know it to try again.
  stuck = withdrawals.filter(each => each.is_stuck()).map(each => each.name)
  staying = Set.of(permitted_names(season) + stuck)
  if found.names.all(name => staying.has(name)) { return }
  folder.save(record_name, json.encode(found.keeping(staying)))
}

// The file was removed or set aside, or else this says that it couldn't be.
spec fn is_done_unless_stuck(withdrawal: Withdrawal) -> Bool {
  match withdrawal.fate {
    :removed => any io.Folder.remove(_, name, _) returned _ { name == withdrawal.name }
    :kept_as(_) => any SetAside.keep(_, name) returned fate {
      name == withdrawal.name and fate == withdrawal.fate
    }
    :stuck(_) => true
  }
}
