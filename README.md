# fair-album

Selects and copies a season album that gives every young player a fair showing, while honoring each family's sharing choices.

Build it with `stet build`, which writes the program to tmp/main. The examples call it `fair-album`.

    fair-album preview season album --size 60   # show the picks, counts and shortfalls
    fair-album fill season album --size 60      # copy the pictures into the folder album
    fair-album fill season album                # revise it, after a permission has changed
    fair-album fill season album --fresh        # choose again, ignoring the earlier picks

It exits with 0 if it finished, even with a shortfall, with 1 if it couldn't, and with 2 for a wrong command line. **Share the album only after `fill` says that it's finished.**

## The season's folder
It holds the pictures, in subfolders if you like, and two or three lists, saved from a spreadsheet as "CSV UTF-8".

**pictures.csv** has a row for each picture. The last three columns are optional.

```csv
file,game,children,rating,pinned,burst,taken
owls/001.jpg,Owls,Ann,5,,,2026-05-02 10:15:03
owls/002.jpg,Owls,Ann,4,,,2026-05-02 10:15:04
owls/003.jpg,Owls,Ann; Bo,3,yes,,
cubs/001.jpg,Cubs,Bo; Cy,5,,,
cubs/002.jpg,Cubs,Bo; Little Sis,4,,slide,
cubs/003.jpg,Cubs,nobody,2,,,
```

- `children` names every child in the picture, with semicolons between them. Write `nobody` if there's none, since a blank leaves the picture out.
- `rating` is from 0 to 5 stars, and a blank is 0.
- Within a game, a burst is the pictures with the same `burst` label, or else those `taken` at most 2 seconds apart. A camera's `2026:05:02 10:15:03` works too.

**permissions.csv** has each family's answer. `guest` is optional, and marks a sibling or an opponent, who needs permission but is owed no share.

```csv
child,permission,guest
Ann,yes,
Bo,yes,
Cy,team only,
Di,no,
Little Sis,yes,yes
```

`yes`, `y` or `true` gives permission for every album, so **a yes includes the public.** `team` or `team only` is a yes for a team album and a no for a public one. Anything else, a blank or a missing row means no, and of several answers the strictest counts.

One row can answer for several children, as in `Ann; Bo,no,`. That's the same as a row for each, in that order, with the same `guest` cell. **Only a semicolon separates names,** so "Ann and Bo" is one child, and a no for it takes nothing of Ann's or Bo's out. If you type a list whose columns are separated by semicolons too, put such a cell in quotes, as a spreadsheet does.

Names are matched as they read, whatever their case, their invisible marks or their kind of space. The apostrophes ``' ‘ ’ ʼ ` ´ ʻ ′ ＇`` are all alike, as are the hyphens `- ‐ ‑ ‒ – — －`. The letters i, ı, İ and I are one, and accents on Greek letters don't count. **Any other difference makes another child,** so José isn't Jose, D'Andre isn't DAndre, and a no for Bo B takes nothing of Bo's out. Give two children whose names match different spellings, such as Sam B and Sam T, or Sıla B and Sila T.

**vetoes.csv** is optional, and has the pictures that a family wants left out. `file` is a picture's path or its copy's name, in any case. `allow` is optional too. If it says `team` or `team only`, the veto is just for public albums, and with anything else it's for every album.

```csv
file,allow
owls/001.jpg,
cubs-002.jpg,team
```

A veto covers that picture and every other shot of its burst. They all lack permission, even if they're pinned, and their children keep their shares. To free a shot from its neighbor's veto, give it a `burst` label of its own. Keep a vetoed picture's row in pictures.csv, since a veto that names no listed picture stops `fill`.

If there's no vetoes.csv, both commands stop for any file at the top of the season's folder whose name begins with `veto`, in any case, unless it's a listed picture. So Vetoes.csv and vetoes.xlsx are noticed, though their vetoes take nothing out until the list is saved as vetoes.csv. **A list isn't noticed** if it's in a subfolder, if its name begins otherwise, as my-vetoes.csv does, or if there's a real vetoes.csv beside it.

## A team album and a public one
Give each its own folder.

    fair-album fill season team --size 60 --audience team
    fair-album fill season public --size 40

With the lists above, Cy's picture and cubs/002.jpg can only be in the team's. Neither has owls/001.jpg, or owls/002.jpg from the same burst.

A new album is public unless you say `--audience team`, and so is any that was filled before there were audiences. An album remembers its audience and never changes it, even with `--fresh`. If you give the other one, `fill` makes the album's own withdrawals and then stops. A team album's summary begins with "For the team only."

**After a change to a list, each album needs its own fill.** Filling one takes nothing out of the other.

    fair-album fill season team
    fair-album fill season public

## Keeping the blurry pictures out
Both commands take `--min-rating`, from 0 to 5.

    fair-album fill season album --min-rating 3   # pick nothing with fewer than 3 stars
    fair-album fill season album --min-rating 0   # turn the minimum off

An album remembers its minimum, even with `--fresh`, until you give another. It's 0 for a new album unless you say, and for any that was filled before there were minimums.

A picture that's rated below the minimum isn't usable, even if that leaves a player or the album short, and a blank rating is 0. A revision removes its copy as `rated below 3`. The report counts the pictures that were left out for their rating, and says who `needs a lower --min-rating`. **A pin stays whatever its rating,** so unpin a picture if the minimum should apply to it.

A low rating isn't a family's no, so a `fill` that stops on a mistake takes nothing out for it, and keeps the earlier minimum.

## How it chooses
Pins go in first. Each player's *fair share* is the album's size divided by the number of players with permission, rounded down, and at least 1. The other picks aim, in this order, to:

1. show every player, and then give each their share, starting with whoever is furthest behind;
2. use no burst twice;
3. show players, and not just guests or scenery;
4. keep the players' counts close and the games even, weighed against the ratings.

It swaps pictures until no single swap helps, so the album is a good one, and not always the best possible. If a player is still short, it then tries every other choice of pictures for one that gives them more, and takes nothing from anyone's share. That search has a limit, and a player's note says if it was reached. A revision starts from the earlier picks, and replaces one only for permission, the minimum rating, size, fairness, bursts or games, and never just for a better rating.

The report lists what's removed, updated and added, each child's count and shortfall, the picks from each game, and what was left out. Its last note names what's hidden in the album, such as a photo editor's backups, which you have to check yourself. A child's *usable* pictures are those that have everyone's permission for this album and no veto, that meet the minimum rating or are pinned, and whose files were found and aren't empty.

## The album's folder
It holds the copies, named like owls-001.jpg, and a hidden record of them, .fair-album. A file is `fill`'s own only if the record has its name and a fingerprint of its bytes. So a copy that you edit becomes your file, which you'll have to move out, and one that you delete is made again. To change a picture, edit its original, and to drop it, veto it. Deleting its row drops it too, but another shot of its burst may take its place.

If an edited copy's picture loses its permission or its row, `fill` moves it to the folder set-aside in the season's folder. It replaces nothing there, so a second b.jpg becomes b-2.jpg. If a file without permission can't be taken out, `fill` names it and stops, and tries again the next time.

`fill` takes out pictures that have lost permission before it does anything else to the album, so they go even if it then has to stop, and it says which it took out. It stops if a rating, pinned, taken or guest cell is wrong, if a veto names no listed picture, if the veto list is misnamed, if you give the wrong audience, if the folder has a file that it didn't put there, one that a row names as an original or a copy that it can't read, or if the original of a pin or of a picture in the album is missing or empty. It also stops if two rows' files have the same bytes, and the album would have both, or would have one while the other names a child without permission or is vetoed, or if such a forbidden file can't be read. Any other mistake in a list stops it before it changes anything. If it's interrupted, run it again.

A forbidden file that can't be read stops both commands unless its size is known to differ from every pick's. The size isn't known if its folder can't be read or it's a link out of the season, so one of those stops any album that has a pick. **A missing or empty file is passed over,** and its duplicate can go in. A duplicate that's in the album already stays there while `fill` stops, until you veto it or list all its children.

A `fill` that stops after its withdrawals also names each copy that it leaves whose original has changed in any way, as in `b.jpg is out of date, and may show someone who was cropped out`. **That copy stays until a fill updates it,** so mend what stopped this one, and fill again. There's no such line if the original is missing, empty or unreadable, from a preview, or from a fill that's killed or stops before its withdrawals. Nor is there in an album whose record is too old to have fingerprints, where such a copy counts as edited.

## What's proved, and what's only tested
The proofs start from the command line, the lists and the album's record as they were read, and end at the calls that read, save and remove files. None says that a run ends.

They also take three things as given, which are only tested: **which spellings are the same child, which shots are one burst, and which rows are the same picture.** So a no under a spelling that isn't matched takes nothing out, and shows in the report as another child's. REVIEWS.md has known cases.

**Proved of the choice:**
- A picture is chosen only if its children are listed, and each one's family has answered and said nothing but yes. For a team album, team only counts as yes.
- A veto is matched to a listed picture with that path or copy's name, if there is one. Neither that picture nor any shot of its burst is chosen, unless the album is the team's and the veto allows that.
- No chosen picture is rated below the minimum, unless it's pinned. The minimum rules out no other picture.
- Every pinned picture with permission is chosen, whatever its rating. If one's file is missing, no album is chosen.
- The album has the size that was asked for, unless there are too few usable pictures or too many pins. No row is used twice, and no two pictures have the same name in the album.
- Every player gets their share, or all their usable pictures, if the album is large enough for the pins plus the rest of every player's full share. Without pins, it's enough that the size is at least the number of players.
- In a smaller album, a player with pictures left to use is short only if the album is full, and each picture in it is a pin or part of someone's share.
- Each child's count is the number of chosen pictures that they're in, and each shortfall is what a player lacks of the share. A successful `fill` reports on the same album that it wrote.

**Proved of the folder,** as it was when `fill` looked at it:
- `fill` deletes only its own copies and leftovers. A file is its copy only if the record has its name and the fingerprint of its bytes. A leftover is any file that's named like an unfinished save, such as .b.jpg.5e2e9db3f672e9bd.saving~.
- A file is set aside only if the record has its name, and its picture has lost its permission or its row. It replaces nothing there, and leaves the album only by being moved, or after being copied.
- A file that was found to be a row's original is neither deleted nor set aside. It keeps the album from being finished, as does any other file that isn't hidden and isn't `fill`'s to delete or set aside.
- Apart from such originals, every recorded file whose picture has lost its permission or its row is *withdrawn*, edited or not, and no other copy is. Each is deleted, set aside or noted as stuck, and the album isn't finished while one is stuck.
- Withdrawals come before any choosing. Only checking, opening and locking the folders, and reading the lists, the record and the album's files, can stop a fill sooner. Which problems stop it there is only tested.
- A picture is saved only under its own name, with the bytes that were read from its original. It's never empty, it replaces nothing, and the record has its fingerprint first. The only other file that's saved is the record.
- In a successful `fill`, each chosen picture was saved, or else its copy matched the original's fingerprint and was left in place. Every other copy was removed. Each copy that was saved again is on the list of updates.
- Withdrawals and picks are for the audience in the album's record, and that audience never changes. An album with no record is for the team only if that was asked for.
- A `fill`'s picks are for the minimum that was asked for, or else the record's, or else 0, and that minimum is saved with them. A withdrawal takes nothing out for its rating, and leaves the record's minimum as it was.
- No picture is added, and the album isn't finished, if another audience was asked for, a veto was matched to no picture or a misnamed veto list was found. The search for such a list comes after the withdrawals, and what it finds is only tested.
- Whatever stops a `fill` after its withdrawals, it then looks for copies that are out of date. Which ones it finds, and printing them, are only tested.
- A preview only reads and takes a lock.

**Only tested:**
- That a file without permission is stuck only if it can't be read, removed or moved, that the next fill tries it again, and what a fill that stops says about each.
- The names in set-aside, that it isn't the album, and that a preview lists the same changes as a fill.
- Which mistakes in a list hold up a withdrawal, that a vetoed burst is still found after a typo, and which reason for stopping comes first.
- That a preview uses the same audience and minimum as a fill, and that a vetoes.csv that can't be read isn't taken for an absent one.
- Reading the command line, and using the season's and the album's folders that it names.
- Reading the lists, including which cells say team, which children an answer names, matching names, making a copy's name, telling which files are hidden, finding missing or empty files and bursts, and printing the report.
- That no other choice of pictures has room for a player who is short. That's compared with every possible album, on generated seasons of 14 pictures, from the lists' text to the printed report. It may be false if the report says that there were too many choices to try.
- Finding which of the album's files a row leads to, and that a picture with two file names doesn't go in twice or against either row's permission or veto. It can if the forbidden row's file is missing or empty. Stopping for a forbidden file that can't be read is only tested too.
- What the report says about ratings, and that a minimum of 0 changes neither the picks nor the report.
- The spread across games and bursts, and that a revision with nothing new changes nothing.
- That different bytes have different fingerprints. They're 64-bit xxHash, which guards against accidents and not forgery.
- Reading the record back, dropping withdrawn pictures from it, and reading an older one that has no fingerprints, no audience or no minimum.
- What the file calls do, and so that the files on the disk match the report, and that no edit is lost. That's tested through generated revisions, kills, power cuts, a failing disk and two runs at once, and on a real folder of 2,000 pictures.

**Checked at run time:** the program reads only the season's and the album's folders, and writes only in the album's and in set-aside. An original is checked against the record as it's copied, and `fill` stops if it has changed.

Nothing checks that pictures.csv is right about who is in a picture, or notices a list or a file in the album that's changed by hand while `fill` is running. And each `fill` looks after just its own album, so **never put one album inside another, or use set-aside as an album.** Nothing keeps a team album's pictures out of a public album's folder if you do.
