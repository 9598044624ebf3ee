# fair-album

fair-album is a command for the volunteer who makes a youth team's season album. You give it the season's pictures, a list of who is in each, and each family's answer about sharing. It copies an album of the size that you ask for into a folder, gives every player a fair showing, and leaves out any picture of a child whose family hasn't said yes. When a family changes its mind, you run it again.

## A first album
From the top of this project, build the program and move to an empty folder.

```sh
stet build -o tmp/fair-album
export PATH="$PWD/tmp:$PATH"
cd "$(mktemp -d)"
```

Make a season of four pictures and two lists, and fill an album of three. The program copies files without looking at what they show, so a line of text will do for each picture.

```sh
mkdir -p season/owls season/cubs
for file in owls/001 owls/002 cubs/001 cubs/002; do
  echo "picture $file" > season/$file.jpg
done

cat > season/pictures.csv <<END
file,game,children,rating
owls/001.jpg,Owls,Ann,5
owls/002.jpg,Owls,Bo,4
cubs/001.jpg,Cubs,Cy,3
cubs/002.jpg,Cubs,Ann,2
END

cat > season/permissions.csv <<END
child,permission
Ann,yes
Bo,yes
Cy,yes
END

fair-album fill season album --size 3
```

It copies the picks into the folder album, and prints this report.

```text
add  owls-001.jpg  5/5  Ann
add  owls-002.jpg  4/5  Bo
add  cubs-001.jpg  3/5  Cy

Album: 3 pictures, from 4 usable of 4 listed.
Fair share: 1 picture each. Nobody is short.

Child  In album  Short by  Usable  Listed  Note
Ann           1         0       2       2
Bo            1         0       1       1
Cy            1         0       1       1

Game  In album
Owls         2
Cubs         1

The album is finished.
```

Now Bo's family says no. Add their answer, and fill the album again.

```sh
echo "Bo,no" >> season/permissions.csv
fair-album fill season album
```

His picture comes out, another takes its place, and the album keeps its size.

```text
remove  owls-002.jpg  no longer permitted or listed
add     cubs-002.jpg  2/5  Ann

Album: 3 pictures, from 3 usable of 4 listed.
Fair share: 1 picture each. Nobody is short.

Child  In album  Short by  Usable  Listed  Note
Ann           2         0       2       2
Bo            0         -       0       1  family said no
Cy            1         0       1       1

Game  In album
Owls         1
Cubs         2

The album is finished.
```

## The commands
Both commands take the season's folder and then the album's.

    fair-album preview season album --size 60   # show the picks and counts, and change nothing
    fair-album fill season album --size 60      # copy the pictures into the folder album
    fair-album fill season album                # revise it, after a list has changed
    fair-album fill season album --fresh        # choose again, ignoring the earlier picks

A command exits with 0 if it finished, even with a player short, with 1 if it had to stop, and with 2 for a wrong command line. **Share the album only after `fill` says that it's finished.**

## The season's folder
The season's folder holds the pictures, in subfolders if you like, and two or three lists, saved from a spreadsheet as "CSV UTF-8".

**pictures.csv** has a row for each picture. The last three columns are optional.

```csv
file,game,children,rating,pinned,burst,taken
owls/001.jpg,Owls,Ann,5,,,2026-05-02 10:15:03
owls/002.jpg,Owls,Ann,4,,,2026-05-02 10:15:04
owls/003.jpg,Owls,Ann; Bo,3,yes,,
cubs/001.jpg,Cubs,Bo; Cy,5,,,
cubs/002.jpg,Cubs,Bo; Little Sis,4,,slide,
cubs/003.jpg,Cubs,nobody,2,,,
```

- `children` names every child in the picture, with semicolons between them. Write `nobody` if there's none, since a blank leaves the picture out. **A child who is named in any other column isn't checked,** so a name that's typed one cell too far can go in against a no.
- `rating` is from 0 to 5 stars, and a blank is 0.
- Within a game, a burst is the pictures with the same `burst` label, or else those `taken` at most 2 seconds apart. A camera's `2026:05:02 10:15:03` works too.

**permissions.csv** has each family's answer. `guest` is optional, and marks a sibling or an opponent, who needs permission but is owed no share. Mark each of a guest's rows, since **a second answer with a blank `guest` makes the child a player.**

```csv
child,permission,guest
Ann,yes,
Bo,yes,
Cy,team only,
Di,no,
Little Sis,yes,yes
```

`yes`, `y` or `true` gives permission for every album, so **a yes includes the public.** `team` or `team only` is a yes for a team album and a no for a public one. Anything else, a blank or a missing row means no, and of several answers the strictest counts. Give every row all its commas, as in `Di,no,`, since a row with too few cells stops a fill before it takes anything out.

One row can answer for several children, as in `Ann; Bo,no,`. That's the same as a row for each, in that order, with the same `guest` cell. **Only a semicolon separates names,** so "Ann and Bo" is one child, and a no for it takes nothing of Ann's or Bo's out. If you type a list whose columns are separated by semicolons too, put such a cell in quotes, as a spreadsheet does.

Names are matched as they read, whatever their case, their invisible marks or their kind of space. The apostrophes ``' ‘ ’ ʼ ` ´ ʻ ′ ＇`` are all alike, as are the hyphens `- ‐ ‑ ‒ – — －`. The letters i, ı, İ and I are one, and accents on Greek letters don't count. **Any other difference makes another child,** so José isn't Jose, D'Andre isn't DAndre, and a no for Bo B takes nothing of Bo's out. Give two children whose names match different spellings, such as Sam B and Sam T, or Sıla B and Sila T.

**vetoes.csv** is optional, and has the pictures that a family wants left out. `file` is a picture's path or its copy's name, in any case. `allow` is optional too. If it says `team` or `team only`, the veto is just for public albums, and with anything else it's for every album.

```csv
file,allow
owls/001.jpg,
cubs-002.jpg,team
```

A veto covers that picture and every other shot of its burst. They all lack permission, even if they're pinned, and their children keep their shares. To free a shot from its neighbor's veto, give it a `burst` label of its own. Keep a vetoed picture's row in pictures.csv, since a veto that names no listed picture stops `fill`.

If there's no vetoes.csv, both commands stop for any file at the top of the season's folder whose name begins with `veto`, in any case, unless it's a listed picture. So Vetoes.csv and vetoes.xlsx are noticed, though their vetoes take nothing out until the list is saved as vetoes.csv. **A list isn't noticed** if it's in a subfolder, if its name begins otherwise, as my-vetoes.csv does, or if there's a real vetoes.csv beside it.

## A team album and a public one
Give each album its own folder. **Never put one album inside another, or use set-aside as an album,** since each `fill` looks after just its own, and nothing would keep the team's pictures out of the public's folder.

    fair-album fill season team --size 60 --audience team
    fair-album fill season public --size 40

With the three lists in the last section, Cy's picture and cubs/002.jpg can only be in the team's. Neither has owls/001.jpg, or owls/002.jpg from the same burst.

A new album is public unless you say `--audience team`, and so is any that was filled before there were audiences. An album remembers its audience and never changes it, even with `--fresh`. If you give the other one, `fill` makes the album's own withdrawals and then stops. A team album's summary begins with "For the team only."

**After a change to a list, each album needs its own fill.** Filling one takes nothing out of the other.

    fair-album fill season team
    fair-album fill season public

## Keeping the blurry pictures out
Both commands take `--min-rating`, from 0 to 5.

    fair-album fill season album --min-rating 3   # pick nothing with fewer than 3 stars
    fair-album fill season album --min-rating 0   # turn the minimum off

An album remembers its minimum, even with `--fresh`, until you give another. It's 0 for a new album unless you say, and for any that was filled before there were minimums.

A picture that's rated below the minimum isn't usable, even if that leaves a player or the album short, and a blank rating is 0. A revision removes its copy as `rated below 3`. The report counts the pictures that were left out for their rating, and says who `needs a lower --min-rating`. **A pin stays whatever its rating,** so unpin a picture if the minimum should apply to it.

A low rating isn't a family's no, so a `fill` that stops on a mistake takes nothing out for it, and keeps the earlier minimum.

## How it chooses
Pins go in first. Each player's *fair share* is the album's size divided by the number of players with permission, rounded down, and at least 1. The other picks aim, in this order, to:

1. show every player, and then give each their share, starting with whoever is furthest behind;
2. use no burst twice, unless a player's share needs it;
3. show players, and not just guests or scenery;
4. keep the players' counts close and the games even, weighed against the ratings.

It swaps pictures until no single swap helps, so the album is a good one, and not always the best possible. If a player is still short, it then tries every other choice of pictures for one that gives them more, and takes nothing from anyone's share. That search has a limit, and a player's note says if it was reached.

A revision starts from the earlier picks, and a better rating alone is no reason for it to change one. It drops a pick that's no longer usable or no longer fits, and replaces one if that serves a pin or the aims above, so a picture of nobody can give way to a player's. When it makes room for a player who is short, it can replace other picks too, even with poorer ones. Run `preview` first to see what would change.

The report lists what's removed, updated and added, each child's count and shortfall, the picks from each game, and what was left out. Its last note names what's hidden in the album, such as a photo editor's backups, which you have to check yourself. A child's *usable* pictures are those that have everyone's permission for this album and no veto, that meet the minimum rating or are pinned, and whose files were found and aren't empty.

## The album's folder
The album's folder holds the copies, named like owls-001.jpg, and a hidden record of them, .fair-album. A file is `fill`'s own only if the record has its name and a fingerprint of its bytes. So a copy that you edit becomes your file, which you'll have to move out, and one that you delete is made again. To change a picture, edit its original, and to drop it, veto it. Deleting its row drops it too, but another shot of its burst may take its place.

Keep the record with the pictures if you move the album. **An album that has lost its record gets no withdrawals.** `fill` stops and says to move its files out, but not that any of them lacks permission.

If an edited copy's picture loses its permission or its row, `fill` moves it to the folder set-aside in the season's folder. It replaces nothing there, so a second b.jpg becomes b-2.jpg. If a file without permission can't be taken out, `fill` names it and stops, and tries again the next time.

## When a fill stops
A fill that stops gives one reason, and warns you not to share the album. Mend what it names, and run it again. If a fill is interrupted, just run it again. A preview stops for the same reasons, as far as it can tell without copying or moving anything.

`fill` first *withdraws* the pictures that have lost permission, which means that it takes them out of the album. They go even if it then has to stop, and it says which it took out. It stops after the withdrawals in these cases:

- A rating, pinned, taken or guest cell is wrong.
- A veto names no listed picture, or the veto list is misnamed.
- You gave another audience than the album's.
- The album's folder has a copy that can't be read, a file that a row names as an original, a file without permission that couldn't be taken out, or a file that `fill` didn't put there.
- The original of a picture in the album, or of a pin, is missing or empty.
- An original that the album may need can't be read.
- The album is new, and you gave no `--size`.
- Two rows' files have the same bytes, and the album would have both, or would have one while the other is *forbidden*. A row is forbidden if it's vetoed or names a child without permission.
- A forbidden row's file can't be read, and so may be the same as a pick.

**Any other mistake in a list holds up the withdrawals,** since it may be about who is in a picture or what a family said. The fill then changes nothing, and a picture that has lost permission stays until you mend the list. A row with too few cells is such a mistake, even if it plainly says `Bo,no`. A damaged record holds up the withdrawals too.

A forbidden file that can't be read stops both commands unless its size is known to differ from every pick's. The size isn't known if its folder can't be read or it's a link out of the season, so one of those stops any album that has a pick. **A missing or empty file is passed over,** and its duplicate can go in. A duplicate that's in the album already stays there while `fill` stops, until you veto it or list all its children.

A `fill` that stops after its withdrawals also names each copy that it leaves whose original has changed in any way, as in `b.jpg is out of date, and may show someone who was cropped out`. **That copy stays until a fill updates it,** so mend what stopped this one, and fill again. There's no such line if the original is missing, empty or unreadable, from a preview, or from a fill that's killed or stops before its withdrawals. Nor is there in an album whose record is too old to have fingerprints, where such a copy counts as edited.

## What's proved, and what's only tested
The proofs start from the command line, the lists and the album's record as they were read, and end at the calls that read, save and remove files. None says that a run ends.

They also take three things as given, which are only tested: **which spellings are the same child, which shots are one burst, and which rows are the same picture.** So a no under a spelling that isn't matched takes nothing out, and shows in the report as another child's.

### Proved of the choice
- A picture is chosen only if its children are listed, and each one's family has answered and said nothing but yes. For a team album, team only counts as yes.
- A veto is matched to a listed picture with that path or copy's name, if there is one. Neither that picture nor any shot of its burst is chosen, unless the album is the team's and the veto allows that.
- No chosen picture is rated below the minimum, unless it's pinned. The minimum rules out no other picture.
- Every pinned picture with permission is chosen, whatever its rating. If one's file is missing, no album is chosen.
- The album has the size that was asked for, unless there are too few usable pictures or too many pins. No row is used twice, and no two pictures have the same name in the album.
- Every player gets their share, or all their usable pictures, if the album is large enough for the pins plus the rest of every player's full share. Without pins, it's enough that the size is at least the number of players.
- In a smaller album, a player with pictures left to use is short only if the album is full, and each picture in it is a pin or part of someone's share.
- Each child's count is the number of chosen pictures that they're in, and each shortfall is what a player lacks of the share. A successful `fill` reports on the same album that it wrote.

### Proved of the album's folder
These are about the folder as it was when `fill` looked at it.

- `fill` deletes only its own copies and leftovers. A file is its copy only if the record has its name and the fingerprint of its bytes. A leftover is any file that's named like an unfinished save, such as .b.jpg.5e2e9db3f672e9bd.saving~.
- A file is set aside only if the record has its name, and its picture has lost its permission or its row. It replaces nothing there, and leaves the album only by being moved, or after being copied.
- A file that was found to be a row's original is neither deleted nor set aside. It keeps the album from being finished, as does any other file that isn't hidden and isn't `fill`'s to delete or set aside.
- Apart from such originals, every recorded file whose picture has lost its permission or its row is withdrawn, edited or not, and no other copy is. Each is deleted, set aside or noted as stuck, and the album isn't finished while one is stuck.
- Withdrawals come before any choosing. Only checking, opening and locking the folders, and reading the lists, the record and the album's files, can stop a fill sooner. Which problems stop it there is only tested.
- A picture is saved only under its own name, with the bytes that were read from its original. It's never empty, it replaces nothing, and the record has its fingerprint first. The only other file that's saved is the record.
- In a successful `fill`, each chosen picture was saved, or else its copy matched the original's fingerprint and was left in place. Every other copy was removed. Each copy that was saved again is on the list of updates.
- Withdrawals and picks are for the audience in the album's record, and that audience never changes. An album with no record is for the team only if that was asked for.
- A `fill`'s picks are for the minimum that was asked for, or else the record's, or else 0, and that minimum is saved with them. A withdrawal takes nothing out for its rating, and leaves the record's minimum as it was.
- No picture is added, and the album isn't finished, if another audience was asked for, a veto was matched to no picture or a misnamed veto list was found. The search for such a list comes after the withdrawals, and what it finds is only tested.
- Whatever stops a `fill` after its withdrawals, it then looks for copies that are out of date. Which ones it finds, and printing them, are only tested.
- A preview only reads and takes a lock.

### Only tested
Tests check the following, but no proof does.

- The command line is read rightly, and the folders that it names are the ones that are used.
- The lists are read rightly. That includes which cells say team, which children an answer names, which names match and which shots are a burst. A vetoes.csv that can't be read isn't taken for an absent one.
- Copies get the right names, hidden files and missing or empty ones are recognized, and the report is printed as it should be, including what it says about ratings.
- Only the mistakes in a list that this page names let the withdrawals go ahead, a vetoed burst is still found after a typo, and the reasons for stopping come in a fixed order.
- A file without permission is stuck only if it can't be read, removed or moved. A fill that stops says so, and the next one tries it again.
- A file gets the right name in set-aside, and nothing is moved there if that's the album.
- A preview uses the same audience and minimum as a fill, and lists the same changes.
- No other choice of pictures has room for a player who is short. That's compared with every possible album, on generated seasons of 14 pictures, from the lists' text to the printed report. It may be false if the report says that there were too many choices to try.
- The picks are spread across games and bursts, a revision with nothing new changes nothing, and a minimum of 0 changes neither the picks nor the report.
- The album's files that a row leads to are found.
- A picture with two file names doesn't go in twice, or against either row's permission or veto, unless the forbidden row's file is missing or empty. A forbidden file that can't be read stops the album.
- Different bytes have different fingerprints. They're 64-bit xxHash, which guards against accidents and not forgery.
- The record is read back as it was saved, and withdrawn pictures are dropped from it. An older one is read too, though it has no fingerprints, no audience or no minimum.
- The file calls do what they should, so the files on the disk match the report, and no edit is lost. That's tested through generated revisions, kills, power cuts, a failing disk and two runs at once, and on a real folder of 2,000 pictures.

### Checked at run time
The program reads only the season's and the album's folders, and writes only in the album's and in set-aside. An original is checked against the record as it's copied, and `fill` stops if it has changed.

### Not checked
Nothing checks that pictures.csv is right about who is in a picture, or that a list or an original was saved whole. Nothing notices a list or a file in the album that's changed by hand while `fill` is running.

## For programmers
`stet prove` proves the claims, and `stet test --scripts` runs the tests. NOTES.md has the rules that must always hold, and the finer ones that this page leaves out.

Start reading at src/commands.stet, which runs both commands. The folder src/album_folder has the code that reads and changes an album. The tests that run the whole program are in src/main.tests and in src/scenes, which has a file for each subject, and test/season.py runs the built program on 2,000 pictures.
