# Reviews
Each review is of the program as it was then. Bugs 1, 3 and 6 have since been fixed, as have the gaps on a list called Vetoes.csv and on one no for two siblings. Bug 5's copy is now named by the fill that stops, and the owner has settled that a pin stays below the minimum rating. Bugs 2, 4 and 7, and the other gaps, are open.

## 2027-01-07, at 2574b99
All of this was seen in the built program.

**Tried:** odd CSV, names, times and options; links of each kind; an album inside the season, inside another album and on another disk; files that were cut short or replaced; 24 killed fills, each followed by two at once; and 2,000 generated fills with audiences, vetoes, pins and minimums, checked against a separate model of the usable pictures, counts and notes on ratings. `--min-rating` did as its ticket says. No preview of 350 seasons of up to 2,000 pictures took half a second. Files that can't be read for lack of access rights weren't tried.

### Bugs, worst first
Below, pictures.csv is headed `file,game,children,rating`, and each picture has its own bytes unless it says otherwise.

**1. A no is passed over if it has the same name in capitals, or with another apostrophe.**
- Input: the picture `a.jpg,Owls,Emre Yılmaz,5` and the answer `Emre Yılmaz,yes`. Run `fill season album --size 1`. Add the answer `EMRE YILMAZ,no`, and run `fill season album`.
- Right: a.jpg is taken out. README.md says that names match "whatever their case" and "their kind of space, apostrophe or hyphen", and that the strictest answer counts. See also rule 1 of NOTES.md.
- Seen: a.jpg stays, with "The album is finished." and exit code 0. The only sign is a second row in the table, EMRE YILMAZ, with "family said no" and no pictures.
- The same happens with `İpek` and `ipek`, and `Νίκος` and `ΝΙΚΟΣ`. It happens with `D'Andre` and ``D`Andre``, `D´Andre` (U+00B4), `D′Andre` (U+2032) or `D＇Andre` (U+FF07), with `Ka'iulani` and `Kaʻiulani` (U+02BB), and with `Mary-Jo` and `Mary－Jo` (U+FF0D).

**2. A team album can be filled inside a finished public one.**
- Input: the pictures `a.jpg,Owls,Ann,5` and `b.jpg,Owls,Bo,5`, and the answers `Ann,yes` and `Bo,team only`. Run `fill season album --size 2`, and then `fill season album/team --size 2 --audience team`.
- Right: Bo's picture doesn't get into the public album's folder. Rule 7 says that it never does, "whichever options I give or forget".
- Seen: both fills say "The album is finished.", with no warning, and album/team/b.jpg goes to whoever is given the public album. Only a later fill of the public album stops, to say that `team` has to be moved out.
- Likewise, if one album's folder is season/set-aside, a fill of another album moves its edited copies without permission into that finished album.

**3. A vetoed picture goes in under its other name, if the vetoed row is a link out of the season.**
- Input: the pictures `a.jpg,Owls,Ann,5` and `fav.jpg,Owls,Ann,5`, the answer `Ann,yes`, and a veto of fav.jpg. That file is a link to ../camera/a.jpg, which has the same bytes as a.jpg. Run `fill season album --size 1`.
- Right: the fill stops. NOTES.md says that it does when a chosen picture has a vetoed one's bytes, and that a path can't leave the season by a link. It does stop if the link stays inside, or if the row isn't vetoed.
- Seen: a.jpg is copied, with "Left out 1 picture because of vetoes.", "The album is finished." and exit code 0. Standard error has a line about a denied link and package.stet, which names no picture. A link to ../season/a.jpg does the same.

**4. A revision replaces a pick for a reason that README.md rules out.** This is minor, and it may be the sentence that's wrong.
- Input: the pictures `a.jpg,Owls,Ann; Bo,5` and `b.jpg,Owls,nobody,5`, and a yes for both children. Run `fill season album --size 2`, which leaves nobody short. Add `c.jpg,Owls,Ann,0`, and run `fill season album`.
- Right: no change. A revision replaces a pick "only for permission, the minimum rating, size, fairness, bursts or games", and none of those applies.
- Seen: b.jpg is removed "to make room" for c.jpg, which has no stars. The counts go from 1 and 1 to 2 and 1.

### For the owner to decide
These follow the rules as they're written, but could hurt someone. Each ended with "The album is finished." unless it says otherwise.

A picture is shared against a family's wish:
- **A no under another name**, such as `Bo B,no` after `Bo,yes`, takes nothing out. It's only a row in the table. Should a no that matches no picture stop a fill?
- **A list called Vetoes.csv** is ignored without a word, on a disk where case matters.
- **Ditto marks typed in a text editor hide a row.** With the heading `file,note`, the lines `a.jpg,"` and `b.jpg,"` are one row of valid CSV, so b.jpg isn't vetoed. A no in permissions.csv can be lost in the same way.
- **Freeing one shot from a veto can free others.** With shots at 10:15:01, :03 and :05 and the first vetoed, giving the second its own `burst` label lets in the third too.
- **A veto of a duplicate**, such as one in a folder of favorites, doesn't cover the burst of the other row with those bytes, so the next shot can go in. And if that other row is in the album, the fill stops but leaves its copy there. Deleting the duplicate's file then lets the album finish with it.
- **A no that's saved during a fill** isn't applied until the next one.
- **A hidden backup** of a withdrawn picture stays in the album. The report names the hidden folder.

A picture or a pick is lost:
- **An original that's cut short** replaces its good copy, which may be the last. It's listed as an update.
- **A veto or a no removes the last copy** of a picture whose original is missing, or is a link that leads out of the season to that copy.
- **Giving the wrong season** for an album replaces all of its copies, and forgets its picks.

The album isn't what was hoped for:
- **A pin stays below the minimum rating.** This is the open question in NOTES.md.
- **A fill that fails while copying**, as on a name that's too long for the disk, exits with 1 but has already removed the low-rated copies and saved the new minimum.
- **The search for room gave up** in 50 of 200 seasons that were made very tight with pins. The report said so. Whether those had room wasn't checked.

## 2027-01-07, at e7eb634
A second look at the same code, where the review above didn't go. Its four bugs aren't repeated. All of this was seen in the built program.

**Tried:** lists, originals, copies, the record and folders that can't be read or written; a write that fails partway; 35 odd file names; odd spellings of the two folders' paths; pipes, link loops and names that aren't UTF-8 in the album; repeated headings, other line endings and years from 1 to 9999; and a file of 2 GB. Also 10,000 small generated revisions, compared with every possible album, and about 4,000 of up to 2,000 pictures. None of the small ones broke rule 4, the large ones' counts were right, and filling again never changed a pick. A fill of 1,500 from 10,000 pictures with 700 pins was the slowest, at 4 seconds. A disk that ignores case wasn't tried.

### Bugs, worst first
Below, pictures.csv is headed `file,game,children,rating`, and each picture has its own bytes unless it says otherwise.

**5. A child who was cropped out after a no stays in the album, unmentioned, if the fill stops.**
- Input: the pictures `a.jpg,Owls,Ann,5` and `b.jpg,Owls,Ann; Bo,5`, and a yes for both children. Run `fill season album --size 2`. Change Bo to no, crop him out of season/b.jpg, and take his name off its row. Mistype a.jpg's rating as 4.5, and run `fill season album`.
- Right: the old copy, which shows Bo, is taken out, or the fill says that it couldn't be. That's rule 1, and README.md says that such pictures "go even if it then has to stop". It also says that the way to change a picture is to edit its original.
- Seen: album/b.jpg still has the uncropped bytes. The fill exits with 1, naming the rating and saying not to share the album, with no word about b.jpg. An album that's already shared goes on showing Bo until a later fill gets further.
- The same happens with good ratings and a stray notes.txt in the album.

**6. A picture of a child whose family said no goes in under its other name, if the forbidden file can't be read.**
- Input: the pictures `a.jpg,Owls,Ann,5` and `fav/b.jpg,Owls,Ann; Bo,5`, with the same bytes, and the answers `Ann,yes` and `Bo,no`. Run `chmod 0 season/fav/b.jpg`, and then `fill season album --size 2`, without root's right to read every file.
- Right: the fill stops, as it does while that file can be read. NOTES.md excuses only a row whose original is missing, and README.md adds only a link out of the season.
- Seen: a.jpg is copied, with "The album is finished." and exit code 0. Nothing mentions fav/b.jpg, and unlike in bug 3, standard error is empty.
- The same happens if the folder fav can't be read, or if the unreadable file's row is vetoed.

**7. A revision can swap good picks for worse ones that show the very same players.** This is minor and rare.
- Input: a yes for Ann, Bo, Cy, Di, Ed, Flo, Gus, Hal and Ivy, and the first eight of these pictures. Run `fill season album --size 4`, which picks c, e, g and h. Add the last two rows, and run `fill season album`.

  ```csv
  a.jpg,Owls,Cy; Ed,1
  b.jpg,Owls,Flo,3
  c.jpg,Owls,Gus,5
  d.jpg,Owls,Cy,4
  e.jpg,Owls,Bo,5
  f.jpg,Owls,Ann; Bo; Di,0
  g.jpg,Owls,Ann; Cy; Di,5
  h.jpg,Owls,Ed; Hal,2
  i.jpg,Owls,Gus; Hal,2
  j.jpg,Owls,Ed; Ivy,3
  ```
- Right: i and j replace c and h, to show Ivy, and e and g stay. README.md says that a revision replaces a pick "only for permission, the minimum rating, size, fairness, bursts or games".
- Seen: e and g, with 5 stars each, are also removed "to make room", for d and f, with 4 stars and none. Both pairs show Ann, Bo, Cy and Di once each, in the one game and with no bursts.
- Such a swap was in 4 of the large revisions. One came of adding a single pin to an album of 120.

### For the owner to decide
These follow the rules as they're written, but could hurt someone.

- **A no that's typed as `Bo,no` under the heading `child,permission,guest`** lacks a last comma, so the fill stops before it takes anything out. It names the line, but Bo stays in the album. A veto without its `allow` cell is refused too. Should a short row's missing cells count as blank?
- **A child who is named in the next column isn't checked.** With `children` followed by `burst`, a Bo who is typed one cell too far becomes a burst's label, and the album is finished with him in it despite his no. Under a heading such as `children 2` he goes in too, with only "Ignored the column".
- **One no for two siblings**, written `Ann; Bo,no` as in pictures.csv, doesn't undo their earlier yeses. It's taken for a third child's, and the album is finished.
- **A list that's cut short is believed.** If `children` is the last column and `Ann; Bo` is cut to `Ann`, Bo stays in a finished album despite his no. A permissions.csv with only its heading empties the album.
- **An album that has lost its hidden record**, as when only its visible files are moved, gets no withdrawals. The fill stops and says to move its files out, but not that any lacks permission.
- **A guest's second answer makes them a player** if its `guest` cell is blank, and a player's picture can be removed to give them a share. Neither README.md nor NOTES.md says so.
- **One new pin can replace most of a small album.** With 15 players and a size of 12, a pin took out 6 picks where 4 would have done. With 30 players it took out 11 of the 12.
