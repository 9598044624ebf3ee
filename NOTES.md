# Notes

## Open questions
None.

## Rules that must always hold
1. No finished album has a picture that a veto for that album covers, or one of my child unless I said yes for its audience, whichever options are given or forgotten. No answer is a no, and so is team only for a public album. An answer counts for every child whom it names, and for no other. My wish isn't hidden by a misnamed veto list, a name's capitals, apostrophe or hyphen, a copy that's out of date or a forbidden file that can't be read.
2. If I change my mind, the next fill takes the pictures out, edited or not, or says that it couldn't. No stop for one of the things that could hide my wish under rule 1 holds that up.
3. A picture that I pinned stays in whatever its rating, unless it lacks permission.
4. The count that I'm shown for each player is the number of pictures of them in the finished album.
5. No player goes short of a fair share while there's a usable picture of them and room for it.
6. The album has as many pictures as I asked for, if enough are usable, and none of them twice.
7. The command never picks a picture for me that's rated below the album's minimum, even if that leaves a player or the album short. A pin is my own pick.
8. My originals are never changed, and no bytes of mine are lost, even if a fill is cut off. A file that the command didn't put in the album stays there, except that an edited copy without permission moves to set-aside. Nothing else in the season's folder is written to, apart from an album that's inside it. A preview changes nothing at all.

These limits apply to them:
- Each fill looks after just its own album. If one album is inside another, or set-aside is used as an album, a picture can get into a finished album's folder against rule 1.
- README.md says which veto lists, spellings, old copies and duplicates go unnoticed under rule 1, and what holds up a withdrawal under rule 2.
- The search for room for a player who is short has a limit. If it's reached, rule 5 may not hold, and the report says that there were too many choices to try.
- What's changed by hand while a fill is running isn't noticed until the next run. An answer or a veto saved then isn't applied, a file added then isn't counted, and a file saved over a copy may be removed, against rules 1, 2, 4 and 8.

## Other rules
A picture *lacks permission* if a child in it does, if a veto covers it or if its children aren't listed.

### The lists
- A list is refused if a cell has no column heading, if an answer has no child's name, or if two rows' pictures would have the same name in the album, ignoring case. So is a vetoes.csv that has no heading, is a folder or is a link to nothing.
- A column that isn't known is ignored, and the report says so. A wholly blank row is skipped.
- Headings, games and burst labels are matched as names are.
- A picture's path is relative to the season's folder, with `/` between its parts. It can't leave that folder, even by a link, or name a hidden file.
- Team is stricter than yes, and a no, a blank or an odd answer is stricter than team, whatever their order. Among those last three, the child's note is for the earliest row.
- A child who is in a picture but not in permissions.csv is reported as having no answer. An answer that matches no picture doesn't stop a fill, and its child is reported with no pictures listed.
- Of several vetoes the strictest counts, and none grants permission.
- A veto's file is a whole path, which may begin with `./`, or a whole copy's name. It's matched as file names are, and not as children's names are.
- A veto that names no listed picture stops a fill even if it's only for the other audience. So does a blank file in a row that has any other cell.
- In the search for a misnamed veto list, a link to a folder is a folder, and a link to nothing or out of the season is a file. A listed picture is known by its name, ignoring case. If there's no vetoes.csv and the season's folder can't be listed, that stops both commands at the same point.

### The choice and the report
- If there are more pins than the album has room for, they all stay, the album is larger than was asked, and the report says so.
- There's room for a player who is short if some album of this size, with the same pins, has more of them and takes nothing from anyone's share.
- The same lists and the same earlier album always give the same picks.
- An original with no bytes counts as missing, everywhere. A listed picture whose file is missing is passed over with a note, unless it's pinned or already in the album. It gets that note even if it's rated below the minimum, and then isn't counted in the one on ratings. Nor is a pin.
- A picture that's rated below the minimum still has permission. So its edited copy stops a fill and isn't set aside, and so does its copy if the original is missing. Its rating says nothing about the rest of its burst, or about the same bytes under another name.
- The note on vetoes counts the listed pictures that would otherwise have permission for this album, whether or not their files are there.
- A copy that stays in the album, and whose original has changed, is listed as an update by both commands. Updates are in the order of pictures.csv, as additions are.

### The album's folder
- The album's folder may be inside the season's, but not the other way around. A file in the album that a row leads to, by its path or by a link, is an original. It's never removed, even without permission.
- Hidden files, Thumbs.db and desktop.ini are left alone, and don't stop a fill. The report names them in byte order and five at most, apart from the command's own files, .DS_Store and desktop.ini.
- An album's audience is fixed once a fill has saved its record, even if that fill is cut off or the album is later emptied.
- An album's size and minimum change when a fill saves its new picks in the record. That's after the removals and before the copying, so a fill that's cut off or fails while copying has the new ones. A minimum of 0 isn't written.
- The record says nothing about children, answers or vetoes. A withdrawn picture leaves it even if the fill then stops, unless the disk fails or the file is stuck.
- An edited copy is any file with a recorded copy's name and other bytes, so one that was saved over a copy counts too. If the record is too old to have fingerprints, it's any such file that doesn't match the original of a listed picture.
- An unedited copy without permission is removed even if its original is missing, and so it may be the last one.
- An edited copy without permission keeps its name in set-aside, or else gets the first free one of b-2.jpg, b-3.jpg and so on. A path that a row names isn't free, even if its file is missing.
- Nothing is moved if set-aside is the album, a file or a link. From another disk, an edited copy is copied and then removed, so a fill that fails in between may leave it in set-aside twice.
- A file without permission that can't be read, removed or set aside is stuck. The other withdrawals go ahead, and the fill then stops, with a line that says that the file lacks permission, and why it's stuck.
- Two runs on one album take turns.

### Stops
- A run gives one reason for stopping. A mistake in a list that holds up the withdrawals comes before any other. After them, the reason is the first of these:
  1. a bad taken, rating, pinned or guest cell, and then a veto that names no picture, and then a misnamed veto list;
  2. the wrong audience;
  3. a copy that can't be read, and then one that a row leads to, a stuck file, and any other file that isn't the command's;
  4. a picture with permission whose path can't be followed, and then a missing original of a picture in the album;
  5. a new album with no size, and then a missing pin;
  6. two rows with the same bytes, and then a forbidden file that can't be read.
- For the withdrawals, a bad taken cell counts as blank, and the other times still make bursts. An odd answer, such as "maybe", isn't a mistake but a no.
- A fill that withdraws pictures and then stops says "took out" and each name, in the names' order, on standard error before the reason. One that's killed, even by Ctrl-C, says nothing.
- The lines on copies that are out of date also cover one that was edited, can't be read or is stuck, unless it's known to have its original's new bytes.
- In the search for duplicates, a resized or edited version counts as another picture, and a vetoed row counts even with its children blank. The forbidden files that can't be read are named in order, five at most. A link out of the season is one even if it leads to nothing, and a loop of links counts as missing.
- A preview may miss a new pick's unreadable original, a read-only folder or a name that's too long for the disk.
