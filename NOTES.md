# Notes

## Open questions
- **Should the last copy of a picture be set aside when it loses permission?** If its original is missing or empty, an unedited copy may be all that's left of it. It's removed all the same, since it's the command's own file, and only edited copies are set aside.
- **Should a file that a row leads to be named when a typo stops the same fill?** It isn't until the typo is mended, since a fill gives one reason for stopping. The fill does say not to share the album.

## Rules that must always hold
1. My child is in no picture of the album unless I said yes. If I didn't answer, that's a no, and if I change my mind, the next fill takes the pictures out, edited or not, or says that it couldn't.
2. A picture that I pinned stays in, unless a child in it lacks permission.
3. The count that I'm shown for each player is the number of pictures of them in the finished album.
4. No player goes short of a fair share while there's a picture of them to use and room for it.
5. The album has as many pictures as I asked for, if there are enough, and none of them twice.
6. My originals are never changed, and no bytes of mine are lost, even if a fill is cut off. A file that the command didn't put in the album stays there, except that an edited copy without permission moves to set-aside. Nothing else in the season's folder is written to, apart from an album that's inside it. A preview changes nothing at all.

Two limits apply to them:
- The search for room for a player who is short has a limit. If it's reached, rule 4 may not hold, and the report says that there were too many choices to try.
- What's changed by hand while a fill is running isn't noticed until the next run. An answer saved then isn't applied, a file added then isn't counted, and a file saved over a copy may be removed, against rules 1, 3 and 6.

## Other rules
- If there are more pins than the album has room for, they all stay, the album is larger than was asked, and the report says so.
- A child with several answers has permission only if all of them are yes. A later yes doesn't override an earlier no or a blank.
- A picture whose children nobody has listed is left out, since it may show anyone.
- A shortfall is the pictures that a player lacks of a fair share, which is the album's size divided among the players who have permission.
- There's room for a player who is short if some album of this size, with the same pins, has more of them and takes nothing from anyone's share.
- A fair share matters more than avoiding a burst. A player whose only pictures are from one burst gets several of them.
- A file that's added to the album by hand is never removed. Nobody has said who is in it, so the album isn't finished until it's moved out.
- If two rows' files have the same bytes, the command stops when both are chosen, or when one is and the other's row names a child without permission. A resized or edited version counts as another picture.
- A no that matches no picture doesn't stop a fill. If the pictures say Cy, and the answers are "Cy, yes" and "Cyrus, no", Cy stays in, and the report shows Cyrus with no pictures listed.
- A bad rating, pinned, taken or guest cell stops a fill after its withdrawals. Any other mistake in either list stops it before it changes anything, and is the one that's reported if there are both kinds. An odd answer, such as "maybe", isn't a mistake but a no.
- A fill that withdraws pictures and then stops says "took out" and each name, in the names' order, on standard error before the reason. One that's killed, even by Ctrl-C, says nothing.
- A list is refused if a cell has no column heading, if an answer has no child's name, or if two rows' pictures would have the same name in the album, ignoring case.
- A picture's path is relative to the season's folder, with `/` between its parts. It can't leave that folder, even by a link, or name a hidden file.
- Headings, games and burst labels are matched as names are.
- A column that isn't known is ignored, and the report says so.
- An original with no bytes counts as missing, everywhere. A listed picture whose file is missing is passed over with a note, unless it's pinned or already in the album.
- A copy that stays in the album, and whose original has changed, is listed as an update by both commands. Updates are in the order of pictures.csv, as additions are.
- A child who is in a picture but not in permissions.csv is reported as having no answer, which is also how a misspelled name shows up.
- Hidden files, Thumbs.db and desktop.ini in the album's folder are left alone, and don't stop a fill. The report's last note names them, in byte order and five at most, apart from the command's own files, .DS_Store and desktop.ini.
- An edited copy is any file with a recorded copy's name and other bytes, so one that was saved over a copy counts too. If its picture has permission, it stops a fill, as a file that was added by hand does.
- An edited copy without permission keeps its name in set-aside, or else gets the first free one of b-2.jpg, b-3.jpg and so on. A path that a row names isn't free, even if its file is missing.
- Nothing is moved if set-aside is the album, a file or a link. From another disk, an edited copy is copied and then removed, so a fill that fails in between may leave it in set-aside twice.
- A file without permission that can't be read, removed or set aside stays in the album and in the record. The other withdrawals go ahead, and the fill then stops, with a line that says that the file lacks permission, and why it's stuck. The next fill tries again.
- A copy that can't be read stops a fill even if it has permission.
- A file with the same name and bytes as a copy in the record is taken for that copy. A withdrawn picture leaves the record even if the fill then stops, unless the disk fails.
- In an album that was filled before the record had fingerprints, a file is the command's only if it matches the original of a listed picture. Any other with a recorded name counts as edited.
- The album's folder may be inside the season's, but not the other way around. A file in the album that a row leads to, by its path or by a link, is an original. It's never removed, even without permission, and it stops a fill after the others have been withdrawn.
- A preview stops for the same problems that a fill would find in the lists and the folder. It may miss those that only copying or moving shows, such as a new pick's unreadable original, a read-only folder or a name that's too long for the disk.
- Two runs on one album take turns.
- The same lists and the same earlier album always give the same picks.
