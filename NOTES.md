# Notes

## Open questions
None.

## Rules that must always hold
1. My child is in no picture of the album unless I said yes for its audience. If I didn't answer, that's a no, and if I change my mind, the next fill takes the pictures out, edited or not, or says that it couldn't.
2. A picture that I pinned stays in whatever its rating, unless a child in it lacks permission or a veto covers it.
3. The count that I'm shown for each player is the number of pictures of them in the finished album.
4. No player goes short of a fair share while there's a picture of them to use and room for it.
5. The album has as many pictures as I asked for, if there are enough, and none of them twice.
6. My originals are never changed, and no bytes of mine are lost, even if a fill is cut off. A file that the command didn't put in the album stays there, except that an edited copy without permission moves to set-aside. Nothing else in the season's folder is written to, apart from an album that's inside it. A preview changes nothing at all.
7. A child or picture that's for the team only is never in a finished public album, whichever options I give or forget.
8. No finished album has a picture that a veto for that album covers.
9. The command never picks a picture for me that's rated below the album's minimum, even if that leaves a player or the album short. Such a picture isn't one to use under rules 4 and 5. A pin is my own pick.
10. With a minimum of 0, every album and report is as if there were no minimum.
11. An answer counts for every child whom it names, and for no other.
12. No album is called finished while a veto or a no is hidden by a misnamed veto list, a name's capitals, apostrophe or hyphen, an answer for several children, a copy that's out of date or a forbidden file that can't be read. README.md gives the limits of each.
13. No stop for one of those holds up a withdrawal.

Two limits apply to them:
- The search for room for a player who is short has a limit. If it's reached, rule 4 may not hold, and the report says that there were too many choices to try.
- What's changed by hand while a fill is running isn't noticed until the next run. An answer or a veto saved then isn't applied, a file added then isn't counted, and a file saved over a copy may be removed, against rules 1, 3, 6, 7 and 8.

## Other rules
- If there are more pins than the album has room for, they all stay, the album is larger than was asked, and the report says so.
- Of a child's several answers the strictest counts, whatever their order. Team is stricter than yes, and a no, a blank or an odd answer is stricter than team. Among those last three, the child's note is for the earliest row.
- An album's audience is fixed once a fill has saved its record, even if that fill is cut off or the album is later emptied. A record that gives no audience is public. The record says nothing about children, answers or vetoes.
- An album's minimum changes when a fill saves its new picks in the record, as its size does. That's after the removals and before the copying, so a fill that's cut off or fails while copying has the new one. A record that gives no minimum has 0, and a minimum of 0 isn't written.
- A picture that's rated below the minimum still has permission. So its edited copy stops a fill and isn't set aside, and so does its copy if the original is missing or empty. Its rating says nothing about the rest of its burst, or about the same bytes under another name.
- A pin that's rated below the minimum counts as usable, and isn't among the pictures that the report says were left out.
- A picture that's rated below the minimum, and whose file is missing, gets the note on missing files and isn't counted in the one on ratings.
- A picture that a veto covers lacks permission, wherever these notes use those words. Its children keep their shares. Of several vetoes the strictest counts, and none grants permission.
- A veto's file is a whole path, which may begin with `./`, or a whole copy's name. It's matched as file names are, ignoring case, and not as children's names are.
- A veto that names no listed picture stops a fill after its withdrawals, even if it's only for the other audience. So does a blank file in a row that has any other cell. A wholly blank row is skipped.
- A vetoes.csv that has no heading, is a folder or is a link to nothing stops a fill before it changes anything.
- In the search for a misnamed veto list, a link to a folder is a folder, and a link to nothing or out of the season is a file. A listed picture is known by its name, ignoring case. If there's no vetoes.csv and the season's folder can't be listed, that stops both commands at the same point.
- The note on vetoes counts the listed pictures that would otherwise have permission for this album, whether or not their files are there.
- A picture whose children nobody has listed is left out, since it may show anyone.
- A shortfall is the pictures that a player lacks of a fair share, which is the album's size divided among the players who have permission.
- There's room for a player who is short if some album of this size, with the same pins, has more of them and takes nothing from anyone's share.
- A fair share matters more than avoiding a burst. A player whose only pictures are from one burst gets several of them.
- A file that's added to the album by hand is never removed. Nobody has said who is in it, so the album isn't finished until it's moved out.
- If two rows' files have the same bytes, the command stops when both are chosen, or when one is and the other's row names a child without permission or is covered by a veto, even with its children blank. A resized or edited version counts as another picture, and a row whose original is missing has no bytes to compare.
- If no such pair is found, the reason names the forbidden files that can't be read, in the names' order and five at most. A link out of the season is one even if it leads to nothing, since the command can't look there. A loop of links counts as missing.
- A no that matches no picture doesn't stop a fill. If the pictures say Cy, and the answers are "Cy, yes" and "Cyrus, no", Cy stays in, and the report shows Cyrus with no pictures listed.
- A bad rating, pinned, taken or guest cell stops a fill after its withdrawals. For those, a bad taken cell counts as blank, and the other times still make bursts. Any other mistake in a list, apart from a veto that names no picture, stops it before it changes anything, and is the one that's reported if there are both kinds. An odd answer, such as "maybe", isn't a mistake but a no.
- A fill gives one reason for stopping. After its withdrawals, a bad cell comes first, then a veto that names no picture or a misnamed veto list, then the wrong audience, then the rest. So a file that a row leads to isn't named until those are mended, though the fill does say not to share the album.
- A fill that withdraws pictures and then stops says "took out" and each name, in the names' order, on standard error before the reason. One that's killed, even by Ctrl-C, says nothing.
- The lines on copies that are out of date also cover one that was edited, can't be read or couldn't be taken out, unless it's known to have its original's new bytes. A copy that the fill removed or updated before it stopped gets none.
- A list is refused if a cell has no column heading, if an answer has no child's name, or if two rows' pictures would have the same name in the album, ignoring case.
- A picture's path is relative to the season's folder, with `/` between its parts. It can't leave that folder, even by a link, or name a hidden file.
- Headings, games and burst labels are matched as names are.
- A column that isn't known is ignored, and the report says so.
- An original with no bytes counts as missing, everywhere. A listed picture whose file is missing is passed over with a note, unless it's pinned or already in the album.
- A copy that stays in the album, and whose original has changed, is listed as an update by both commands. Updates are in the order of pictures.csv, as additions are.
- A child who is in a picture but not in permissions.csv is reported as having no answer, which is also how a misspelled name shows up.
- Hidden files, Thumbs.db and desktop.ini in the album's folder are left alone, and don't stop a fill. The report's last note names them, in byte order and five at most, apart from the command's own files, .DS_Store and desktop.ini.
- An edited copy is any file with a recorded copy's name and other bytes, so one that was saved over a copy counts too. If its picture has permission, it stops a fill, as a file that was added by hand does.
- An unedited copy without permission is removed even if its original is missing or empty, and so it may be the last one. Only edited copies are set aside.
- An edited copy without permission keeps its name in set-aside, or else gets the first free one of b-2.jpg, b-3.jpg and so on. A path that a row names isn't free, even if its file is missing.
- Nothing is moved if set-aside is the album, a file or a link. From another disk, an edited copy is copied and then removed, so a fill that fails in between may leave it in set-aside twice.
- A file without permission that can't be read, removed or set aside stays in the album and in the record. The other withdrawals go ahead, and the fill then stops, with a line that says that the file lacks permission, and why it's stuck. The next fill tries again.
- A copy that can't be read stops a fill even if it has permission.
- A file with the same name and bytes as a copy in the record is taken for that copy. A withdrawn picture leaves the record even if the fill then stops, unless the disk fails.
- In an album that was filled before the record had fingerprints, a file is the command's only if it matches the original of a listed picture. Any other with a recorded name counts as edited.
- The album's folder may be inside the season's, but not the other way around. A file in the album that a row leads to, by its path or by a link, is an original. It's never removed, even without permission, and it stops a fill after the others have been withdrawn.
- A preview stops for the same problems that a fill would find in the lists and the folder. It may miss those that only copying or moving shows, such as a new pick's unreadable original, a read-only folder or a name that's too long for the disk.
- Two runs on one album take turns.
- The same lists and the same earlier album always give the same picks.
