# Notes

## Open questions
The spec is short, so these were decided without the owner.

- **What if there are more pins than the album has room for?** The pins all stay, the album is larger than was asked, and the report says so.
- **What if a child has several answers?** It's a yes only if all of them are. A later yes doesn't override an earlier no or a blank.
- **What if nobody has listed who is in a picture?** It's left out, since it may show anyone.
- **What is a shortfall?** The pictures that a player lacks of a fair share, which is the album's size divided among the players who have permission.
- **Which matters more, a fair share or avoiding a burst?** The share. A player whose only pictures are from one burst gets several of them.

## Rules that must always hold
1. My child is in no picture of the album unless I said yes. If I didn't answer, that's a no, and if I change my mind, the pictures come out.
2. A picture that I pinned stays in, unless a child in it lacks permission.
3. The count that I'm shown for each player is the number of pictures of them in the finished album.
4. No player goes short of a fair share while there's a picture of them to use and room for it.
5. The album has as many pictures as I asked for, if there are enough, and none of them twice.
6. My originals, and any file that the command didn't put in the album, are never changed or removed. A preview changes nothing at all.
