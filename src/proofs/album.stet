part of album

proof fn filter_keeps_own_names(all: [Picture], is_kept: fn(Picture) -> Bool) {
  require all.size <= 1 << 56, have_own_names(all)
  claim have_own_names(all.filter(is_kept))
}

proof fn picked_items(usable: [Picture], picks: [Bool]) {
  require picks.size == usable.size
  claim every picture in picked(usable, picks) {
    any at in 0..usable.size { picks[at] and usable[at] == picture }
  }

  claim picked(usable, picks).size <= usable.size
  claim if picked(usable, picks).size == usable.size { picked(usable, picks) == usable }
  claim if every at in 0..usable.size { picks[at] or not usable[at].is_pinned } {
    picked(usable, picks).filter(picture => picture.is_pinned)
      == usable.filter(picture => picture.is_pinned)
  }
}

proof fn picked_counts(usable: [Picture], picks: [Bool], child: Child) {
  require picks.size == usable.size
  claim count_in(picked(usable, picks), child)
    == range_list(0, usable.size).count(at => picks[at] and is_in(child, usable[at]))
  claim if count_in(picked(usable, picks), child) < count_in(usable, child) {
    any at in 0..usable.size { not picks[at] and is_in(child, usable[at]) }
  }
}

// Carries what the search claims of numbered candidates over to the pictures and players.
proof fn search_is_fair(
  usable: [Picture],
  players: [Child],
  candidates: [Candidate],
  picks: [Bool],
  chosen: [Picture],
  size: AlbumSize,
) {
  require players.size <= 1 << 56, usable.size <= 1 << 56
  require stand_for(candidates, usable, players), search.has_pins(candidates, picks)
  require chosen == picked(usable, picks), chosen.size >= min(size, usable.size)
  require size > usable.size
    or search.wastes_no_place(candidates, picks, players.size, shares.share_of(size, players))
  claim if shares.is_anyone_short(chosen, usable, players, shares.share_of(size, players)) {
    shares.are_all_needed(chosen, players, shares.share_of(size, players))
      and size
        <= chosen.size
        < shares.places_for_all(usable, players, shares.share_of(size, players))
  }

  share = shares.share_of(size, players)
  picked_items(usable, picks)
  prove every player in 0..players.size {
    count_in(chosen, players[player]) == search.appearances(candidates, picks, player)
  } by {
    picked_counts(usable, picks, players[player])
  }

  if players.find_where(player => count_in(chosen, player) < min(share, count_in(usable, player)))
      is some(short) {
    picked_counts(usable, picks, players[short])
    shares.short_means_too_small(chosen, players, share)
  }
}
