// Describes an album to the volunteer.
import printf
import system
import unicode
import ./album { Album }
import ./standings { Standing }
import ./withdrawal { Withdrawal }

// `hidden` has the names of the hidden things in the album's folder.
pub fn describe(album: Album, hidden: [Text] = []) -> Text {
  rows = standings.of_album(album)
  sections = [
    summary(album, rows),
    children_table(album, rows),
    games_table(album),
    notes(album, hidden),
  ]
  sections.filter(section => not section.is_empty()).join("\n")
}

// Lists what changes in a folder that has these `copies`, and then a blank line.
pub fn changes(album: Album, copies: [Text], withdrawals: [Withdrawal], updates: [Text]) -> Text {
  names = album.pictures.map(picture => picture.copy_name())
  var reasons = Map<Text, Text>()
  for name in copies {
    if not names.has(name) { reasons[name] = "to make room" }
  }

  for picture in album.rated_too_low {
    name = picture.copy_name()
    if reasons.has(name) { reasons[name] = "rated below {album.min_rating}" }
  }

  for each in withdrawals {
    keeping = if each.fate is :kept_as(path) { "; edited, so kept as {path}" } else { "" }
    reasons[each.name] = "no longer permitted or listed{keeping}"
  }

  var cells = List<List<Text>>()
  for name in reasons.keys().sorted() { cells.push(["remove", name, reasons[name]]) }

  for name in updates { cells.push(["update", name, "its original changed"]) }

  for at, picture in album.pictures {
    if copies.has(names[at]) { continue }
    shown = (picture.children else []).map(child => child.name)
    children = if shown.is_empty() { "nobody" } else { shown.join("; ") }
    cells.push([
      "add",
      names[at],
      "{picture.stars}/5{if picture.is_pinned { " pinned" } else { "" }}  {children}",
    ])
  }

  if cells.is_empty() { return "No pictures to add or remove.\n\n" }
  unicode.format_table(cells, []) + "\n"
}

// Names come from the lists, so they mustn't be able to add a line or control the terminal.
fn lines(texts: [Text]) -> Text {
  texts.map(text => "{printf.replace_control_chars(text)}\n").join("")
}

pub fn name_some(names: [Text]) -> Text {
  first = names.first_items(5)
  first.join(", ")
    + if first.size < names.size { " and {names.size - first.size} more" } else { "" }
}

fn count_pictures(count: Int) -> Text { count.with_noun("picture", "pictures") }

fn summary(album: Album, rows: [Standing]) -> Text {
  count = album.pictures.size
  asked = album.size.with_commas()
  usable = album.usable.size.with_commas()
  listed = album.season.pictures.size.with_commas()
  var texts = List<Text>()
  if album.season.audience == :team { texts.push("For the team only.") }
  texts.push("Album: {count_pictures(count)}, from {usable} usable of {listed} listed.")
  if count < album.size {
    texts.push("That's {(album.size - count).with_commas()} short of the {asked} asked for.")
  }

  if count > album.size {
    texts.push("That's more than the {asked} asked for, since every pin stays.")
  }

  if rows.any(row => row.is_player) {
    short = rows.count(row => row.shortfall > 0)
    verdict = if short == 0 { "Nobody is" } else { short.with_noun("player is", "players are") }
    texts.push("Fair share: {count_pictures(standings.fair_share(album))} each. {verdict} short.")
  }

  lines(texts)
}

fn children_table(album: Album, rows: [Standing]) -> Text {
  var cells: List<List<Text>> = [["Child", "In album", "Short by", "Usable", "Listed", "Note"]]
  for row in rows {
    shortfall = if row.is_player { "{row.shortfall}" } else { "-" }
    cells.push([
      row.child.name,
      "{row.in_album}",
      shortfall,
      "{row.usable}",
      "{row.listed}",
      remark(row, album.gave_up),
    ])
  }

  unicode.format_table(cells, [:left, :right, :right, :right, :right, :left])
}

fn remark(row: Standing, gave_up: Bool) -> Text {
  match row.answer {
    :team_only => "team only"
    :no => "family said no"
    :unclear => "unclear answer, taken as no"
    :missing => "no answer, taken as no"
    :yes if not row.is_player => "guest"
    :yes if row.shortfall == 0 => ""
    :yes if row.in_album < row.usable and gave_up => "no room found, with too many choices to try"
    :yes if row.in_album < row.usable => "needs a larger album or fewer pins"
    :yes if row.rated_too_low > 0 => "needs a lower --min-rating"
    :yes if row.usable < row.listed => "their other pictures can't be used"
    :yes => "needs more pictures"
  }
}

fn games_table(album: Album) -> Text {
  var counts = Map<Text, Int>()
  for picture in album.season.pictures { counts[picture.game] = 0 }
  for picture in album.pictures { counts.increment(picture.game) }

  var cells: List<List<Text>> = [["Game", "In album"]]
  for game, count in counts {
    cells.push([if game.is_empty() { "(none)" } else { game }, "{count}"])
  }

  unicode.format_table(cells, [:left, :right])
}

fn notes(album: Album, hidden: [Text]) -> Text {
  var texts = List<Text>()
  var available = Set.of(album.usable.map(picture => picture.file))
  available.extend(album.rated_too_low.map(picture => picture.file))
  for picture in album.season.pictures {
    if available.has(picture.file) { continue }
    if album.season.may_share(picture) {
      texts.push("Left out {picture.file}, whose file is missing or empty.")
    } else if picture.is_pinned {
      texts.push("Left out {picture.file}, which is pinned but lacks permission.")
    }
  }

  unlisted = album.season.pictures.count(picture => picture.children is none)
  if unlisted > 0 {
    texts.push("Left out {count_pictures(unlisted)} with a blank list of children.")
  }

  vetoed = album.season.pictures.count(
    picture => album.season.is_vetoed(picture) and album.season.has_every_yes(picture)
  )
  if vetoed > 0 {
    texts.push("Left out {count_pictures(vetoed)} because of vetoes.")
  }

  if not album.rated_too_low.is_empty() {
    texts.push(
      "Left out {count_pictures(album.rated_too_low.size)} rated below {album.min_rating}."
    )
  }

  repeats = album.pictures.size - Set.of(album.pictures.map(picture => picture.burst)).size
  if repeats > 0 {
    texts.push("Used {count_pictures(repeats)} from the same burst as another.")
  }

  for column in album.season.unused_columns { texts.push("Ignored the column \"{column}\".") }
  if not hidden.is_empty() {
    names = hidden.sorted_by(name => system.raw_name_bytes(name))
    texts.push("Hidden in the album, and not checked: {name_some(names)}")
  }

  lines(texts)
}
