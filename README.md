# fair-album

Selects and copies a season album that gives every young player a fair showing, while honoring each family's sharing choices.
