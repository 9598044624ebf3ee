test "every child in either list is counted, and only players can fall short" {
  pictures = """
    file,game,children,rating
    a,,Ann;ann;Sis,3
    b,,Ann,3
    c,,Ann;Bo,3
    d,,Bo;Cy,3
    e,,Bo;Bob,3
    """
  answers = "child,permission,guest\nAnn,yes,\nBo,yes,\nCy,no,\nDi,yes,\nSis,yes,yes\nANN,yes,"
  planned = album.plan(Season.parse(pictures, answers), Set(), 6)
  expect fair_share(planned) == 2
  expect of_album(planned).map(row => {
    "{row.child.name} {row.answer.name} {row.in_album}/{row.usable}/{row.listed} -{row.shortfall}"
  })
    == [
      "Ann yes 3/3/3 -0",
      "Bo yes 1/1/3 -1",
      "Cy no 0/0/1 -0",
      "Di yes 0/0/0 -2",
      "Sis yes 1/1/1 -0",
      "Bob missing 0/0/1 -0",
    ]
}
