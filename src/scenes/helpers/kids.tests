// The short season's three children, for tests that draw what their families said.

pub table Kid | text: Str {
  ann         | "Ann"
  bo          | "bo"
  cy          | "CY"
}

pub table Said | text: Str {
  yes          | "yes"
  also_yes     | "Y"
  team         | "Team only"
  no           | "no"
  blank        | ""
}

pub type SmallSize = Int where 1 <= it <= 6

pub type PictureId = Int where 0 <= it <= 3

pub fn Kid.file(self) -> Text { ["a.jpg", "b.jpg", "c.jpg"][Int(self)] }

// This is for a public album.
pub fn Kid.has_refused(self, said: [Said; 3]) -> Bool { said[Int(self)] is :team | :no | :blank }

pub fn refused_files(said: [Said; 3]) -> List<Text> {
  Kid.all.filter(kid => kid.has_refused(said)).map(kid => kid.file())
}

pub fn permitted_files(said: [Said; 3]) -> List<Text> {
  Kid.all.filter(kid => not kid.has_refused(said)).map(kid => kid.file())
}

pub fn answers_of(said: [Said; 3]) -> Text {
  Kid.all.map(kid => "{kid.text},{said[Int(kid)].text}").join("\n")
}

pub fn yes_from_all_but(refusing: Kid?) -> Text {
  Kid.all.map(kid => "{kid.text},{kid != refusing}").join("\n")
}
