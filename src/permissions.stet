// What each family has said about sharing pictures of their child.
import unicode
import ./audience { Audience, says_team }
import ./sheet
import ./spelling
import ./typos { Typos }

pub const layout = sheet.Layout {
  file: "permissions.csv",
  required: ["child", "permission"],
  optional: ["guest"],
}

// Two spellings are the same child if they have the same key.
pub data Child { name: Text, key: Text }

pub fn Child.new(name: Str) -> Child { Child { name, key: spelling.key(name) } }

pub type Answer = yes | team_only | no | unclear | missing

// A guest, such as a sibling or an opponent, needs permission but is owed no share of the album.
pub data Reply { child: Child, answer: Answer, is_guest: Bool = false }

// The family has answered, and has said nothing but yes for this audience.
pub spec fn has_said_yes(replies: [Reply], child: Child, audience: Audience) -> Bool {
  (any reply in replies { reply.child.key == child.key }) and every reply in replies {
    if reply.child.key == child.key {
      reply.answer == :yes or (reply.answer == :team_only and audience == :team)
    }
  }
}

// Returns the family's strictest answer. For the team, "team only" is just a yes.
pub fn answer_for(replies: [Reply], child: Child, audience: Audience) -> Answer {
  claim (result == :yes) == has_said_yes(replies, child, audience)
  claim (result == :team_only)
    == (has_said_yes(replies, child, :team) and not has_said_yes(replies, child, audience))

  var answer = Answer.missing
  for reply in replies {
    invariant answer is :missing | :yes | :team_only

    if reply.child.key != child.key { continue }
    match reply.answer {
      :yes => if answer == :missing { answer = :yes }
      :team_only => answer = if audience == :team { :yes } else { :team_only }
      :no | :unclear | :missing => return reply.answer
    }
  }

  answer
}

pub spec fn is_player(replies: [Reply], child: Child, audience: Audience) -> Bool {
  has_said_yes(replies, child, audience)
    and any reply in replies { reply.child.key == child.key and not reply.is_guest }
}

// Returns the children who are owed a share of the album, each once, in the order of the list.
pub fn players(replies: [Reply], audience: Audience) -> List<Child> {
  claim every child: Child {
    result.count(each => each.key == child.key) == Int(is_player(replies, child, audience))
  }

  var seen = Set<Text>(), found = List<Child>()
  for at, reply in replies {
    invariant every child: Child {
      found.count(each => each.key == child.key) == Int(seen.has(child.key))
        and seen.has(child.key)
          == (has_said_yes(replies, child, audience)
            and replies[..at].any(each => each.child.key == child.key and not each.is_guest))
    }

    if reply.is_guest or answer_for(replies, reply.child, audience) != :yes { continue }
    if seen.add(reply.child.key) { found.push(reply.child) }
  }

  found
}

// Both lists name children in this way, with semicolons between them.
pub fn children_in(cell: Str) -> List<Child> {
  names = cell.split(';').map(name => unicode.trim(name)).filter(name => not name.is_empty())
  names.map(name => Child(name))
}

// Returns a reply for each child that each row names.
pub fn read_replies(rows: [sheet.Row], edit typos: Typos) -> List<Reply> {
  rows.flat_map(row => {
    children = children_in(row.cell("child")).filter(child => not child.key.is_empty())
    if children.is_empty() { fail row.problem("the child's name is blank") }
    said = row.cell("permission")
    answer = if says_team(said) { Answer.team_only } else { read_answer(said.lower_ascii()) }
    is_guest = typos.read_guest(row)
    children.map(child => Reply { child, answer, is_guest })
  })
}

// An odd answer isn't an error, since "please take her out" has to take effect as it's written.
table read_answer(text: Str) -> Answer {
  "yes" or "y" or "true" => :yes
  "no" or "n" or "false" => :no
  ""                     => :missing
  else                   => :unclear
}
