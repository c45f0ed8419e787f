import test_tabs { open_tab }
import server/scenarios { anonymous, checkpoint }
import ./main { play }
import ./scenes/users { invited, joined, mailed_code, post_join, sign_in_by_form }

test "signing in takes the right password, which its owner can change" with scenarios, test_tabs {
  play(() => {
    (_, tab) = (joined("ann"), open_tab("/"))
    sign_in_by_form(tab, "ann", "a-wrong-one")
    expect tab.is_visible("Those details don't match an account.")
    sign_in_by_form(tab, "ann", "a-password")
    tab.visit("/account")
    tab.type("Current password", "a-password")
    tab.type("New password", "another-password")
    tab.click("Change password")
    expect tab.is_visible("Your password has been changed.")
  })
}

test "nobody joins without the code that was mailed to their address" with scenarios {
  play(() => {
    since = checkpoint()
    _ = post_join("ann", none)
    code = if anyone_may_join { mailed_code("ann", since) } else { "" }
    refusal = if anyone_may_join { "That code is wrong" } else { "You need an invitation" }
    expect post_join("bo", code).contains(refusal)
    expect anonymous().send(Server.account.sign_in("bo@example.com", "a-password")) fails _
  })
}

table NamePart | text: Str {
  nothing      | ""
  bo           | "Bo"
  shouted      | "BO"
  space        | " "
  second       | " #2"
  third        | " #3"
}

test "whatever names people give, no two are shown alike" (typed: [[NamePart; 2]; 12]) {
  var db = State {}
  names = typed.map(parts => "Bo" + parts.map(part => Text(part.text)).join(""))
  for i, name in names { db.names.insert(i.zero_pad(2), name) }
  expect name_of(db, "00") == names[0] or names[0].has('#')

  // A page closes up spaces, and nobody would tell two people apart by a capital.
  var seen = Set<Text>()
  for i, name in names {
    shown = name_of(db, i.zero_pad(2))
    expect shown.starts_with(name)
    seen.add(shown.lower_ascii().words().list().join(" "))
  }

  expect seen.size == names.size
}

// Nobody sees any of these on a page. The last two could only be saved by an earlier release.
table Unseen  | text: Str {
  nothing     | ""
  space       | " "
  fixed_space | "\u{a0}"
  joiner      | "\u{200d}"
  mark        | "\u{200f}"
  line_break  | "\n"
  control     | "\u{1}"
}

data Spelling { before: Unseen, capitals: [Bool; 3], is_joined: Bool, after: [Unseen; 2] }

test "however a saved name spells You, it's shown with more than that" (spellings: [Spelling; 4]) {
  var db = State {}
  for i, Spelling { before, capitals, is_joined, after } in spellings {
    letters = List.filled_by(3, at => Text((if capitals[at] { "YOU" } else { "you" })[at..at + 1]))
    word = letters.join(if is_joined { Unseen.joiner.text } else { "" })
    name = "{before.text}{word}{after[0].text}{after[1].text}"
    db.names.insert("{i}", name)

    var seen = name_of(db, "{i}")
    expect seen.starts_with(name)
    for unseen in Unseen.all[1..] { seen = seen.replace(unseen.text, "") }
    expect seen.lower_ascii() != "you"
  }
}

test "a name that only begins like You is shown as it is" {
  var db = State {}
  name = each("Young", "You Li", "Yo")
  db.names.insert("0", name)
  expect name_of(db, "0") == name
}

test "a newcomer can't tell that someone on the team has their name" with scenarios {
  play(() => {
    _ = invited("bo-jones", shown_as: "bo")
    expect joined("bo").send(Server.account.my_name()) == "bo"
  })
}
