import sim
import test_tabs { css, in_row, role }
import server/scenarios { wait }
import ../share/course { usual_course }
import ../share/seats { Player }
import ./helpers/accounts { invited, joined }
import ./helpers/letters { letters_with }
import ./helpers/reading { names_in_results }
import ./helpers/requests { all_drop_out, code_of, run_steps, start_race }
import ./helpers/setups { derby_of, derby_with }
import ./lobby
import ./main { play }
import ./moves
import ./race { Race }
import ./races
import ./state { State }

test "runners with the same name are shown with their seats" with scenarios, test_tabs {
  play(() => {
    people = [joined("Ann"), invited("other", full_name: "ann").0, joined("Bumble"), joined("Bo")]
    id = derby_of(people[..3])
    code = code_of(people[0], id)
    people[0].send(Server.lobby.add_bee(id))
    names: List<Text> = ["Ann (seat 1)", "ann (seat 2)", "Bumble (seat 3)", "Bumble (seat 4)", "Bo"]
    (host, tab) = (people[0].open_tab("/races/{id}"), people[3].open_tab("/join/{code}"))
    expect tab.texts(css(".runner-name")) == names[..4]
    tab.click("Take a seat")
    wait(2s)
    expect tab.texts(css(".runner-name")) == names and host.texts(css(".runner-name")) == names
    expect host.is_visible("Remove ann (seat 2)") and host.is_visible("Remove Bumble (seat 4)")

    start_race(people[0], id)
    people[1].send(Server.moves.take_out(id, 0, 0))
    wait(2s)
    expect tab.texts(css(".runner-name")) == names[..4] + ["Bo (you)"]
    expect tab.texts(css(".banner, .asks")) == [
      "Waiting for Ann (seat 1), at 0 s.",
      "ann (seat 2) has asked to take Ann (seat 1) out. It takes 2 people.",
    ]
    run_steps(people, id, "B7")
    wait(2s)
    expect tab.is_visible(role(:img, "Ann (seat 1) on B7"))
    expect tab.texts(css(".tunnel-list div")) == ["Ann (seat 1)'s, through 8 s"]

    all_drop_out(people, id)
    wait(2s)
    expect tab.texts(css(".verdict")) == ["Bumble (seat 4) wins in 90 s"]
    expect names_in_results(tab) == [3, 1, 2, 4, 0].map(seat => copy names[seat])
  })
}

test "the seat in a name follows a new order, and goes once the other has left"
    with scenarios, test_tabs {
  play(() => {
    (ann, friend, id) = derby_with("Ann")
    tab = ann.open_tab("/races/{id}")
    expect tab.texts(in_row("Host", css(".runner-name"))) == ["Ann (seat 1)"]
    tab.click("Move Ann (seat 2)")
    for key in ["up", "enter"] { tab.press(key) }
    wait(2s)
    expect tab.texts(in_row("Host", css(".runner-name"))) == ["Ann (seat 2)"]
    friend.send(Server.lobby.leave(id))
    wait(2s)
    expect tab.texts(css(".runner-name")) == ["Ann"]
  })
}

// Six people with these names race, and the host reads them in the lobby, the race and the results.
fn expect_shown(typed: [Str], shown: [Text]) {
  people = List.filled_by(6, seat => invited("runner{seat}", full_name: typed[seat]).0)
  id = derby_of(people)
  tab = people[0].open_tab("/races/{id}")
  expect tab.texts(css(".runner-name")) == shown
  start_race(people[0], id)
  wait(2s)
  expect tab.texts(css(".turn-order .runner-name")) == ["{shown[0]} (you)"] + shown[1..]
  all_drop_out(people, id)
  wait(2s)
  expect names_in_results(tab) == shown
}

test "spaces, invisible characters and how an accent was typed don't tell two names apart"
    with scenarios, test_tabs {
  play(() => {
    expect_shown(
      ["Ann Lee", "Ann  Lee", "Jos\u{e9}", "Jose\u{301}", "Ann Lee\u{200b}", "\u{200f}"],
      [
        "Ann Lee (seat 1)", "Ann Lee (seat 2)", "José (seat 3)", "José (seat 4)",
        "Ann Lee (seat 5)", "Nameless",
      ],
    )
  })
}

test "Nameless counts like any other name, and an accent or a space does tell two apart"
    with scenarios, test_tabs {
  play(() => {
    expect_shown(
      ["\u{200e}", "\u{200f}", "Jose", "José", "AnnLee", "Ann Lee"],
      ["Nameless (seat 1)", "Nameless (seat 2)", "Jose", "José", "AnnLee", "Ann Lee"],
    )
  })
}

// The names that every screen gets, in a race of people with these names, and then the bee Bumble.
fn shown_names(typed: [Text]) -> List<Text> {
  var db = State {}, players = List<Player>()
  for seat, name in typed {
    db.names.put("{seat}", name)
    players.push(:person("{seat}"))
  }

  players.push(:bee("Bumble"))
  race = Race { ..Race("Derby", "0", Moment.epoch(), usual_course(:jar)), players }
  races.entrants_of(db, race).map(entrant => copy entrant.name)
}

expect shown_names(["Ann", "Ann", "Ann (seat 1)", "Ann (seat 1) (seat 3)"]) == [
  "Ann (seat 1)",
  "Ann (seat 2)",
  "Ann (seat 1) (seat 3)",
  "Ann (seat 1) (seat 3) (seat 4)",
  "Bumble",
]

// What someone may type as their name. Those that read the same have the same `kind`. Some are made
// to look like another runner with their seat.
table Spelling   | typed: Str              | trimmed: Str            | kind: Int {
  plain          | "Ann"                   | "Ann"                   | 0
  shouted        | "ANN"                   | "ANN"                   | 0
  padded         | "  ann "                | "ann"                   | 0
  wide_padded    | "\u{3000}Ann\u{a0}"     | "Ann"                   | 0
  controlled     | "\u{200e} A\u{202e}nn"  | "Ann"                   | 0
  longer         | "Ann B"                 | "Ann B"                 | 1
  accented       | "Zoë"                   | "Zoë"                   | 2
  capital_accent | "ZoË"                   | "ZoË"                   | 3
  bee            | "bumble"                | "bumble"                | 4
  first_seat     | "ann (seat 1)"          | "ann (seat 1)"          | 5
  second_seat    | "Ann (seat 2)"          | "Ann (seat 2)"          | 6
  two_seats      | "Ann (seat 1) (seat 3)" | "Ann (seat 1) (seat 3)" | 7
}

type Spellings = List<Spelling> where 1 <= it.size <= 5

test "no two runners are shown alike, and a name that's like no other stays" (people: Spellings) {
  shown = shown_names(people.map(person => Text(person.typed)))
  has_bee_twin = people.has(:bee)
  expect shown[people.size]
    == if has_bee_twin { "Bumble (seat {people.size + 1})" } else { "Bumble" }
  for seat, person in people {
    with_seat = "{person.trimmed} (seat {seat + 1})"
    others = shown[..seat] + shown[seat + 1..]
    expect not others.any(other => other.lower_ascii() == shown[seat].lower_ascii())
    if person is :bee
        or people.count(other => other.kind == person.kind) > 1
        or others.any(other => other.lower_ascii() == person.typed.lower_ascii()) {
      expect shown[seat] == with_seat
    } else {
      expect shown[seat] == if person is :controlled { " Ann" } else { person.typed }
    }
  }
}

// Part of a name, and what a reader takes it for.
table Stroke      | typed: Str        | reads: Str {
  letter          | "e"               | "e"
  capital         | "E"               | "e"
  cyrillic        | "\u{435}"         | "\u{435}"
  full_width      | "\u{ff45}"        | "\u{ff45}"
  accented        | "\u{e9}"          | "é"
  accent_after    | "e\u{301}"        | "é"
  accent_held_off | "e\u{34f}\u{301}" | "é"
  space           | " "               | " "
  no_break_space  | "\u{a0}"          | " "
  form_feed       | "\u{c}"           | " "
  blank_braille   | "\u{2800}"        | " "
  zero_width      | "\u{200b}"        | ""
  joiner          | "\u{200d}"        | ""
  byte_order_mark | "\u{feff}"        | ""
  hangul_filler   | "\u{3164}"        | ""
  control         | "\u{1}"           | ""
  nameless        | "Nameless"        | "nameless"
}

// A name that's just spaces, even of no width, is refused unless it has a mark such as this too.
const saving_mark = "\u{200e}"

type Strokes = List<Stroke> where 1 <= it.size <= 4

fn reading_of(strokes: [Stroke]) -> Text {
  words = strokes.map(stroke => Text(stroke.reads)).join("").words().list()
  if words.is_empty() { "nameless" } else { words.join(" ") }
}

test "two runners get their seats just if their names read the same" (
  one: Strokes,
  other: Strokes,
  is_retyped: Bool,
) {
  // Two names that are drawn apart seldom read the same, so half are the first one typed anew.
  second = if is_retyped {
    one.map(stroke => sim.one_of(Stroke.all.filter(it => it.reads == stroke.reads)))
      + other.filter(it => it.reads.is_blank())
  } else {
    copy other
  }

  shown =
    shown_names([one, second].map(name => name.map(it => Text(it.typed)).join("") + saving_mark))
  is_same = reading_of(one) == reading_of(second)
  expect shown[0].ends_with(" (seat 1)") == is_same and shown[1].ends_with(" (seat 2)") == is_same
  expect shown[0].contains("Nameless") == reading_of(one).contains("nameless")
}

fn count_as_same(one: Str, other: Str) -> Bool {
  shown_names([Text(one), Text(other)])[1].ends_with(" (seat 2)")
}

test "no space, invisible character or way of typing an accent in Unicode makes a name new" {
  for space in letters_with("White_Space") {
    expect count_as_same("Ann Lee", "Ann{space}Lee") and count_as_same("Ann Lee", "Ann {space}Lee")
    expect not count_as_same("AnnLee", "Ann{space}Lee")
  }

  for unseen in letters_with("Default_Ignorable_Code_Point") {
    expect count_as_same("Ann Lee", "{unseen}A{unseen}nn {unseen} Lee{unseen}")
    expect shown_names(["{unseen} {unseen}{saving_mark}"])[0] == "Nameless"
  }

  for letter in letters_with("Latin") + letters_with("Greek") {
    expect count_as_same("{letter}", unicode.nfd("{letter}"))
  }
}
