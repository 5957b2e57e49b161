// Races that earlier releases saved. The folders named *_release/ are their data, and are never
// made again, since every later release has to give these races the same times and places.
import test_tabs { css, role }
import server/scenarios { TestClient, anonymous, checkpoint, stored_rows, wait }
import ../share/course { usual_course }
import ./helpers/accounts { mailed_code, signed_in }
import ./helpers/reading { results_on }
import ./helpers/requests { again, names_in, run_steps }
import ./main { play_on }
import ./moves
import ./races
import ./reset

with scenarios, test_tabs

const first_release = embed "first_release/"
const second_release = embed "second_release/"
const third_release = embed "third_release/"

// Starts today's server on the files that a release saved.
fn play_after(release: [(Str, [u8])], scene: fn()) {
  paths = release.map(((name, _)) => "data/{name}")
  play_on(List.filled_by(release.size, at => (paths[at][..], release[at].1)), scene)
}

// A real password's hash matches nothing in a scene, so they choose another.
fn returning(name: Str) -> TestClient {
  since = checkpoint()
  anonymous().send(Server.reset.send_link("{name}@example.com"))
  anonymous().send(Server.reset.set_password(mailed_code(name, since), "a-password"))
  signed_in(name)
}

fn id_of(runner: TestClient, title: Str) -> Text {
  copy (runner.send(Server.races.mine()).first_where(it => it.title == title) else never).id
}

// ## The first release, which saved no times or places

test "races that were over keep their times and places, even if the host took someone out" {
  play_after(first_release, () => {
    bo = returning("bo")

    // B1 B1 C1 C1 D1, and then Ann took Bo out.
    tab = bo.open_tab("/races/{id_of(bo, "Taken out")}")
    expect tab.texts(css(".verdict")) == ["Ann wins in 15 s"]
    expect results_on(tab) == ["Ann, 1, 15 s, 3, 0", "Bo, –, Taken out, 2, 0"]

    // B1 A2 C1 A1 B1 C1 D1 D1.
    tab.visit("/races/{id_of(bo, "Tunnels")}")
    expect results_on(tab) == ["Ann, 1, 15 s, 3, 0", "Bo, 2, 17 s, 5, 2"]
  })
}

test "races that were under way go on, by today's rules" {
  play_after(first_release, () => {
    runners = ["ann", "bo", "cy", "di"].map(name => returning(name))

    // B1 B1 B2 C1 B3 D1.
    tab = runners[0].open_tab("/races/{id_of(runners[0], "Stalled")}")
    expect tab.texts(css(".verdict")) == ["Bo wins in 15 s"]

    // B1, and then Ann took Bo out. It's Cy's turn.
    id = id_of(runners[0], "Under way")
    tab.visit("/races/{id}")
    runners[0].send(Server.moves.take_out(id, 2, 1))
    wait(2s)
    expect tab.texts(css(".asks")) == ["Ann has asked to take Cy out. It takes 2 people."]
    runners[3].send(Server.moves.take_out(id, 2, 1))
    run_steps(runners, id, "A2")
    wait(2s)
    expect tab.texts(css(".turn-order small"))
      == ["A1 to B1 in 5 s", "A1 to A2 in 5 s", "Taken out", "Taken out"]
  })
}

test "the old races' times and places are saved as the server starts" {
  play_after(first_release, () => {
    rows = stored_rows("races")
    expect rows.size == 5
    for at, scores in [
      `[{"seat":0,"seconds":15,"place":1},{"seat":1,"seconds":10,"place":null}]`,
      `[{"seat":0,"seconds":15,"place":1},{"seat":1,"seconds":17,"place":2}]`,
      `[{"seat":1,"seconds":15,"place":1}]`,
      `[{"seat":1,"seconds":0,"place":null}]`,
    ] {
      expect rows[at].value.contains(`"scores":` + scores)
    }

    // The race that hadn't started is left as the first release wrote it.
    expect not rows[4].value.contains("scores")
  })
}

test "a race that the first release saved can be raced again, by whoever was taken out too" {
  play_after(first_release, () => {
    bo = returning("bo")
    expect names_in(bo, again(bo, id_of(bo, "Taken out"))) == ["Bo"]
    expect again(bo, id_of(bo, "Under way")) fails e and e.message == "That race isn't over yet."
  })
}

// ## The second release, which was the last before own routes

// Each of its races is from A1 through B1, C1 and D1.
test "races from before own routes keep their results, their rules and their shared start" {
  play_after(second_release, () => {
    runners = [returning("ann"), returning("bo")]

    // B1 A2 C1 A1 B1 C1 D1 D1.
    tab = runners[0].open_tab("/races/{id_of(runners[0], "Over")}")
    expect results_on(tab) == ["Ann, 1, 15 s, 3, 0", "Bo, 2, 17 s, 5, 2"]

    // B1 A2 C1. Bo then crosses checkpoint 2 too early, and has to go back to it.
    id = id_of(runners[0], "Under way")
    tab.visit("/races/{id}")
    expect tab.texts(css(".clock")) == ["5 s", "10 s"] and tab.count(css(".route, .goal")) == 0
    run_steps(runners, id, "B2 D1 C2 C1 B1 C1 D1")
    wait(2s)
    expect results_on(tab) == ["Ann, 1, 15 s, 3, 0", "Bo, 2, 31 s, 7, 1"]

    tab.visit("/races/{id_of(runners[0], "Not started")}")
    expect tab.value("Checkpoints") == "numbered" and tab.is_visible(role(:img, "Start on A1"))
    for target in ["Start the race", "Start now"] { tab.click(target) }
    expect tab.is_visible(role(:img, "Ann on A1")) and tab.is_visible(role(:img, "Bo on A1"))
  })
}

// ## The third release, which was the last before rematches

test "a race from before rematches can be raced again, and keeps its results" {
  play_after(third_release, () => {
    (ann, bo) = (returning("ann"), returning("bo"))
    id = id_of(ann, "Crossing")
    rematch = bo.send(Server.races.one(again(bo, id)))
    expect rematch.title == "Crossing" and rematch.course == usual_course(:spoon, :own)
    expect names_in(ann, again(ann, id)) == ["Bo", "Ann"]
    expect results_on(ann.open_tab("/races/{id}"))
      == ["Bo 3-2-1 from C2, 1, 43 s, 11, 3", "Ann 1-2-3 from A3, 2, 47 s, 11, 2"]
  })
}
