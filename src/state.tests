// These tests break each rule in `State.rules` on purpose. The mutations never do, so nothing else
// would notice if a rule were weakened or removed.

import ../share/course { usual_course }
import ../share/game { Move, replay }
import ../share/route { fair_routes, route }
import ../share/seats { Player }
import ../share/square { square }
import ../share/standings { Score, final_scores }

// Ann is the host, and Bo and Cy have joined.
fn derby() -> Race {
  players: List<Player> = [:person("ann"), :person("bo"), :person("cy")]
  Race {
    title: "Derby",
    host_id: "ann",
    created: Moment.epoch(),
    course: usual_course(:jar),
    players,
  }
}

// Returns whether the rules let `user_id` make this edit, starting from a State that has one race.
fn is_allowed(
  user_id: Str,
  role: Int = 0,
  saved: Race = derby(),
  make_edit: fn(edit State),
) -> Bool {
  var before = State {}
  before.races.insert("1", saved)
  allows(before, user_id, role, make_edit)
}

fn allows(before: State, user_id: Str, role: Int = 0, make_edit: fn(edit State)) -> Bool {
  var after = copy before, tx = saved_state.fake_tx(user_id, Moment.epoch(), role)
  make_edit(edit after)
  saved_state.run_rules(before, after, edit tx)
  tx.broken_rule is none  // It's an Error, whose text() is the rule's message, or else its name.
}

test "only staff can set someone else's name" {
  expect is_allowed("ann", current => current.names.put("ann", "Ann"))
  expect not is_allowed("bo", current => current.names.put("ann", "Ann"))
  expect is_allowed("bo", Role.staff.rank(), current => current.names.put("ann", "Ann"))
}

fn may_save(user_id: Str, changed: Race, over: Race = derby()) -> Bool {
  is_allowed(user_id, saved: over, current => current.races.put("1", changed))
}

test "nobody is made a host by someone else" {
  expect not may_save("ann", Race { ..derby(), host_id: "bo" })
}

type Age = future | new | nearly_a_day | a_day | just_over | a_year

table age_of(age: Age) -> Duration {
  :future       => -1h
  :new          => 0s
  :nearly_a_day => 24h - 1ms
  :a_day        => 24h
  :just_over    => 24h + 1ms
  :a_year       => 8760h
}

// It's the epoch now, as it is in `allows`.
fn hosted_by(host_id: Str, age: Age = :new) -> Race {
  Race("Heat", host_id, Moment.epoch() - age_of(age), usual_course(:jar))
}

test "a race is recent for its own host, until it's exactly 24 hours old" (
  races: List<(Bool, Age)>,
) {
  var db = State {}
  for id, (is_hers, age) in races {
    hers = hosted_by("ann", age)
    joined = Race { ..hers, host_id: "anna", players: [:person("anna"), :person("ann")] }
    db.races.insert("{id}", if is_hers { hers } else { joined })
  }

  expect db.recent_races("ann", Moment.epoch())
    == races.count(((is_hers, age)) => is_hers and age is :future | :new | :nearly_a_day)
}

test "nobody hosts more than 50 races in 24 hours" {
  var before = State {}
  for id in 0..49 { before.races.insert("{id}", hosted_by("ann")) }
  expect allows(before, "ann", current => current.races.insert("a", hosted_by("ann")))
  expect not allows(before, "ann", current => current.races.insert("a", hosted_by("ann", :a_day)))
  expect not allows(before, "ann", current => {
    for id in ["a", "b"] { current.races.insert(id, hosted_by("ann")) }
  })

  before.races.insert("a", hosted_by("ann"))
  expect not allows(before, "ann", current => current.races.insert("b", hosted_by("ann")))
  expect allows(before, "bo", current => current.races.insert("b", hosted_by("bo")))
  expect allows(before, "ann", current => current.races.put("a", Race {
    ..hosted_by("ann"),
    title: "Final",
  }))
}

test "nobody is given a seat by someone else" {
  with_di = Race { ..derby(), players: derby().players + [:person("di")] }
  expect may_save("di", with_di) and not may_save("ann", with_di)
  expect not is_allowed("ann", current => current.races.put("2", derby()))
}

test "only the host arranges, starts or cancels a race" {
  changed = each(
    Race { ..derby(), course: usual_course(:pot) },
    Race { ..derby(), is_started: true },
    Race { ..derby(), players: derby().players.reversed() },
    Race { ..derby(), players: [:person("ann"), :person("bo")], removed_ids: ["cy"] },
    Race { ..derby(), players: derby().players + [:bee("Bumble")] },
    Race { ..derby(), removed_ids: ["di"] },
    Race { ..derby(), title: "Bo's race" },
    Race { ..derby(), created: Moment.epoch() + 1s },
  )
  expect may_save("ann", changed) and not may_save(each("bo", "mal"), changed)
  expect not may_save("bo", Race { ..derby(), host_id: "bo" })
  expect may_save("bo", Race { ..derby(), players: [:person("ann"), :person("cy")] })
  expect is_allowed("ann", current => current.races.remove("1"))
  expect not is_allowed("bo", current => current.races.remove("1"))
}

test "someone whom the host has removed stays out" {
  without_cy = derby().without(:person("cy"))
  removed = Race { ..without_cy, removed_ids: ["cy"] }
  expect may_save("ann", removed) and not may_save(each("ann", "bo"), without_cy)
  expect not may_save("ann", without_cy, over: removed)

  rejoined = Race { ..derby(), removed_ids: ["cy"] }
  expect not may_save("cy", rejoined, over: removed)
  expect may_save("cy", derby(), over: without_cy)
}

test "only the host makes, changes or ends an invitation" {
  (user_id, race_id) = (each("ann", "bo", "mal"), each("1", "2"))
  invitation = Private(race_id, Invitation { code: "CODE" })
  expect is_allowed(user_id, current => current.invitations.put(race_id, invitation))
    == (user_id == "ann" and race_id == "1")

  var before = State {}
  before.races.insert("1", derby())
  before.invitations.insert("1", Private("1", Invitation { code: "OLD" }))
  expect allows(before, user_id, current => current.invitations.remove("1")) == (user_id == "ann")
  expect allows(before, user_id, current => current.invitations.put("1", invitation))
    == (user_id == "ann")
}

test "a race that has started keeps its course and seats" {
  started = Race { ..derby(), is_started: true }
  expect may_save("ann", started, over: started)
  expect not may_save("ann", derby(), over: started)
  expect not may_save("ann", Race { ..started, course: usual_course(:jar, :free) }, over: started)
  expect not may_save("ann", Race { ..started, players: started.players.reversed() }, over: started)
  expect not is_allowed("ann", saved: started, current => current.races.remove("1"))
}

fn crossing() -> Race { Race { ..derby(), course: usual_course(:spoon, :own) } }

// Ann and Bo have fair routes, and Cy has this one.
fn with_route(label: Str) -> Race {
  routes = ["1-2-3 from A1", "3-2-1 from C2", label].map(it => route(it))
  Race { ..crossing(), is_started: true, routes }
}

test "every runner's route is fair, and is final" {
  started = with_route("2-1-3 from E1")
  expect may_save("ann", started, over: crossing())
  expect not may_save("ann", with_route(each("1-2-3 from B1", "2-3-1 from E4")), over: crossing())
  expect not may_save(each("ann", "cy"), with_route("2-1-3 from E5"), over: started)
}

fn with_pick(id: Str, label: Str) -> Race {
  Race { ..crossing(), picks: Map.of([label], it => (Text(id), route(it))) }
}

test "nobody makes or changes another person's pick" {
  saved = each(crossing(), with_pick("cy", "2-1-3 from E5"))
  user_id = each("ann", "bo", "cy", "mal")
  expect may_save(user_id, with_pick("cy", "2-1-3 from E1"), over: saved) == (user_id == "cy")
}

test "a pick is run, unless the course changes first" {
  picked = with_pick("cy", "2-1-3 from E1")
  expect may_save("ann", with_route("2-1-3 from E1"), over: picked)
  expect not may_save("ann", with_route("2-1-3 from E5"), over: picked)
  expect not may_save(each("ann", "bo"), crossing(), over: picked)
  expect may_save("cy", picked.without(:person("cy")), over: picked)
  expect may_save("ann", derby(), over: picked)
  expect not may_save("ann", Race { ..derby(), is_started: true }, over: picked)

  // This pick would be fair on the new course too.
  moved = picked.course.with_marker(:third, square("C1")) else never
  still_fair = fair_routes(moved).first_where(it => it.is_fair(picked.course)) else never
  kept = with_pick("cy", still_fair.label())
  expect not may_save("ann", Race { ..kept, course: moved }, over: kept)
}

fn with_moves(moves: [Move]) -> Race { scored(Race { ..derby(), is_started: true, moves }) }

// The race with the scores that its moves lead to, if they're fair.
fn scored(race: Race) -> Race {
  game = replay(race.course, race.players.size, race.routes, race.moves) else return race
  Race { ..race, scores: final_scores(game) }
}

fn step(seat: Int, label: Str) -> Move { Move { seat, action: :step(square(label)) } }

test "a move is never changed or taken back" {
  saved = with_moves([step(0, "B7")])
  expect not may_save("ann", with_moves([]), over: saved)
  expect not may_save("ann", with_moves([step(0, "A6")]), over: saved)
}

test "every move follows the rules of the race" {
  expect may_save("ann", with_moves([step(0, "B7")]), over: with_moves([]))
  expect not may_save("ann", with_moves([step(0, "C7")]), over: with_moves([]))
  expect not may_save("bo", with_moves([step(1, "B7")]), over: with_moves([]))
}

test "nobody moves for another person" {
  move = Move { seat: 0, action: each(step(0, "B7").action, :drop_out) }
  expect may_save("ann", with_moves([move]), over: with_moves([]))
  expect not may_save("bo", with_moves([move]), over: with_moves([]))
  expect not may_save("ann", with_moves([step(0, "B7"), step(1, "B7")]), over: with_moves([]))
}

// Ann and a bee, whose turn it is.
fn with_bee(moves: [Move]) -> Race {
  scored(Race { ..with_moves([step(0, "B7")] + moves), players: [:person("ann"), :bee("Bumble")] })
}

test "only a runner's change can carry a bee's step, and nobody makes a bee drop out" {
  stepped = with_bee([step(1, "B7")])
  expect may_save("ann", stepped, over: with_bee([]))
  expect not may_save(each("mal", ""), stepped, over: with_bee([]))
  dropped = with_bee([Move { seat: 1, action: :drop_out }])
  expect not may_save(each("ann", "mal"), dropped, over: with_bee([]))
}

test "not even the host can drop out for another runner" {
  waiting = with_moves([step(0, "B7")])
  dropped = with_moves([step(0, "B7"), Move { seat: 1, action: :drop_out }])
  user_id = each("ann", "bo", "cy", "mal")
  expect may_save(user_id, dropped, over: waiting) == (user_id == "bo")
}

fn with_asks(asks: [Int]) -> Race { Race { ..with_moves([]), asks } }
fn take_out(seat: Int) -> Move { Move { seat, action: :take_out } }

test "nobody asks for another, and only a move clears the asks" {
  user_id = each("ann", "bo", "cy", "mal")
  expect may_save(user_id, with_asks([1]), over: with_asks([])) == (user_id == "bo")
  expect not may_save(user_id, with_asks([]), over: with_asks([1]))
  expect not may_save("cy", with_asks([2]), over: with_asks([1]))

  stepped = with_moves([step(0, "B7")])
  expect may_save("ann", stepped, over: with_asks([1]))
  expect not may_save("ann", Race { ..stepped, asks: [1] }, over: with_asks([1]))
}

test "no one person takes another out of a race" {
  // It's Bo's turn, and Ann is the host.
  waiting = with_moves([step(0, "B7")])
  taken_out = with_moves(waiting.moves + [take_out(1)])
  for asks in [List<Int>(), [0], [1], [0, 1], [3]] {
    expect not may_save("ann", taken_out, over: Race { ..waiting, asks })
  }

  backed = Race { ..waiting, asks: [2] }
  user_id = each("ann", "bo", "cy", "mal")
  expect may_save(user_id, taken_out, over: backed) == (user_id == "ann")

  // Cy's ask was about Bo, and about this turn.
  expect not may_save("ann", with_moves(taken_out.moves + [take_out(2)]), over: backed)
  expect not may_save("ann", taken_out, over: with_asks([2]))

  players: List<Player> = [:person("ann"), :person("bo"), :bee("Bumble")]
  expect not may_save("ann", Race { ..taken_out, players }, over: Race { ..backed, players })
}

test "a take-out needs more than half of those with a say, and one of them to send it" {
  players = derby().players + [:person("di"), :person("ed"), :person("flo")]
  waiting = scored(Race { ..with_moves([Move { seat: 5, action: :drop_out }]), players })
  taken_out = scored(Race { ..waiting, moves: waiting.moves + [take_out(0)] })
  expect may_save("di", taken_out, over: Race { ..waiting, asks: [1, 2] })
  expect not may_save("di", taken_out, over: Race { ..waiting, asks: [1, each(1, 3, 5)] })
  expect not may_save("flo", taken_out, over: Race { ..waiting, asks: [1, 2, 3] })
}

test "each final time and place is saved, and stays" {
  waiting = with_moves([step(0, "B7")])
  dropped = with_moves(waiting.moves + [Move { seat: 0, action: :drop_out }])
  score = Score { seat: 0, seconds: 5, place: none }
  expect dropped.scores == [score] and may_save("ann", dropped, over: waiting)
  for scores in [List<Score>(), [Score { ..score, seconds: 4 }], [Score { ..score, place: 1 }]] {
    expect not may_save("ann", Race { ..dropped, scores }, over: each(waiting, dropped))
  }
}

test "staff and admins have no say in a race" {
  started = with_moves([])
  (saved, changed) = each(
    (derby(), started),
    (derby(), Race { ..derby(), players: derby().players + [:person("di")] }),
    (started, with_moves([step(0, "B7")])),
    (started, with_moves([Move { seat: 0, action: :take_out }])),
  )
  rank = each(Role.staff, Role.admin).rank()
  expect not is_allowed("mal", rank, saved: saved, current => current.races.put("1", changed))
}

fn rematch_by(host_id: Str) -> Race { derby().rematch("1", host_id, Moment.epoch()) }

test "a rematch is made by a runner of a race that's over" {
  drop_outs = [0, 1, 2].map(seat => Move { seat, action: :drop_out })
  over = with_moves(drop_outs)
  user_id = each("ann", "bo", "mal")
  for saved in [derby(), with_moves(drop_outs[..2]), over] {
    expect is_allowed(user_id, saved: saved, db => db.races.insert("2", rematch_by(user_id)))
      == (saved == over and user_id != "mal")
  }

  expect not allows(State {}, "ann", db => db.races.insert("2", rematch_by("ann")))
}

test "not even its host changes which race a rematch runs again" {
  rematch = Race { ..derby(), rematch_of: "0" }
  expect may_save("ann", Race { ..rematch, course: usual_course(:pot) }, over: rematch)
  expect not may_save("ann", derby(), over: rematch)
  expect not may_save("ann", Race { ..rematch, rematch_of: "2" }, over: rematch)
  expect not may_save("ann", rematch, over: derby())
}
