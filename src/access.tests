import server/access_test { Customer }
import server/scenarios { TestClient, anonymous }
import server/two_worlds
import ../share/course { Marker }
import ../share/route { Sequence, fair_routes, route }
import ../share/square { Square }
import ./helpers/accounts { invited, joined, signed_in }
import ./helpers/requests { again, code_of, lineup_of, run_steps, start_race }
import ./helpers/setups { crossing, ended_sprint, started_derby }
import ./invitations
import ./lobby
import ./main { play }
import ./moves
import ./people
import ./races
import ./rematches

// This fails if a user can see or change what's another's, or use what's only for staff. It finds
// each export by itself. If the app is meant to share something, list that here.
test "each route keeps users apart" with scenarios {
  set_time_limit(5m)
  access_test.run(play, set_up_users, [
    :shared("/_calls/account/join"),
    :shared("/_calls/reset/*"),
    // A code is meant to work for whoever is given it.
    :shared_input("POST /_calls/invitations/preview", "code"),
    :shared_input("POST /_calls/invitations/accept", "code"),
  ])
}

// The test above lets a `:shared` route send anything. This one plays a scene twice, changing only
// a secret, and fails if any route then sends an outsider something different. Copy it for each
// thing that your app hides, such as a private title or a bid.
test "only staff can tell what a member's email address is" with scenarios {
  set_time_limit(5m)
  two_worlds.run(play, worlds => {
    (admin, (bo, _)) = (signed_in("admin"), invited("bo"))
    race_together(bo, joined("cy"), joined("di"))
    _ = worlds.secretly_either(
      owner: admin,
      outsiders: [bo, anonymous()],
      () => admin.post_call(Server.people.invite("Ann", "ann@example.com", :member)),
      () => admin.post_call(Server.people.invite("Ann", "amy@example.com", :member)),
    )
  })
}

// These outsiders try every word in the scene, so they have the code too.
test "once a race has started, only its runners can tell how it's going" with scenarios {
  set_time_limit(5m)
  two_worlds.run(play, worlds => {
    ((ann, _, id), mal) = (started_derby(), joined("mal"))
    race_together(mal, invited("cy").0, joined("di"))
    _ = worlds.secretly_either(
      owner: ann,
      outsiders: [mal, signed_in("admin"), anonymous()],
      () => ann.post_call(Server.moves.step(id, Square(1, 6), 0)),
      () => ann.post_call(Server.moves.drop_out(id)),
    )
  })
}

// Starting is left out, since that's meant to show every route.
test "before the start, not even the host can tell which route someone has picked" with scenarios {
  set_time_limit(5m)
  two_worlds.run(
    play,
    worlds => {
      ((runners, id), cy) = (crossing(["Ann", "Bo"]), joined("Cy"))
      (ann, bo) = (runners[0], runners[1])
      race_together(cy, invited("di").0, joined("ed"))
      _ = worlds.secretly_either(
        owner: bo,
        outsiders: [ann, cy, signed_in("admin"), anonymous()],
        () => bo.post_call(Server.lobby.pick_route(id, route("3-2-1 from C2"))),
        () => bo.post_call(Server.lobby.pick_route(id, route("2-1-3 from E1"))),
      )

      _ = cy.send(Server.invitations.preview(code_of(ann, id)))
      ann.send(Server.lobby.pick_route(id, route("3-2-1 from C2")))
      _ = cy.send(Server.invitations.accept(code_of(ann, id)))
    },
    except: ["POST /_calls/lobby/start"],
  )
}

// Racing again is left out, since that's meant to give Bo a seat. The code isn't in this scene.
test "without a seat in a rematch, nobody can tell how it's arranged" with scenarios {
  set_time_limit(5m)
  two_worlds.run(
    play,
    worlds => {
      ((runners, id), mal) = (ended_sprint(["Ann", "Bo"]), joined("mal"))
      race_together(mal, invited("cy").0, joined("di"))
      rematch = again(runners[0], id)
      _ = worlds.secretly_either(
        owner: runners[0],
        outsiders: [runners[1], mal, signed_in("admin"), anonymous()],
        () => runners[0].post_call(Server.lobby.set_grid(rematch, :barrel)),
        () => runners[0].post_call(Server.lobby.add_bee(rematch)),
      )
    },
    except: ["POST /_calls/rematches/race_again"],
  )
}

test "someone who didn't run in a race can't tell that it has a rematch" with scenarios {
  set_time_limit(5m)
  two_worlds.run(play, worlds => {
    ((runners, id), mal) = (ended_sprint(["Ann", "Bo"]), joined("mal"))
    race_together(mal, invited("cy").0, joined("di"))
    _ = worlds.secretly(
      owner: runners[0],
      outsiders: [mal, signed_in("admin"), anonymous()],
      () => runners[0].post_call(Server.rematches.race_again(id)),
    )
  })
}

test "without its code, a stranger can't tell that a race exists" with scenarios {
  set_time_limit(5m)
  two_worlds.run(play, worlds => {
    (ann, mal) = (joined("ann"), joined("mal"))
    race_together(mal, invited("cy").0, joined("di"))
    _ = worlds.secretly(
      owner: ann,
      outsiders: [mal, signed_in("admin"), anonymous()],
      () => ann.post_call(Server.races.host("Secret")),
    )
  })
}

// List what a lower role may use after `except`, so that a route that's added later is refused too.
const only_for_admins = """
  /_calls/people/* except /_calls/people/list /_calls/people/invite /_calls/people/withdraw
  /_calls/people/set_disabled
  """

// This is called for each of two users, on one server. If the test can't make an export work, it
// prints a line to add here, and a release waits for that.
fn set_up_users(name: Str) -> Customer {
  (user, signed_out, admin) = (joined(name), joined("old-{name}"), signed_in("admin"))
  expect signed_out.post("/_calls/sign_out", "").status() == 204
  ((clerk, _), (leaver, leaver_id)) =
    (invited("clerk-{name}", :staff), invited("left-{name}", :staff))
  (friend, third) = (joined("friend-{name}"), joined("third-{name}"))
  race_together(user, friend, third)
  Customer {
    people: [user, friend, third],
    staff: [copy admin, copy clerk],  // They may see every user's data.
    staff_only: ["/_calls/people/*"],
    refused: [(signed_out, "/_calls/account/my_name"), (clerk, only_for_admins)],
    leavers: [(leaver, admin.new_call(Server.people.set_disabled(leaver_id, true)))],
  }
}

// Makes the calls that only work at one stage of a race, which the tests can't find by themselves.
fn race_together(host: TestClient, friend: TestClient, third: TestClient) {
  id = host.send(Server.races.host("Derby"))
  accepting = Server.invitations.accept(code_of(host, id))
  _ = friend.send(accepting)
  friend.send(Server.lobby.leave(id))
  for runner in [friend, third] { _ = runner.send(accepting) }
  host.send(Server.lobby.add_bee(id))
  host.send(Server.lobby.order_seats(id, lineup_of(host, id).players))
  host.send(Server.lobby.remove(id, :bee("Bumble")))
  fair = fair_routes(lineup_of(host, id).course)
  for order in Sequence.all {
    friend.send(Server.lobby.pick_route(id, fair.first_where(it => it.order == order) else never))
  }

  host.send(Server.lobby.set_order(id, :numbered))
  for marker in Marker.all {
    host.send(Server.lobby.place_marker(id, marker, Square(Int(marker), 6)))
  }

  start_race(host, id)
  run_steps([host, friend], id, "B7")
  for runner in [host, third] { runner.send(Server.moves.take_out(id, 1, 1)) }
  for runner in [host, third] { runner.send(Server.moves.drop_out(id)) }
  for runner in [host, friend] { _ = runner.send(Server.rematches.race_again(id)) }
}
