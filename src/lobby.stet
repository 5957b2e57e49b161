// Getting a race ready: its course, its seats, each person's pick, and the start.
import calls
import random
import server/backend { After, Tx, User }
import ../share/course { Course, Grid, Marker, Order, usual_course }
import ../share/route { Route, no_length_fits, race_length }
import ../share/seats { Player, min_runners, no_seat_is_free }
import ../share/square { Square }
import ./access
import ./bees
import ./dealing
import ./race { Race }
import ./state { State }

export mutation place_marker(user: User, edit db: State, id: Text, marker: Marker, square: Square) {
  race = access.to_arrange(db, user, id)
  course = race.course.with_marker(marker, square)
    else fail calls.invalid("Choose a square on the grid that has no other marker.")
  db.races.put(id, race.with_course(course))
}

export mutation set_grid(user: User, edit db: State, id: Text, grid: Grid) {
  race = access.to_arrange(db, user, id)
  if grid == race.course.grid { return }
  db.races.put(id, race.with_course(usual_course(grid, race.course.order)))
}

export mutation set_order(user: User, edit db: State, id: Text, order: Order) {
  race = access.to_arrange(db, user, id)
  db.races.put(id, race.with_course(Course { ..race.course, order }))
}

export mutation order_seats(user: User, edit db: State, id: Text, players: List<Player>) {
  race = access.to_arrange(db, user, id)
  if players.size != race.players.size or not race.players.all(player => players.has(player)) {
    fail calls.invalid("Someone has joined or left since then. Put the seats in order again.")
  }

  // A list of that size which has every runner has no room for anyone else.
  proof pigeonhole(race.players, player => player, players)
  db.races.put(id, Race { ..race, players })
}

export mutation add_bee(user: User, edit db: State, id: Text) {
  race = access.to_arrange(db, user, id)
  if race.is_full() { fail calls.invalid(no_seat_is_free) }
  name = bees.names.first_where(it => not race.players.has(:bee(it)))
    else panic("there's a name for every seat but the host's")
  db.races.put(id, Race { ..race, players: race.players + [:bee(name)] })
}

export mutation remove(user: User, edit db: State, id: Text, player: Player) {
  // Once the host is told that someone is removed, they have no seat and can't take one.
  claim if succeeds {
    db.races.row(id) is some(saved)
      and not saved.players.has(player)
      and (if player is :person(who) and db.names.has(who) { saved.removed_ids.has(who) })
  }

  // Nobody else loses their seat or their place in the order, and no other id is kept out.
  claim if succeeds {
    (old db).races.row(id) is some(was)
      and db.races.row(id) is some(saved)
      and saved.players == was.players.filter(other => other != player)
      and every who in saved.removed_ids {
        was.removed_ids.has(who)
          or (player == :person(who) and (was.players.has(player) or db.names.has(who)))
      }
  }

  var race = access.to_arrange(db, user, id)
  if player == :person(race.host_id) { fail calls.invalid(host_has_to_stay) }

  // They may have just left by themselves. An id that's made up isn't kept, or a host could fill
  // the store with them.
  if player is :person(person_id)
      and (race.players.has(player) or db.names.has(person_id))
      and not race.removed_ids.has(person_id) {
    race.removed_ids.push(person_id)
  }

  db.races.put(id, race.without(player))
}

export mutation leave(user: User, edit db: State, id: Text) {
  (race, _) = access.as_runner(db, user, id)
  if race.is_started {
    fail calls.invalid("The race has started. You can drop out instead.")
  }

  if access.is_host(user, race) { fail calls.invalid(host_has_to_stay) }
  db.races.put(id, race.without(:person(user.id)))
}

const host_has_to_stay = "A host can't leave their race, but can cancel it."

export mutation cancel(user: User, edit db: State, id: Text) {
  _ = access.to_arrange(db, user, id)
  db.races.remove(id)
  db.invitations.remove(id)
}

export mutation pick_route(user: User, edit db: State, id: Text, route: Route) {
  claim succeeds
    == (access.has_seat(old db, user, id)
      and (old db).races.row(id) is some(was)
      and not was.is_started
      and was.course.order is :own
      and route.is_fair(was.course))

  // It becomes the sender's pick, and nothing else changes.
  claim if succeeds {
    (old db).races.row(id) is some(was)
      and db.races.row(id) is some(saved)
      and db.races.differs_only_at((old db).races, id)
      and identical(saved, Race { ..was, picks: saved.picks })
      and every who: Text {
        saved.picks.get(who) == if who == user.id { some(route) } else { was.picks.get(who) }
      }
  }

  var race = access.to_pick_in(db, user, id)
  if race.course.order is not :own { fail calls.invalid("This race doesn't have own routes.") }
  if race_length(race.course) is none { fail calls.invalid(no_length_fits) }
  if not route.is_fair(race.course) {
    fail calls.invalid("That isn't a fair route on the course as it is now. Pick another.")
  }

  race.picks[user.id] = route
  db.races.put(id, race)
}

// What the host agrees to by starting. The picks are secret, so they're no part of it.
pub data Lineup { course: Course, players: List<Player> }

// `seen` is what the host's screen shows. It isn't a calls.Seen, since that would refuse the first
// press of every host who has watched their friends arrive.
export mutation start(_: User, id: Text, seen: Lineup) -> After<Start, ()> {
  claim if succeeds { result.value.id == id and result.value.seen == seen }

  After(Start { id, seen, seed: Random.bytes(8).load_le64(0) })
}

// `seed` decides which routes are dealt.
data Start { id: Text, seen: Lineup, seed: u64 }

Start is backend.Change {
  fn save(self, user: User, edit db: State, edit _tx: Tx) {
    claim if succeeds {
      db.races.row(@id) is some(saved)
        and saved.is_started
        and saved.course == @seen.course
        and saved.players == @seen.players
        and saved.has_only_bee_steps_after(0)
        and saved.awaits_no_bee()
    }

    // Nobody has farther to go than anyone else.
    claim if succeeds {
      db.races.row(@id) is some(saved) and every one in saved.routes {
        every other in saved.routes { one.length(saved.course) == other.length(saved.course) }
      }
    }

    // A runner who hadn't picked gets an order that no other runner has.
    claim if succeeds {
      (old db).races.row(@id) is some(was)
        and db.races.row(@id) is some(saved)
        and deals_apart(was, saved.routes)
    }

    race = access.to_arrange(db, user, @id)
    if @seen.course != race.course or @seen.players != race.players {
      fail calls.invalid(
        "The runners or the course have just changed. Have a look, and start again."
      )
    }

    if race.players.size < min_runners { fail calls.invalid("A race needs at least two runners.") }
    routes = starting_routes(race, @seed)
    var started = Race { ..race, is_started: true, routes, picks: Map() }
    started.move_bees()
    db.races.put(@id, started.with_scores())
  }
}

fn starting_routes(race: Race, seed: u64) -> List<Route> {
  claim if succeeds {
    (every route in result { route.is_fair(race.course) }) and deals_apart(race, result)
  }

  if race.course.order is not :own { return [] }
  if race_length(race.course) is none { fail calls.invalid(no_length_fits) }
  picks = race.players.map(player => if player is :person(id) { race.picks.get(id) } else { none })
  var rng = random.new(seed)
  dealing.deal(race.course, picks, edit rng)
}

spec fn deals_apart(race: Race, routes: [Route]) -> Bool {
  every seat, route in routes {
    (race.players.get(seat) is some(player) and race.has_pick(player))
      or every other in 0..routes.size { other == seat or routes[other].order != route.order }
  }
}
