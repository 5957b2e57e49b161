import tasks
import server/scenarios { kill, start, wait }
import ../share/square { square }
import ./helpers/accounts { joined }
import ./helpers/requests { game_of, lineup_of, names_in, run_steps, start_race, times_in }
import ./helpers/setups { derby, derby_of, started_derby }
import ./lobby
import ./main { play }

with scenarios

test "each step that's against the rules is refused, with the reason" {
  play(() => {
    (ann, bo, id) = derby()
    stepping = Server.moves.step(id, square("B7"), 0)
    expect ann.send(stepping) fails e and e.message == "The race hasn't started yet."
    start_race(ann, id)
    expect bo.send(stepping) fails e and e.message == "It's another runner's turn."
    expect joined("Mal").send(stepping) fails e and e.kind is :not_found
    for label in ["B6", "C7", "A7", "A8"] {
      expect ann.send(Server.moves.step(id, square(label), 0)) fails e
        and e.message.contains("one square")
    }

    ann.send(stepping)
    expect bo.send(stepping) fails e and e.message.contains("moved on")
    bo.send(Server.moves.drop_out(id))
    expect bo.send(Server.moves.step(id, square("B7"), 1)) fails e
      and e.message.contains("already over")
    expect times_in(ann, id) == [5, 0]
  })
}

test "a tunnel is still open after a restart and three days" {
  play(() => {
    (ann, bo, id) = started_derby()
    run_steps([ann, bo], id, "B7 A6 C7")
    kill()
    wait(72h)
    start([])
    run_steps([ann, bo], id, "A7 B7")
    expect times_in(ann, id) == [10, 7]
  })
}

test "of steps that are sent at once, just one is made, though its runner is next again" {
  play(() => {
    (ann, bo, id) = started_derby()
    run_steps([ann, bo], id, "B7 A6 C7")
    senders = [copy bo, copy ann, copy bo, copy bo]
    replies = tasks.map_index(4, i => senders[i].post_call(Server.moves.step(id, square("A7"), 3)))
    expect replies.count(it => it.status() == 200) == 1
    expect times_in(ann, id) == [10, 6]
  })
}

test "a step is saved once, even if the server crashes or its disk fails" {
  play(() => {
    (ann, bo, id) = started_derby()
    same_call = ann.with_header("idempotency-key", "first-step")
    _ = simulate(() => same_call.post_call(Server.moves.step(id, square("B7"), 0)))
    same_call.send(Server.moves.step(id, square("B7"), 0))
    expect times_in(bo, id) == [5, 0]
  })
}

test "a bee moves whenever it's its turn, from the start to the finish" {
  play(() => {
    ann = joined("Ann")
    id = derby_of([ann], "Practice")
    ann.send(Server.lobby.add_bee(id))
    ann.send(Server.lobby.order_seats(id, lineup_of(ann, id).players.reversed()))
    start_race(ann, id)
    expect times_in(ann, id) == [5, 0]
    ann.send(Server.moves.drop_out(id))
    expect times_in(ann, id) == [(8 + 4 + 6) * 5, 0] and game_of(ann, id).is_over()
  })
}

test "bees only fill the seats that are free" {
  play(() => {
    (ann, _, id) = derby()
    for _ in 0..4 { ann.send(Server.lobby.add_bee(id)) }
    expect ann.send(Server.lobby.add_bee(id)) fails e and e.message.contains("Every seat")
    expect names_in(ann, id) == ["Ann", "Bo", "Bumble", "Clover", "Nectar", "Pollen"]
  })
}
