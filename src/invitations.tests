import tasks
import server/scenarios { anonymous }
import ./helpers/accounts { joined, signed_in }
import ./helpers/requests { code_of, names_in }
import ./helpers/setups { derby }
import ./main { play }
import ./races

with scenarios

test "a code gives one seat, however often and in whatever case it's typed" {
  play(() => {
    (ann, bo, id) = derby()
    expect bo.send(Server.invitations.accept(" {code_of(ann, id).lower_ascii()} ")) == id
    expect names_in(bo, id) == ["Ann", "Bo"]
  })
}

test "without the code, not even an admin sees a race or gets a seat" {
  play(() => {
    (ann, _, id) = derby()
    for stranger in [joined("Mal"), signed_in("admin")] {
      expect stranger.send(Server.races.one(id)) fails e and e.kind is :not_found
      expect stranger.send(Server.invitations.preview("")) fails e and e.kind is :not_found
      expect stranger.send(Server.invitations.accept(id)) fails e and e.kind is :not_found
    }

    expect anonymous().send(Server.invitations.preview(code_of(ann, id))) fails e
      and e.kind is :signed_out
  })
}

test "six friends grab at four free seats, and the last two are told that they're taken" {
  play(() => {
    (ann, _, id) = derby()
    accepting = Server.invitations.accept(code_of(ann, id))
    friends = ["Cy", "Di", "Ed", "Flo", "Gus", "Hal"].map(name => joined(name))
    replies = tasks.map_index(friends.size, i => friends[i].post_call(accepting))
    expect replies.count(it => it.status() == 200) == 4
    expect replies.count(it => it.contains("Every seat in this race is taken.")) == 2
    expect names_in(ann, id).size == 6
  })
}

test "codes are ten characters, drawn from 32 that can't be misread" {
  codes = List.filled_by(200, _ => new_code())
  expect codes.all(code => code.size == 10) and Set.of(codes).size == 200
  used = Set.of(codes.join("").bytes)
  expect used.size == 32 and not "0O1I".bytes.any(letter => used.has(letter))
}
