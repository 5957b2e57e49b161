// Tries what privacy.stet has to suppose: that on any data which the server saves, a request is
// still answered after a change that its sender isn't meant to see.
import server/scenarios { TestClient, kill, start }
import ../share/course { usual_course }
import ../share/route { route }
import ./helpers/requests { again, code_of, start_race }
import ./helpers/setups { crossing_of, ended_sprint }
import ./invitations
import ./lobby
import ./main { play }
import ./moves
import ./races

type Rival = bo | cy

// All but the last two are made in the newest rematch, if they're allowed there.
type Change =
  | race_again
  | race_rematch_again
  | add_bee
  | leave
  | begin
  | drop_out
  | cancel
  | swap_pick
  | restart

type Changes = List<(Rival, Change)> where it.size <= 12

test "a request gets the same answer after changes to rematches that you aren't in, or to a pick" (
  changes: Changes,
) with scenarios {
  set_time_limit(2m)
  play(() => {
    (runners, raced) = ended_sprint(["Ann", "Bo", "Cy"], bees: 1)
    (ann, lobby_id) = (runners[0], crossing_of(runners))
    picks = [route("3-2-1 from C2"), route("2-1-3 from E1")]
    for rival in runners[1..] { rival.send(Server.lobby.pick_route(lobby_id, picks[0])) }
    code = code_of(ann, lobby_id)
    before = answers_to(ann, [raced, lobby_id, "no such race"], code)

    var newest = again(runners[1], raced)
    for at, (who, change) in changes {
      rival = runners[1 + Int(who)]
      _ = match change {
        :race_again => newest = again(rival, raced)
        :race_rematch_again => newest = again(rival, newest)
        :add_bee => rival.send(Server.lobby.add_bee(newest))
        :leave => rival.send(Server.lobby.leave(newest))
        :begin => start_race(rival, newest)
        :drop_out => rival.send(Server.moves.drop_out(newest))
        :cancel => rival.send(Server.lobby.cancel(newest))
        :swap_pick => rival.send(Server.lobby.pick_route(lobby_id, picks[at % 2]))
        :restart => {
          kill()
          start([])
        }
      } catch refusal {
        expect refusal.kind is :forbidden | :not_found | :invalid
      }

      expect answers_to(ann, [raced, lobby_id, newest], code) == before
    }
  })
}

// Who wants to race again is left out, since the old race's runners are meant to be told.
fn answers_to(asker: TestClient, ids: [Text], code: Str) -> (List<ShownRace>, Text, Preview) {
  shown = ids[..2].map(id => ShownRace { ..asker.send(Server.races.one(id)), rematch_maker: none })
  refused = asker.post_call(Server.races.one(ids[2]))
  (shown, "{refused.status()} {refused.body}", asker.send(Server.invitations.preview(code)))
}

test "the store won't save a second rematch of a race, on which its lookup would panic" {
  rematch =
    Race("Derby", "ann", Moment.epoch(), usual_course(:jar)).rematch("1", "ann", Moment.epoch())
  var db = State {}
  db.races.insert("2", rematch)
  expect db.races.has_conflict("3", rematch)
  expect not db.races.has_conflict("3", Race { ..rematch, rematch_of: "2" })
}
