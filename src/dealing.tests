import ../share/course { usual_course }
import ../share/route { Layout, route }

type Choices = List<u8?> where it.size <= 6

test "whoever has picked what, each of the rest gets a fair route in an order of their own" (
  layout: Layout,
  choices: Choices,
  seed: Int,
) {
  course = layout.course()
  fair = fair_routes(course)
  if fair.is_empty() { return }
  picks = choices.map(choice => choice.map(at => fair[Int(at) % fair.size]))
  var rng = random.new(seed)
  routes = deal(course, picks, edit rng)
  expect routes.size == picks.size
  for seat, dealt in routes {
    expect fair.has(dealt)
    expect if picks[seat] is none {
      routes.count(it => it.order == dealt.order) == 1
    } else {
      picks[seat] == dealt
    }
  }
}

test "any fair route can be dealt, unless a later seat has picked its order" {
  course = usual_course(:spoon)
  var rng = random.new(1)
  dealt = List.filled_by(500, _ => deal(course, [none, route("1-2-3 from A1")], edit rng)[0])
  expect Set.of(dealt) == Set.of(fair_routes(course).filter(it => it.order is not :one_two_three))
}
