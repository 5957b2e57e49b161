// Who may have a seat, and how many runners a race may have.

// A bee is a runner that the server moves.
pub type Player = person(id: Text) | bee(name: Text)

pub const min_runners = 2
pub const max_runners = 6

pub const no_seat_is_free = "Every seat in this race is taken."
