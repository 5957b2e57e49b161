// How many runners a race may have.
pub const min_runners = 2
pub const max_runners = 6
