// Places that many tests use. Most are in the first colony, which is round 1's too.
import shading { vec2 }

pub const nest = vec2(192.5, 120.5)

pub const bare_soil = vec2(40, 195)

// This fork's stem leads east to the nest.
pub const west_fork = vec2(133, 117)

// This one leads to round 1's cake.
pub const south_fork = vec2(159, 165)

// These are the forks that win round 7, in its own colony.
pub const seventh_forks = [vec2(134, 58), vec2(160, 161), vec2(257, 54)]
