// Places in the first colony, which the page opens with and round 1 uses too.
import shading { vec2 }

pub const nest = vec2(192.5, 120.5)

// This fork's stem leads east to the nest.
pub const west_fork = vec2(133, 117)

// This one leads to round 1's cake.
pub const south_fork = vec2(159, 165)
