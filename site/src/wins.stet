// The rounds that a person has won, which the browser keeps.
import json { Json }
import ./round { Number }

// A round that hasn't been won has no entry.
pub type Wins { fewest_bites: Map<Number, Size> }
pub Wins is Json

pub fn Wins.new() -> Wins { Wins { fewest_bites: Map() } }

pub fn Wins.best(self, number: Number) -> Size? { @fewest_bites.get(number) }

pub fn Wins.add(edit self, number: Number, bites: Size) {
  claim @best(number) == min(bites, (old self).best(number) else bites)
  claim every other: Number { other == number or @best(other) == (old self).best(other) }

  @fewest_bites[number] = min(bites, @best(number) else bites)
}
