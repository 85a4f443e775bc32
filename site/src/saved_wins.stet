// The wins, as the browser keeps them.
import storage
import ./round { Number }
import ./wins { Wins }

live slot = storage.slot("wins", Wins.new())

// A slot would keep its last value if another tab saved something that can't be read.
pub live all = if @slot.is_unreadable { Wins.new() } else { @slot.value }

pub fn add(number: Number, bites: Size) { @slot.change(it => it.add(number, bites)) }
