// All that the player chooses before a dig, in either kind of play: a throw, and the drop's size.
import json { Json }
import ./flight { Throw }

pub const smallest_drop = 1000
pub const largest_drop = 12_000
pub const size_step = 500
pub type DropSize = Int where smallest_drop <= it <= largest_drop and it % size_step == 0

pub data Shot is Json { throw: Throw, size: DropSize }
