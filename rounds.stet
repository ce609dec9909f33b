// What a search finds: the journeys of each round, each of which extends one from the round before.
import ./slots { Slot }

// A Time in 32 bits.
pub type ShortTime = i32 where 0 <= it <= 1_000_000_000

// A journey's last train. It leaves in this slot, from the end of the journey at position `after`
// in the previous round. In a first round it leaves from the origin, and `after` means nothing.
pub data Boarding { after: u32, slot: Slot }

pub data Found { station: u32, arrival: Slot, boarding: Boarding }

// The journeys with one departure time and one number of changes, in order of their stations.
pub data Round { departs: ShortTime, changes: u32, found: List<Found> }
