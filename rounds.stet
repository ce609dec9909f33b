// What a search finds: the journeys of each round, each of which extends one from the round before.
import ./width { Width }

// A Time in 32 bits.
pub type ShortTime = i32 where 0 <= it <= 1_000_000_000

// A journey's last train. It leaves in this slot, from the end of the journey at position `after`
// in the previous round. In a first round it leaves from the origin, and `after` means nothing.
pub data Boarding<N: Width> { after: N, slot: N }

pub data Found<N: Width> { station: N, arrival: N, boarding: Boarding<N> }

// The journeys with one departure time and one number of changes, in order of their stations.
pub data Round<N: Width> { departs: ShortTime, changes: u32, found: List<Found<N>> }
