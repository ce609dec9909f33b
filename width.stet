// A search is mostly waiting for memory, so it stores the numbers of stations and slots in 16 bits
// when the timetable allows, and otherwise in 32. That type is the N of all the generic code.
import ./groups

pub trait Width: Plain + Ordered {
  // This stands for a missing arrival or departure, and is after every real slot.
  const no_slot: Self
  low_bits(number: u32) -> Self
  wide(self) -> u32
}

pub u16 is Width {
  no_slot = u16.max_value()
  fn low_bits(number: u32) -> u16 { u16.wrap(number) }
  fn wide(self) -> u32 { self }
}

pub u32 is Width {
  no_slot = u32.max_value()
  fn low_bits(number: u32) -> u32 { number }
  fn wide(self) -> u32 { self }
}

pub fn narrow<N: Width>(number: Int) -> N {
  require 0 <= number <= N.no_slot.wide()

  N.low_bits(u32(number))
}

// Every station's number fits, and so do its slots, of which each call can take two.
pub spec fn fits<N: Width>(station_count: Int, called_at: [u32]) -> Bool {
  station_count <= N.no_slot.wide() and every station in 0..station_count {
    2 * groups.members(called_at, station).size <= N.no_slot.wide()
  }
}

pub fn fits_16_bits(station_count: Size, called_at: [u32]) -> Bool {
  proved require every station in called_at { station < station_count }
  claim result == fits<u16>(station_count, called_at)

  var calls = List.filled(station_count, 0)
  for at, station in called_at {
    invariant every other, count in calls { count == groups.members(called_at[..at], other).size }

    calls[station] += 1
  }

  station_count <= u16.max_value() and calls.all(count => 2 * count <= u16.max_value())
}
