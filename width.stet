// A search is mostly waiting for memory, so it stores the numbers of stations and slots in 16 bits
// when the timetable allows, and otherwise in 32. That type is the N of all the generic code.

pub trait Width: Plain + Ordered {
  // This stands for a missing arrival or departure, and is after every real slot.
  const no_slot: Self
  narrow(number: Int) -> Self
  low_bits(number: u32) -> Self
  wide(self) -> u32
}

pub u16 is Width {
  no_slot = u16.max_value()
  fn narrow(number: Int) -> u16 { u16(number) }
  fn low_bits(number: u32) -> u16 { u16.wrap(number) }
  fn wide(self) -> u32 { self }
}

pub u32 is Width {
  no_slot = u32.max_value()
  fn narrow(number: Int) -> u32 { u32(number) }
  fn low_bits(number: u32) -> u32 { number }
  fn wide(self) -> u32 { self }
}

// Each call can take two slots at its station.
pub fn fits_16_bits(station_count: Size, called_at: [u32]) -> Bool {
  var calls = List.filled(station_count, 0)
  for station in called_at { calls[station] += 1 }
  station_count <= u16.max_value() and calls.all(count => 2 * count <= u16.max_value())
}
