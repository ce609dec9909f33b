// What a list of boardings holds, and why the table of bits fills it rightly.
part of boarding

// Each journey ends in a real slot, and before the earliest that was known at its station.
pub spec fn are_new<N: Width>(network: Network<N>, found: [Found<N>], earliest: [N]) -> Bool {
  earliest.size == network.station_count()
    and found.size <= N.no_slot.wide()
    and rounds.beats(found, earliest)
    and every one in found { network.has_slot(one.station, one.arrival) }
}

pub spec fn Boardings.starts_with(self, before: Boardings<N>) -> Bool {
  before.has_room() and @has_room() and before.count <= @count and every ticket in 0..before.count {
    @ids[ticket] == before.ids[ticket]
      and @after[ticket] == before.after[ticket]
      and @slots[ticket] == before.slots[ticket]
  }
}

spec fn has(ids: [SlotId], count: Int, id: Int) -> Bool {
  any ticket in 0..min(count, ids.size) { ids[ticket] == id }
}

spec fn follow<N: Width>(
  network: Network<N>,
  found: [Found<N>],
  ids: [SlotId],
  after: [N],
  slots: [N],
  count: Int,
) -> Bool {
  count <= ids.size and count <= after.size and count <= slots.size and every ticket in 0..count {
    found.get(after[ticket].wide()) is some(feeder)
      and feeder.arrival <= slots[ticket]
      and network.has_train(feeder.station.wide(), slots[ticket].wide())
      and ids[ticket] == network.id_of(feeder.station, slots[ticket])
  }
}

spec fn has_connections<N: Width>(
  network: Network<N>,
  found: Found<N>,
  beaten: N,
  ids: [SlotId],
  count: Int,
) -> Bool {
  every slot in 0..beaten.wide() {
    not network.connects(found.station, found.arrival, slot)
      or has(ids, count, network.first_slot(found.station.wide()) + slot)
  }
}

fn is_bit_table(table: [[u8; 8]]) -> Bool {
  table.size == 512 and every byte in 0..256 {
    lists_bits(table[byte], u8(byte), 0) and lists_bits(table[256 + byte], u8(byte), 8)
  }
}

fn lists_bits(row: [u8; 8], byte: u8, first: u8) -> Bool {
  (every k in 0..byte.count_ones() {
    0 <= Int(row[k]) - first < 8 and (byte >> (row[k] - first)) % 2 == 1
  })
    and every bit in 0..8 {
      (byte >> bit) % 2 == 0 or any k in 0..byte.count_ones() { row[k] == first + bit }
    }
}

spec fn nth_bit(table: [[u8; 8]], caught: u32, k: Int) -> u8 {
  opaque

  require table.size == 512, caught <= u16.max_value(), 0 <= k < caught.count_ones()

  in_low = u8.wrap(caught).count_ones()
  if k < in_low { table[caught % 256][k] } else { table[256 + caught / 256][min(k - in_low, 7)] }
}

proof fn halves_list_bits(table: [[u8; 8]], caught: u32) {
  require is_bit_table(table), caught <= u16.max_value()
  claim caught.count_ones() <= u8.wrap(caught).count_ones() + 8
  claim every k in 0..caught.count_ones() {
    nth_bit(table, caught, k) < 16 and has_bit(caught, nth_bit(table, caught, k))
  }

  claim every bit in 0..16 {
    not has_bit(caught, bit) or any k in 0..caught.count_ones() { nth_bit(table, caught, k) == bit }
  }

  (low, high) = (u8(caught % 256), u8(caught / 256))
  prove lists_bits(table[low], low, 0) and lists_bits(table[256 + high], high, 8)
  prove u8.wrap(caught) == low
    and caught.count_ones() == low.count_ones() + high.count_ones() by bits
  prove every bit in 0..8 {
    has_bit(caught, bit) == ((low >> bit) % 2 == 1)
      and has_bit(caught, bit + 8) == ((high >> bit) % 2 == 1)
  } by bits

  prove every k in 0..low.count_ones() { nth_bit(table, caught, k) == table[low][k] } by {
    unfold nth_bit(table, caught, k)
  }

  prove every k in 0..high.count_ones() {
    nth_bit(table, caught, low.count_ones() + k) == table[256 + high][k]
  } by {
    unfold nth_bit(table, caught, low.count_ones() + k)
  }

  prove every bit in 0..16 {
    if has_bit(caught, bit) {
      any k in 0..caught.count_ones() { nth_bit(table, caught, k) == bit }
    }
  } by {
    if bit < 8 {
      k = table[low][..low.count_ones()].find(u8(bit)) else 0
      prove nth_bit(table, caught, k) == bit
    } else {
      prove (high >> (bit - 8)) % 2 == 1
      k = table[256 + high][..high.count_ones()].find(u8(bit)) else 0
      prove nth_bit(table, caught, low.count_ones() + k) == bit
    }
  }
}
