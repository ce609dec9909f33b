// Different names, numbered in order. It's a hash table of just their numbers, which is a fraction
// of a Map's size. That matters because every search pushes it out of the cache.

// A bucket's tag is a byte of its name's hash, which saves reading most of the wrong names.
pub type Directory { pub readonly names: List<Text>, tags: List<u8>, numbers: List<u32> }
  where tags.size == numbers.size and names.size < tags.size
  claim @tags.count(tag => tag != vacant) == @names.size
  claim every bucket, tag in @tags { tag == vacant or @numbers[bucket] < @names.size }
  claim every number, name in @names {
    any bucket in 0..@tags.size { @numbers[bucket] == number and leads_to(@tags, name, bucket) }
  }
  // No name has two numbers.
  claim every j in 0..@names.size {
    every i in 0..j { @names[i] != @names[j] }
  }

// A search for the name gets to this bucket before any vacant one, and finds the name's tag there.
spec fn leads_to(tags: [u8], name: [u8], bucket: Int) -> Bool {
  0 <= bucket < tags.size and tags[bucket] == tag_of(name) and every other, tag in tags {
    tag != vacant or not is_passed(home_of(name, tags.size), other, bucket)
  }
}

// Going from one bucket to another, and round from the last to the first, passes this one.
spec fn is_passed(start: Int, bucket: Int, end: Int) -> Bool {
  if start <= end { start <= bucket < end } else { start <= bucket or bucket < end }
}

spec fn home_of(name: [u8], size: Int) -> Int { hash(name) * size / (1 << 64) }

spec fn tag_of(name: [u8]) -> u8 { u8.wrap(hash(name)) | 1 }

pub spec fn Directory.capacity(self) -> Int { (@tags.size - 1) / 2 }

const vacant: u8 = 0

pub fn Directory.new(capacity: Size) -> Directory {
  claim result.names.is_empty() and result.capacity() == capacity

  buckets = 2 * capacity + 1
  Directory { names: [], tags: List.filled(buckets, vacant), numbers: List.filled(buckets, u32(0)) }
}

// Gives a name the next number, or returns false if it has one already.
pub fn Directory.add(edit self, name: Str) -> Bool {
  require 2 * @names.size + 1 < @tags.size, @names.size <= u32.max_value()
  claim result == not (old @names).has(name)
  claim if result { @names == old @names + [name] } else { @names == old @names }
  claim @capacity() == (old self).capacity()

  (bucket, tag) = @find_bucket(name)
  if @tags[bucket] != vacant { return false }
  (@tags[bucket], @numbers[bucket]) = (tag, u32(@names.size))
  @names.push(name)
  true
}

pub fn Directory.number_of(self, name: Str) -> u32? {
  claim if result is some(number) {
    number < @names.size and @names[number] == name
  } else {
    not @names.has(name)
  }

  (bucket, _) = @find_bucket(name)
  if @tags[bucket] == vacant { none } else { @numbers[bucket] }
}

// Returns the bucket that has a name, or else the vacant one where it would go, and the name's tag.
inline fn Directory.find_bucket(self, name: Str) -> (Size, u8) {
  claim result.0 < @tags.size and result.1 == tag_of(name)
  claim if @tags[result.0] == vacant {
    not @names.has(name) and every other, tag in @tags {
      tag != vacant or not is_passed(home_of(name, @tags.size), other, result.0)
    }
  } else {
    @names[@numbers[result.0]] == name
  }

  claim terminates

  hashed = hash(name)
  tag = u8.wrap(hashed) | 1
  var bucket = Int(hashed.mul_high(u64(@tags.size)))
  @numbers.prefetch(bucket)
  spec home = bucket
  spec gap = @tags.find(vacant) else 0
  prove home == home_of(name, @tags.size) and @tags[gap] == vacant
  while @tags[bucket] != vacant and (@tags[bucket] != tag or @names[@numbers[bucket]] != name) {
    invariant every other in 0..@tags.size {
      if is_passed(home, other, bucket) {
        @tags[other] != vacant and (@tags[other] != tag or @names[@numbers[other]] != name)
      }
    }

    decreases if bucket <= gap { gap - bucket } else { gap + @tags.size - bucket }

    bucket = if bucket + 1 == @tags.size { 0 } else { bucket + 1 }
  }

  (bucket, tag)
}

fn hash(name: [u8]) -> u64 {
  claim never panics
  claim terminates

  var state = u64(name.size), rest = name
  while rest.size > 8 {
    state = mix(state ^ rest.load_le64(0))
    rest = rest[8..]
  }

  mix(mix(state ^ rest.load_le64_padded()))
}

const golden_ratio: u64 = 0x9e37_79b9_7f4a_7c15

fn mix(word: u64) -> u64 { (word *% golden_ratio) ^ word.mul_high(golden_ratio) }
