// Different names, numbered in order. It's a hash table of just their numbers, which is a fraction
// of a Map's size. That matters because every search pushes it out of the cache.

// A bucket's tag is a byte of its name's hash, which saves reading most of the wrong names.
pub type Directory { pub readonly names: List<Text>, tags: List<u8>, numbers: List<u32> }

const vacant: u8 = 0

pub fn Directory.new(capacity: Size) -> Directory {
  buckets = 2 * capacity + 1
  Directory { names: [], tags: List.filled(buckets, vacant), numbers: List.filled(buckets, u32(0)) }
}

// Gives a name the next number, or returns false if it has one already.
pub fn Directory.add(edit self, name: Str) -> Bool {
  require 2 * @names.size + 1 < @tags.size

  (bucket, tag) = @find_bucket(name)
  if @tags[bucket] != vacant { return false }
  (@tags[bucket], @numbers[bucket]) = (tag, u32(@names.size))
  @names.push(name)
  true
}

pub fn Directory.number_of(self, name: Str) -> u32? {
  (bucket, _) = @find_bucket(name)
  if @tags[bucket] == vacant { none } else { @numbers[bucket] }
}

// Returns the bucket that has a name, or else the vacant one where it would go, and the name's tag.
inline fn Directory.find_bucket(self, name: Str) -> (Size, u8) {
  hashed = hash(name)
  tag = u8.wrap(hashed) | 1
  var bucket = Int(hashed.mul_high(u64(@tags.size)))
  @numbers.prefetch(bucket)
  while @tags[bucket] != vacant and (@tags[bucket] != tag or @names[@numbers[bucket]] != name) {
    bucket = if bucket + 1 == @tags.size { 0 } else { bucket + 1 }
  }

  (bucket, tag)
}

fn hash(name: [u8]) -> u64 {
  var state = u64(name.size), rest = name
  while rest.size > 8 {
    state = mix(state ^ rest.load_le64(0))
    rest = rest[8..]
  }

  mix(mix(state ^ rest.load_le64_padded()))
}

const golden_ratio: u64 = 0x9e37_79b9_7f4a_7c15

fn mix(word: u64) -> u64 { (word *% golden_ratio) ^ word.mul_high(golden_ratio) }
