// Why a rival that leads all the way back from the terminus outruns a train.
part of outrun

// The rival leaves in the slot before this one, and outruns the other train from that call on.
spec fn is_after_rival<N: Width>(own: [Hop<N>], rival: [Hop<N>], at: Int, slot: N) -> Bool {
  0 <= at < own.size and slot <= own[at].onward and any place in 0..rival.size {
    rival[place].onward.wide() + 1 == slot.wide() and leads(own, rival, at, place)
  }
}

spec fn leads<N: Width>(own: [Hop<N>], rival: [Hop<N>], at: Int, place: Int) -> Bool {
  require 0 <= at < own.size, 0 <= place < rival.size

  rival[place].to == own[at].to and every later in at + 1..own.size {
    any other in place + 1..rival.size { is_sooner(rival[other], own[later]) }
  }
}

proof fn rival_outruns<N: Width>(
  hops: [Hop<N>],
  starts: [Int],
  train: Int,
  rival: Int,
  at: Int,
  slot: N,
) {
  require are_trains(hops, starts), 0 <= train < starts.size - 1, 0 <= rival < starts.size - 1

  spec own = hops[starts[train]..starts[train + 1]]
  spec others = hops[starts[rival]..starts[rival + 1]]

  require is_after_rival(own, others, at, slot)

  claim may_wait_from(hops, starts[train] + at, slot)

  place = range_list(0, others.size)
      .first_where(n => others[n].onward.wide() + 1 == slot.wide() and leads(own, others, at, n))
    else 0
  prove hops[starts[train + 1] - 1].onward == N.no_slot
  prove every end in 0..hops.size {
    if is_ride(hops, starts[train] + at, end) {
      any other in 0..hops.size {
        is_ride(hops, starts[rival] + place, other) and is_sooner(hops[other], hops[end])
      }
    }
  } by {
    sooner = range_list(place + 1, others.size)
        .first_where(n => is_sooner(others[n], own[end - starts[train]]))
      else 0
    prove is_ride(hops, starts[rival] + place, starts[rival] + sooner)
  }

  unfold outruns(hops, starts[rival] + place, starts[train] + at)
}
