// At notch 6 the cable pulls with 20 kg. The textbook's sag in the middle is then W × span / 8 / 20
// for a weight that's spread out, and twice that for one that hangs there.
test "an empty cable sags under its own weight" {
  expect Cable { tension: 6 }.depth(2000) == 250 + 150
}

test "a load makes a V, which is half as deep halfway to each station" {
  empty = Cable { tension: 6 }
  load = Load { at: 2000, weight: 4 }
  sunk = [1000, 2000, 3000].map(at => empty.carrying(load).depth(at) - empty.depth(at))
  expect sunk == [100, 200, 100]
  expect empty.dip_in_hairs(load) == 200 * hairs_per_cm
}

test "a later load drags an earlier one down" {
  one = Cable { tension: 6, loads: [Load { at: 3000, weight: 2 }] }
  expect one.depth(3000) == 375 + 112 + 75
  expect one.carrying(Load { at: 1000, weight: 8 }).depth(3000) == 375 + 112 + 75 + 100
}

test "ten more notches halve the sag" {
  expect Cable { tension: 16, loads: [Load { at: 2000, weight: 4 }] }.depth(2000) == 250 + 175
}
