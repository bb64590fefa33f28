import ./helpers { begun, begun_sky }

test "new tours and new skies keep clear of each other's kept games" {
  kept = [begun_sky(:trio, 5), begun(:tour(1))]
  tours = new_tours(kept, :tour(3))
  expect tours[..3] == [2, 4, 6] and tours.size == 9996 and tours.last() == some(9999)
  for level in Level.all {
    numbers = new_skies(kept, level, dealer.saturn).map(sky => sky.number)
    expect not numbers.has(1) and numbers.size == if level == :trio { 9997 } else { 9998 }
  }
}
