import ./specimen { four_rings, specimen_of }

test "a ring's story has its own mass, and only the heights at which it grew" {
  specimen = four_rings()
  expect ring_name(specimen, 1) == "Ring 2 of 4: white ice"
  expect ring_story(specimen, 1)
    == "0.007 g of droplets froze on the spot and trapped air, 7.0 to 8.0 km up, at −26 to −33 °C."
  expect ring_story(specimen, 2)
    == "0.019 g of droplets spread out before freezing, 5.0 km up, at −13 °C."
  expect ring_story(specimen, 3).ends_with("6.5 km up, at −23 °C.")
}

// A ball of ice that's 5 cm across weighs 58.9 g, and each waypoint stands for 6.7 real seconds.
test "a stone is summed up by its size, its weight and its journey" {
  specimen = specimen_of(1, 4000, List.filled(88, (4000, 0)) + [(7000, 58_904)])
  expect title(specimen.stone.mass) == "As big as a hen’s egg"
  expect summary(specimen) == "5.0 cm · 58.905 g · 1 trip up · 10 min"
}

expect grams(12_345_006) == "12,345.006 g"
