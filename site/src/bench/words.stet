// What the page says about a cut stone.
import ../rules/stone { Waypoint }
import ../storm/hail
import ../storm/storm { beat_seconds }
import ../storm/updraft { meters_per_second }
import ./specimen { Specimen }

pub fn width(mass: Size) -> Text { "{hail.diameter(mass).to_fixed(1)} cm" }

// Every milligram is shown, so that a reader's sums come out exactly.
pub fn grams(mass: Int) -> Text {
  "{(mass / 1000).with_commas()}.{(mass % 1000).zero_pad(3)} g"
}

// Weather watchers report hail by comparing it with everyday things.
table likeness(millimeters: Int) -> Str {
  ..=9     => "a pea"
  10..=16  => "a marble"
  17..=26  => "a grape"
  27..=39  => "a walnut"
  40..=47  => "a golf ball"
  48..=59  => "a hen’s egg"
  60..=74  => "a tennis ball"
  75..=94  => "an apple"
  95..=124 => "a grapefruit"
  else     => "a melon"
}

pub fn title(mass: Size) -> Text {
  "As big as {likeness((hail.diameter(mass) * 10).round().to_int_clamped())}"
}

pub fn whereabouts(has_landed: Bool) -> Text {
  if has_landed { "Has landed" } else { "Still aloft" }
}

pub fn duration(specimen: Specimen) -> Text {
  real_seconds = F32(specimen.depths.size) * beat_seconds * 1000 / meters_per_second
  "{(real_seconds / 60).to_fixed(0)} min"
}

pub fn summary(specimen: Specimen) -> Text {
  [
    width(specimen.stone.mass),
    grams(specimen.stone.mass),
    specimen.trips().with_noun("trip up", "trips up"),
    duration(specimen),
  ].join(" · ")
}

pub fn ring_name(specimen: Specimen, ring: Int) -> Text {
  "Ring {ring + 1} of {specimen.stone.layers.size}: {specimen.stone.layers[ring].ice.name} ice"
}

pub fn ring_story(specimen: Specimen, ring: Int) -> Text {
  layer = specimen.stone.layers[ring]
  growing =
    specimen.stretch(ring).filter(point => point.frozen > 0).sorted_by(point => point.place.height)
  (some(lowest), some(highest)) = (growing.first(), growing.last()) else panic("every ring has ice")
  how = match layer.ice {
    :white => "froze on the spot and trapped air"
    :clear => "spread out before freezing"
  }

  "{grams(layer.mass)} of droplets {how}, {span(height(lowest), height(highest))} km up, at "
    + "{span(celsius(lowest), celsius(highest))} °C."
}

fn height(point: Waypoint) -> Text { (F64(point.place.height) / 1000.0).to_fixed(1) }

fn celsius(point: Waypoint) -> Text { "{point.place.celsius()}".replace("-", "−") }

fn span(from: Str, to: Str) -> Text {
  if from == to { from } else { "{from} to {to}" }
}
