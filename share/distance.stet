// Distances along the route.

// Kilometers to one decimal, so `units` counts hundreds of meters.
pub type Km = Decimal(1)

// How far a place is from the start. The upper limit only keeps sums of distances small.
pub type Milestone = Km where 0 < it <= 10_000, "Enter a distance from 0.1 to 10,000 km."

// Returns "42" or "42.5".
pub fn figure(distance: Km) -> Text {
  if distance.units % 10 == 0 { "{distance.units / 10}" } else { "{distance}" }
}

// Returns "42 km" or "42.5 km".
pub fn in_km(distance: Km) -> Text { "{figure(distance)} km" }

expect in_km(42) == "42 km"
expect in_km(42.5) == "42.5 km"
expect in_km(0.3) == "0.3 km"
