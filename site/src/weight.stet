// The throw bags. A heavy one pulls harder on the cord, but leaves the hand more slowly.
// The top speed is in meters a second.
pub table Weight | label: Str | grams: Int | top_speed: F64 {
  pebble         | "Pebble"   | 150        | 24.5
  lime           | "Lime"     | 250        | 22.8
  mango          | "Mango"    | 350        | 21.3
  coconut        | "Coconut"  | 500        | 19.8
}
