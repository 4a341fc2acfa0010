// Rounds a volume up to the volumetric flasks on the shelf.
import ./units { Ml }

pub type FlaskSize = Ml where 5 <= it <= 5000
pub type FlaskSizes = List<FlaskSize> where it.size > 0

// A number of flasks of one size, each of which is filled to the mark.
pub data Fill { size: FlaskSize, count: Int } where count >= 1

pub spec fn volume_of(fills: [Fill]) -> Ml { fills.sum(fill => fill.size * fill.count) }

// Fills the largest flask as often as it's needed in full, and puts the rest in the smallest flask
// that holds it. A flask under `least` is passed over, unless the shelf has nothing larger.
pub fn round_up(needed: Ml, sizes: FlaskSizes, least: Ml) -> List<Fill> {
  claim volume_of(result) >= needed
  claim result.is_empty() == (needed <= 0)
  claim every fill in result { sizes.has(fill.size) }
  claim every fill in result { fill.size >= least or sizes.all(size => size <= fill.size) }

  // If one flask would do, nothing more than that flask is made.
  claim every size in sizes {
    if size >= needed and size >= least { volume_of(result) <= size }
  }

  // However much is needed, less than one flask is left over.
  claim if needed > 0 {
    any size in sizes { volume_of(result) - needed < size }
  }

  // The last flask is needed, and no smaller one would do in its place.
  claim if result.last() is some(last) {
    rest = needed - (volume_of(result) - last.size)
    rest > 0 and every size in sizes { size < rest or size < least or size >= last.size }
  }

  if needed <= 0 { return [] }
  largest = sizes.max() else panic("the shelf has a flask")
  full = (needed.units - 1) / largest.units
  rest = needed - largest * full
  last = smallest_holding(max(rest, least), sizes) else largest

  if last == largest { return [Fill { size: largest, count: full + 1 }] }
  if full == 0 { return [Fill { size: last, count: 1 }] }
  [Fill { size: largest, count: full }, Fill { size: last, count: 1 }]
}

fn smallest_holding(volume: Ml, sizes: [FlaskSize]) -> FlaskSize? {
  sizes.filter(size => size >= volume).min()
}
