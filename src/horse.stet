// The horses that race the club along their fences. Each pasture is just before a hill.
import ./course { meter }
import ./effort

pub table Pasture | horse_name: Str | start: Int     | end: Int       | top_kmh: Size {
  mill_meadow     | "Biscuit"       | 4100 * meter   | 4700 * meter   | 52
  stud_farm       | "Major"         | 19_100 * meter | 19_700 * meter | 60
  river_flats     | "Clover"        | 30_300 * meter | 30_750 * meter | 38
}

// A horse teases: it stays this far ahead of the first rider, if it can.
const teasing_lead = 5 * meter

// A galloping horse tempts riders who are at most this far behind it. One who gets ahead of it
// races on to the end of its field.
const tempting_distance = 50 * meter

// `along` is where its nose is.
pub type Horse { pub readonly pasture: Pasture, pub readonly along: Int }
  // A horse never gets out.
  claim @pasture.start <= @along <= @pasture.end

pub fn Horse.new(pasture: Pasture) -> Horse { Horse { pasture, along: pasture.start } }

pub fn Horse.is_galloping(self) -> Bool { @pasture.start < @along < @pasture.end }

pub fn Horse.tempts(self, rider_along: Int) -> Bool {
  @is_galloping() and @along - tempting_distance <= rider_along < @pasture.end
}

// Runs for a second.
pub fn Horse.race(edit self, first_rider_along: Int) {
  stride = (first_rider_along + teasing_lead - @along).clamp(0, effort.from_kmh(@pasture.top_kmh))
  @along = min(@along + stride, @pasture.end)
}

test "a horse grazes until the riders come, races them, and stops at the end of its field" {
  var biscuit = Horse.new(:mill_meadow)
  biscuit.race(4000 * meter)
  expect not biscuit.tempts(4090 * meter)

  biscuit.race(4100 * meter)
  expect biscuit.along == 4105 * meter
  expect biscuit.tempts(4090 * meter) and not biscuit.tempts(4000 * meter)
  expect biscuit.tempts(4699 * meter) and not biscuit.tempts(4700 * meter)

  for _ in 0..60 { biscuit.race(9000 * meter) }
  expect biscuit.along == 4700 * meter and not biscuit.is_galloping()
}
