// The loop that the club rides. Places on it are in centimeters from the start line.

pub const meter = 100
pub const kilometer = 1000 * meter

// In clockwise order, which the wind's arithmetic relies on.
pub type Compass = north | northeast | east | southeast | south | southwest | west | northwest

// Meters climbed in a kilometer.
pub type Grade = Int where -100 <= it <= 100

// The stretches of the loop, in the order that they're ridden.
pub table Leg  | title: Str      | heading: Compass | meters: Int | grade: Grade {
  church_lane  | "Church Lane"   | :east            | 2000        | 0
  mill_meadow  | "Mill Meadow"   | :east            | 3000        | 0
  chapel_hill  | "Chapel Hill"   | :northeast       | 1500        | 50
  chapel_drop  | "Chapel Drop"   | :northeast       | 1500        | -40
  long_dike    | "The Long Dike" | :north           | 6000        | 0
  orchard_road | "Orchard Road"  | :northwest       | 3000        | 10
  stud_farm    | "Stud Farm"     | :west            | 3000        | 0
  beacon_hill  | "Beacon Hill"   | :west            | 2000        | 60
  high_moor    | "High Moor"     | :southwest       | 3000        | 0
  corkscrew    | "The Corkscrew" | :south           | 3000        | -55
  river_flats  | "River Flats"   | :south           | 3000        | 0
  sting        | "The Sting"     | :southeast       | 1000        | 60
  run_home     | "The Run Home"  | :southeast       | 2000        | -30
}

pub const length: Int = Leg.all.sum(leg => leg.meters) * meter

pub const hilltops: List<Int> = Leg.all.filter(leg => leg.is_hill()).map(leg => leg.end())

pub fn Leg.is_hill(self) -> Bool { @grade >= 30 }

pub fn Leg.start(self) -> Int { Leg.all[..Int(self)].sum(leg => leg.meters) * meter }

pub fn Leg.end(self) -> Int { @start() + @meters * meter }

// Returns how much of this leg is behind a rider at `along`.
pub fn Leg.covered(self, along: Int) -> Int { (along - @start()).clamp(0, @meters * meter) }

// The road is a loop, so it goes on before the start line and after the finish.
pub fn leg_at(along: Int) -> Leg {
  claim result.start() <= along.floor_mod(length) < result.end()

  place = along.floor_mod(length)
  Leg.all.first_where(leg => place < leg.end()) else panic("the legs cover the loop")
}

// Returns the height above the start line, in centimeters.
pub fn height_at(along: Int) -> Int { Leg.all.sum(leg => leg.covered(along) * leg.grade) / 1000 }
