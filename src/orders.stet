// What the player has asked of particular riders.

pub type Orders { sitting_in: Set<Size> = Set() }

pub fn Orders.new() -> Orders { Orders {} }

// Whether a rider is excused from turns at the front.
pub fn Orders.is_excused(self, index: Size) -> Bool { @sitting_in.has(index) }

pub fn Orders.toggle_sitting_in(edit self, index: Size) {
  claim every other: Size {
    (@is_excused(other) != (old self).is_excused(other)) == (other == index)
  }

  if @sitting_in.has(index) { _ = @sitting_in.swap_remove(index) } else { @sitting_in.add(index) }
}
