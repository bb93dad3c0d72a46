// What the player has asked of particular riders.
import ./club { Member }

const max_pairs = 3

pub data Pair { helper: Size, friend: Size }

pub fn Pair.has(self, index: Size) -> Bool { @helper == index or @friend == index }

pub fn Pair.partner_of(self, index: Size) -> Size {
  if index == @helper { @friend } else { @helper }
}

// `excused` has those who were excused by name. They stay so when a pair ends.
pub type Orders { excused: Set<Size> = Set(), pub readonly pairs: List<Pair> = [] }
  // There are three pairs at most. Nobody helps herself, or is in two.
  claim @pairs.size <= 3
  claim every pair in @pairs {
    pair.helper != pair.friend and max(pair.helper, pair.friend) < club.size
  }
  claim every a in 0..@pairs.size {
    every b in 0..@pairs.size {
      a == b or not (@pairs[a].has(@pairs[b].helper) or @pairs[a].has(@pairs[b].friend))
    }
  }

pub type Refusal =
  | nobody_marked
  | own_helper(Member)
  | already_paired(Member)
  | too_many_pairs
  | excused_by_pair(Member)

pub fn Refusal.reason(self) -> Text {
  match self {
    :nobody_marked => "Nobody is marked. Pick a rider first, with a capital from A to L."
    :own_helper(member) => "{member.title} can't be her own helper."
    :already_paired(member) => "{member.title} is already in a pair."
    :too_many_pairs => "There are three pairs already. To end one, pick either rider and press h."
    :excused_by_pair(member) =>
      "{member.title} is excused for as long as she's in a pair, which h ends."
  }
}

pub fn Orders.new() -> Orders { Orders {} }

pub fn Orders.is_paired(self, index: Size) -> Bool { @pairs.any(pair => pair.has(index)) }

pub fn Orders.friend_of(self, helper: Size) -> Size? {
  @pairs.first_where(pair => pair.helper == helper)?.friend
}

// Whether a rider is excused from turns at the front.
pub fn Orders.is_excused(self, index: Size) -> Bool {
  claim every pair in @pairs {
    if pair.helper == index or pair.friend == index { result }
  }

  @excused.has(index) or @is_paired(index)
}

pub fn Orders.toggle_excused(edit self, member: Member) {
  claim fails == (old self).is_paired(Int(member))
  claim if fails { identical(self, old self) }
  claim if succeeds {
    @pairs == old @pairs and every index: Size {
      (@is_excused(index) != (old self).is_excused(index)) == (index == Int(member))
    }
  }

  index = Int(member)
  if @is_paired(index) { fail Refusal.excused_by_pair(member) }
  if @excused.has(index) { _ = @excused.swap_remove(index) } else { @excused.add(index) }
}

pub fn Orders.appoint(edit self, helper: Member, friend: Member) {
  spec is_taken = (old self).is_paired(Int(helper)) or (old self).is_paired(Int(friend))

  // Nothing else is refused, and a refusal changes nothing.
  claim fails == (helper == friend or is_taken or (old @pairs).size == 3)
  claim if fails { identical(self, old self) }
  claim if succeeds {
    @pairs == old @pairs + [Pair { helper: Int(helper), friend: Int(friend) }]
  }

  if helper == friend { fail Refusal.own_helper(helper) }
  if @is_paired(Int(helper)) { fail Refusal.already_paired(helper) }
  if @is_paired(Int(friend)) { fail Refusal.already_paired(friend) }
  if @pairs.size == max_pairs { fail Refusal.too_many_pairs }
  @pairs.push(Pair { helper: Int(helper), friend: Int(friend) })
}

// Ends the pair that a rider is in, if there is one.
pub fn Orders.end_pair(edit self, index: Size) {
  claim not @is_paired(index)
  claim every pair in old @pairs { pair.has(index) or @pairs.has(pair) }

  if @pairs.find_where(pair => pair.has(index)) is some(at) { _ = @pairs.remove(at) }
}
