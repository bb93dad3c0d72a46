// Orders for tests to ride with.
import random
import ./club { Member }
import ./orders { Orders }

// "AD I" has Ada help Dot, and excuses Iris.
pub fn orders_from(initials: Str) -> Orders {
  var given = Orders.new()
  for word in initials.words() {
    match word.bytes.map(letter => Member.all[letter - 'A']) {
      [member] => given.toggle_sitting_in(member) catch _ { panic("{word} was refused") }
      [helper, friend] => given.appoint(helper, friend) catch _ { panic("{word} was refused") }
      else => panic("{word} isn't an order")
    }
  }

  given
}

// Gives any order that a player could, even one that's refused.
pub fn give_any_order(edit given: Orders, edit rng: random.Rng) {
  (one, other) = (Member.all[rng.below(12)], Member.all[rng.below(12)])
  if given.is_paired(Int(one)) {
    given.end_pair(Int(one))
  } else if rng.below(2) == 0 {
    given.toggle_sitting_in(one) catch _ {}
  } else {
    given.appoint(other, one) catch _ {}
  }
}
