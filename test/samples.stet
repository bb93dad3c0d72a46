// Orders and rides for tests to try.
import random
import /src/club { Member }
import /src/habits { Habits, Turn, Waiting }
import /src/orders { Orders }
import /src/weather { Sunday }
import ./marshal { Marshal }
import ./rides

// "AD I" has Ada help Dot, and excuses Iris.
pub fn orders_from(initials: Str) -> Orders {
  var given = Orders.new()
  for word in initials.words() {
    match word.bytes.map(letter => Member.all[letter - 'A']) {
      [member] => given.toggle_excused(member) catch _ { panic("{word} was refused") }
      [helper, friend] => given.appoint(helper, friend) catch _ { panic("{word} was refused") }
      else => panic("{word} isn't an order")
    }
  }

  given
}

// Gives any order that a player could, even one that's refused.
pub fn give_any_order(edit given: Orders, edit rng: random.Rng) {
  (one, other) = (Member.all[rng.below(12)], Member.all[rng.below(12)])
  if given.is_paired(Int(one)) {
    given.end_pair(Int(one))
  } else if rng.below(2) == 0 {
    given.toggle_excused(one) catch _ {}
  } else {
    given.appoint(other, one) catch _ {}
  }
}

// Returns what a marshal saw of a whole ride. `meddle` is the player, before each second.
pub fn marshaled(sunday: Sunday, start: Habits, meddle: fn(edit Habits)) -> Marshal {
  var seen = Marshal.new()
  _ = rides.play(
    sunday,
    start,
    meddle,
    (before, after, agreed) => seen.watch(before, after, agreed),
  )
  seen
}

pub type Player = gives_no_orders | keeps_her_orders | changes_orders | changes_everything

pub fn any_habits(take given: Orders, edit rng: random.Rng) -> Habits {
  Habits {
    pace: 20 + rng.below(21),
    turn: Turn.all[rng.below(6)],
    waiting: Waiting.all[rng.below(3)],
    orders: given,
  }
}

// Returns what a marshal saw of a ride whose habits and orders are drawn at random.
pub fn any_ride(sunday: Sunday, player: Player) -> Marshal {
  var rng = random.new(100 * sunday + Int(player)), given = Orders.new()
  if player is not :gives_no_orders {
    for _ in 0..=rng.below(30) { give_any_order(edit given, edit rng) }
  }

  marshaled(sunday, any_habits(given, edit rng), (edit agreed) => {
    if player is :changes_orders | :changes_everything and rng.below(60) == 0 {
      give_any_order(edit agreed.orders, edit rng)
    }

    if player is :changes_everything and rng.below(120) == 0 {
      agreed = any_habits(agreed.orders, edit rng)
    }
  })
}

// Replays a ride from a larger search, whose orders, and perhaps habits, changed as its seed said.
pub fn searched_ride(sunday: Sunday, take start: Habits, seed: Int, player: Player) -> Marshal {
  var rng = random.new(seed)
  for _ in 0..=rng.below(30) { give_any_order(edit start.orders, edit rng) }
  patience = [3, 10, 30, 100, 300][rng.below(5)]
  marshaled(sunday, start, (edit agreed) => {
    if rng.below(patience) == 0 { give_any_order(edit agreed.orders, edit rng) }
    if player is :changes_everything and rng.below(2 * patience) == 0 {
      agreed = any_habits(agreed.orders, edit rng)
    }
  })
}
