// Orders and rides for tests to try.
import random
import /src/club { Member }
import /src/habits { Habits, Pace, Turn, Waiting }
import /src/orders { Orders }
import /src/ride { Ride }
import /src/weather { Sunday }
import ./marshal { Marshal }
import ./rides

// "AD I" has Ada help Dot, and excuses Iris.
pub fn orders_from(initials: Str) -> Orders {
  var given = Orders.new()
  for word in initials.words() {
    match word.bytes.map(letter => Member.all[letter - 'A']) {
      [member] => given.toggle_excused(member) catch _ { panic("{word} was refused") }
      [helper, friend] => given.appoint(helper, friend) catch _ { panic("{word} was refused") }
      else => panic("{word} isn't an order")
    }
  }

  given
}

// Gives any order that a player could, even one that's refused.
pub fn give_any_order(edit given: Orders, edit rng: random.Rng) {
  (one, other) = (Member.all[rng.below(12)], Member.all[rng.below(12)])
  if given.is_paired(Int(one)) {
    given.end_pair(Int(one))
  } else if rng.below(2) == 0 {
    given.toggle_excused(one) catch _ {}
  } else {
    given.appoint(other, one) catch _ {}
  }
}

// Returns what stands after a player has given up to 30 orders at random.
pub fn any_orders(edit rng: random.Rng) -> Orders {
  var given = Orders.new()
  for _ in 0..=rng.below(30) { give_any_order(edit given, edit rng) }
  given
}

pub fn any_habits(take given: Orders, edit rng: random.Rng) -> Habits {
  Habits {
    pace: 20 + rng.below(21),
    turn: Turn.all[rng.below(6)],
    waiting: Waiting.all[rng.below(3)],
    orders: given,
  }
}

// Returns what a marshal saw of a whole ride. `meddle` is the player, before each second.
pub fn marshaled(sunday: Sunday, start: Habits, meddle: fn(edit Habits)) -> Marshal {
  var seen = Marshal.new()
  _ = rides.play(
    sunday,
    start,
    meddle,
    (before, after, agreed) => seen.watch(before, after, agreed),
  )
  seen
}

pub type Meddler = gives_no_orders | keeps_her_orders | changes_orders | changes_everything

// Returns what a marshal saw of a ride whose habits and orders are drawn at random.
pub fn any_ride(sunday: Sunday, player: Meddler) -> Marshal {
  var rng = random.new(100 * sunday + Int(player))
  given = if player is :gives_no_orders { Orders.new() } else { any_orders(edit rng) }
  marshaled(sunday, any_habits(given, edit rng), (edit agreed) => {
    if player is :changes_orders | :changes_everything and rng.below(60) == 0 {
      give_any_order(edit agreed.orders, edit rng)
    }

    if player is :changes_everything and rng.below(120) == 0 {
      agreed = any_habits(agreed.orders, edit rng)
    }
  })
}

// Rare rides that a search of some 100,000 turned up, each named for what its seed brings about.
// Any change to how riders move can lose that, so a test should check that it still happens.
pub table Rarity          | sunday: Sunday | pace: Pace | waiting: Waiting | seed: Int {
  chaser_behind_a_drifter | 6              | 29         | :for_nobody      | 83_715
  helper_far_up_the_line  | 9              | 34         | :at_once         | 21_437
}

// Returns what a marshal saw of a rare ride. Orders keep changing in both, and habits in the first.
pub fn replay(rarity: Rarity, look: fn(Ride, Ride, Habits)) -> Marshal {
  var rng = random.new(rarity.seed), seen = Marshal.new()
  start = Habits {
    pace: rarity.pace,
    turn: :ten_minutes,
    waiting: rarity.waiting,
    orders: any_orders(edit rng),
  }

  patience = [3, 10, 30, 100, 300][rng.below(5)]
  _ = rides.play(
    rarity.sunday,
    start,
    (edit agreed) => {
      if rng.below(patience) == 0 { give_any_order(edit agreed.orders, edit rng) }
      if rarity is :chaser_behind_a_drifter and rng.below(2 * patience) == 0 {
        agreed = any_habits(agreed.orders, edit rng)
      }
    },
    (before, after, agreed) => {
      seen.watch(before, after, agreed)
      look(before, after, agreed)
    },
  )

  seen
}
