import /test/rides
import /test/samples
import ./club { Member }
import ./habits { Habits }

// Returns Sunday 1 and its logbook, once the first rider has done this many meters.
fn logged_to(meters: Int, agreed: Habits) -> (Ride, Logbook) {
  var book = Logbook.new()
  today = rides.play(
    1,
    agreed,
    (edit _) => {},
    (before, after, _) => book.record(before, after, agreed.orders),
    meters,
  )
  (today, book)
}

test "a chase costs what it took from her reserve, and is put down to the right horse" {
  kit = Int(Member.kit)
  (earlier, _) = logged_to(4090, Habits {})
  had = earlier.riders[kit].reserve
  (today, book) = logged_to(4600, Habits {})

  expect book.pages[kit].chase_costs == [had - today.riders[kit].reserve, 0, 0]
  expect book.pages[kit].worst_between(0, 4000 * meter)?.chased == false
  expect book.pages[kit].worst_between(4000 * meter, 5000 * meter)
    == Stretch { lowest_percent: today.riders[kit].percent_left(), chased: true }
  expect book.pages[kit].worst_between(5000 * meter, 6000 * meter) is none
  for index, page in book.pages {
    expect (page.chase_costs.sum() > 0) == (Member.all[index].temper is not :calm)
  }
}

test "Kit pays for the horse on the hill, where Gwen, who ignored it, holds on" {
  (today, book) = logged_to(6500, Habits { pace: 31 })
  expect book.pages[Int(Member.kit)].seconds_empty > 60
  expect book.pages[Int(Member.gwen)].seconds_empty == 0
}

test "a friend who is towed with nothing left counts as empty, though she's never dropped" {
  var book = Logbook.new(), with_nothing = 0, spent = 0
  agreed = Habits { pace: 36, orders: samples.orders_from("AD") }
  dot = Int(Member.dot)
  rides.watch(1, agreed, (before, after) => {
    if before.home_at[dot] is not none { return }

    book.record(before, after, agreed.orders)
    if after.riders[dot].percent_left() == 0 { with_nothing += 1 }
    if after.riders[dot].is_spent { spent += 1 }
  })

  expect spent < 60 and with_nothing > 120
  expect with_nothing * 3 / 4 < book.times_empty()[dot] <= with_nothing
}
