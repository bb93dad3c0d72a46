import ./club { Member }
import ./habits { Habits }
import ./samples
import ./weather

fn ride_to(edit today: Ride, edit book: Logbook, meters: Int, agreed: Habits) {
  while today.road.spots.all(spot => spot.along < meters * meter) {
    before = today
    today.step(agreed)
    book.record(before, today, agreed.orders)
  }
}

test "a chase costs what it took from her reserve, and is put down to the right horse" {
  var today = Ride.new(weather.on(1)), book = Logbook.new()
  kit = Int(Member.kit)
  ride_to(edit today, edit book, 4090, Habits {})
  had = today.riders[kit].reserve
  ride_to(edit today, edit book, 4600, Habits {})

  expect book.pages[kit].chase_costs == [had - today.riders[kit].reserve, 0, 0]
  expect book.pages[kit].worst_between(0, 4000 * meter)?.chased == false
  expect book.pages[kit].worst_between(4000 * meter, 5000 * meter)
    == Stretch { lowest_percent: today.riders[kit].percent_left(), chased: true }
  expect book.pages[kit].worst_between(5000 * meter, 6000 * meter) is none
  for index, page in book.pages {
    expect (page.chase_costs.sum() > 0) == (Member.all[index].temper is not :calm)
  }
}

test "Kit pays for the horse on the hill, where Gwen, who ignored it, holds on" {
  var today = Ride.new(weather.on(1)), book = Logbook.new()
  ride_to(edit today, edit book, 6500, Habits { pace: 31 })
  expect book.pages[Int(Member.kit)].seconds_empty > 60
  expect book.pages[Int(Member.gwen)].seconds_empty == 0
}

test "a friend who is towed with nothing left counts as empty, though she's never dropped" {
  var today = Ride.new(weather.on(1)), book = Logbook.new(), with_nothing = 0, spent = 0
  agreed = Habits { pace: 36, orders: samples.orders_from("AD") }
  dot = Int(Member.dot)
  while today.home_at[dot] is none {
    before = today
    today.step(agreed)
    book.record(before, today, agreed.orders)
    if today.riders[dot].percent_left() == 0 { with_nothing += 1 }
    if today.riders[dot].is_spent { spent += 1 }
  }

  expect spent < 60 and with_nothing > 120
  expect with_nothing * 3 / 4 < book.times_empty()[dot] <= with_nothing
}
