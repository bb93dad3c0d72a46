# Reviews

## 2027-01-08, at ab4381f
One bug, and it's a small one. Seconds count from the start of the ride.

### What was tried
- 24,000 random rides, with habits and orders that were fixed or kept changing. None panicked or
  failed to get home, and nobody stood on the open road. With fixed ones, nobody left a hilltop early.
- 400,000 first minutes with orders, half with a change of orders in them. Every pair, ended at each of
  seconds 1 to 57 on every Sunday. Changes of orders in the minute after a wait, in 5,500 rides.
- 73,000 whole screens during gallops, from 80 by 24 to 229 by 35, with riders marked and unmarked. The
  horse was whole whenever it could fit, a marked rider always was, and no sign was wrong or missing.
- The built program in a terminal: a whole ride, bursts of keys, a window that shrinks and grows,
  Ctrl-C after `h`, bad arguments, and no terminal at all.

### Bug: a change of orders can make pulling away cost over 10% of a reserve
- **Input.** Run `tmp/main --sunday 3`, and press `↑ ↑ ↑ ? D h A` and Space, so that Ada helps Dot at a
  pace of 31. Press `h`, which ends the pair, at any time from second 15 to second 30.
- **Right answer.** Nobody loses over 10% of her reserve in the first minute. NOTES.md says so for any
  pace of 31 or less, with orders or without, and says the same of the minute after a hilltop's wait.
- **What it did.** By second 60, Kit has lost 12.4% (17,000 J to 14,886). If the pair is kept, it's 7%.
- The worst seen is Sunday 24, with `↑ ↑ ↑ ? L h I`, Space, and `h` at second 15. Iris loses 14.2%.
- It happens after a wait too. On Sunday 3, press `↑ ↑ ↑ → w ? L h E` and Space. The club is whole on
  Beacon Hill at second 2,940. With `h` at 2,952, Iris has lost 13.7% of a full reserve by 3,000.
- Adding a pair can do it, though only just. On Sunday 24 at 31, with 1 min turns, waiting at once, Iris
  helps Kit and June is excused. If Cleo is made Fern's helper at second 49, Iris loses 10.4%.
- It's rare. Ending a pair did it for 40 of the 3,168 Sundays and pairs, and unchanged orders never did.

### For the owner to decide
1. **Giving an order hides the horse.** An order leaves its rider marked, and a marked rider comes before
   the horse, as the open question in NOTES.md says. So with README.md's own keys for three stars, a
   horse is whole in just 34 of the 158 seconds of galloping. Pressing `I` once more makes it all 158.
2. **With orders, a turn that's up can go on until the leader is nearly empty.** NOTES.md lets it run
   on, but also says that she cuts it short under a tenth. Take Sunday 17 at 31, with 30 s turns, waiting
   at once. Gwen helps Dot, Bea helps Kit, Ada helps Lou, and Cleo, Edie and Hana are excused. In second
   2,770, Iris has led for 92 seconds and has 7% left. Fern, who isn't excused, is behind her with 95%.
3. **A rider under 1% who just holds the pace isn't counted as empty,** unless she's with her helper. On
   Sunday 6 at 30, with 1 min turns, waiting at once, Dot is under 1% for 2:55. Her time empty is 1:54,
   so the ride earns the star for nobody being empty for over two minutes.
4. **The rain can take the place of a race's result** in the commentary, and the winner is never named.
   On Sunday 9 at 29, with 15 s turns, waiting at hilltops and Cleo helping Kit, that's in second 5,341.

## 2027-01-08, a second look, at 11a8ab3
Two bugs. In both, riders keep rolling but are shut in by others.

### What was tried
- All 9,072 Sundays and fixed habits, 7,776 rides with orders at paces 28 to 33, and 3,456 in which
  helpers were named only once the club had split. They were searched for the longest spells of a group
  crawling, a chaser or leader shut in, a friend without shelter or a push, and a tow that wasn't needed.
  None panicked or failed to get home.
- The first two sets again, with the cafe moved 2 km on. Braking for it costs a second at most, and never
  cost a win or the star for time to spare.
- The built program in a terminal: Ctrl, Alt and function keys, `é` and a paste after `h`, Ctrl-Z and `fg`
  during a ride, NO_COLOR, and a window of 400 by 110. All were right.

### Bug 1: after a hilltop's wait, the whole club can crawl for a minute
- **Input.** Run `tmp/main --sunday 24`, and press `↑` ten times, then `← w` and Space. That's a pace of
  38 with 1 min turns, waiting at hilltops. The club is whole on top of Beacon Hill by second 3,195.
- **Right answer.** It pulls away to its pace, which is 36 km/h there. NOTES.md ends the wait when the last
  rider has joined, and a leader gains 0.3 m/s each second, so that takes about half a minute.
- **What it did.** All twelve ride at 9 km/h along a flat road until after second 3,240, with nobody spent
  and nobody to wait for. The roster has Iris "on the front", but she's shut in behind five riders who are
  "swinging off". That's about 33 seconds lost, and the verdict is "the rain beat you by 5 s".
- On Sunday 11, with `↑` nine times, `w` and Space, they ride at 8 km/h from second 3,135 to 3,180.
- In 53 of the 9,072 rides, the leader is held like this to under a third of the pace for 25 to 60
  seconds. All 53 wait at hilltops, at a pace of 34 or more.

### Bug 2: in a crosswind, chasers can be shut in for the whole race
- **Input.** Run `tmp/main --sunday 15`, and press Space. Major gallops from second 3,871 to 3,956.
- **Right answer.** Bea, Hana, June and Kit go after him, as SPEC.md and the briefing say. They have full
  reserves, and the lane at the bottom of the road is empty.
- **What it did.** The commentary says that they "can't resist racing Major!", and the roster says "racing
  horse!" for 85 seconds. But all four sit behind the first fan at the club's own 25 km/h, and none gets
  past it. The chart has Major costing Hana nothing, Bea and June 1%, and Kit 15%. The other two horses
  cost them 33% to 56%.
- In 503 of the 9,072 rides, on 23 Sundays, somebody chases for 30 seconds or more and never gets clear
  of the line. In 18, that's so of all four at once.

### For the owner to decide
1. **Excusing a rider can strand her behind an empty one.** That follows NOTES.md, but a player wouldn't
   expect it. Take Sunday 3 at 33, with 30 s turns, waiting for nobody, and Ada, Bea, Fern, Iris, June and
   Kit excused. In second 3,000, Dot leads the last group with nothing left, at 11 km/h. Kit and Iris sit
   behind her with 93% and 99%, saving 2%. Iris is held under 80% of the pace for over 11 minutes.
2. **With short turns, a helper can leave her friend unpushed for a minute or two.** NOTES.md says that she
   comes alongside, and makes no exception for a pair that's swinging off. On Sunday 7 at 32, with 15 s
   turns, waiting at once, Ada helps Dot. On Beacon Hill, from second 3,674 to 3,725, Ada has over 90% and
   Dot about 35%, and there's no push. The longest seen was 111 seconds.
