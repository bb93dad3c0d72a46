# Reviews

## 2027-01-08, at ab4381f
One bug, and it's a small one. Seconds count from the start of the ride.

### What was tried
- 24,000 random rides, with habits and orders that were fixed or kept changing. None panicked or
  failed to get home, and nobody stood on the open road. With fixed ones, nobody left a hilltop early.
- 400,000 first minutes with orders, half with a change of orders in them. Every pair, ended at each of
  seconds 1 to 57 on every Sunday. Changes of orders in the minute after a wait, in 5,500 rides.
- 73,000 whole screens during gallops, from 80 by 24 to 229 by 35, with riders marked and unmarked. The
  horse was whole whenever it could fit, a marked rider always was, and no sign was wrong or missing.
- The built program in a terminal: a whole ride, bursts of keys, a window that shrinks and grows,
  Ctrl-C after `h`, bad arguments, and no terminal at all.

### Bug: a change of orders can make pulling away cost over 10% of a reserve
- **Input.** Run `tmp/main --sunday 3`, and press `↑ ↑ ↑ ? D h A` and Space, so that Ada helps Dot at a
  pace of 31. Press `h`, which ends the pair, at any time from second 15 to second 30.
- **Right answer.** Nobody loses over 10% of her reserve in the first minute. NOTES.md says so for any
  pace of 31 or less, with orders or without, and says the same of the minute after a hilltop's wait.
- **What it did.** By second 60, Kit has lost 12.4% (17,000 J to 14,886). If the pair is kept, it's 7%.
- The worst seen is Sunday 24, with `↑ ↑ ↑ ? L h I`, Space, and `h` at second 15. Iris loses 14.2%.
- It happens after a wait too. On Sunday 3, press `↑ ↑ ↑ → w ? L h E` and Space. The club is whole on
  Beacon Hill at second 2,940. With `h` at 2,952, Iris has lost 13.7% of a full reserve by 3,000.
- Adding a pair can do it, though only just. On Sunday 24 at 31, with 1 min turns, waiting at once, Iris
  helps Kit and June is excused. If Cleo is made Fern's helper at second 49, Iris loses 10.4%.
- It's rare. Ending a pair did it for 40 of the 3,168 Sundays and pairs, and unchanged orders never did.

### For the owner to decide
1. **Giving an order hides the horse.** An order leaves its rider marked, and a marked rider comes before
   the horse, as the open question in NOTES.md says. So with README.md's own keys for three stars, a
   horse is whole in just 34 of the 158 seconds of galloping. Pressing `I` once more makes it all 158.
2. **With orders, a turn that's up can go on until the leader is nearly empty.** NOTES.md lets it run
   on, but also says that she cuts it short under a tenth. Take Sunday 17 at 31, with 30 s turns, waiting
   at once. Gwen helps Dot, Bea helps Kit, Ada helps Lou, and Cleo, Edie and Hana are excused. In second
   2,770, Iris has led for 92 seconds and has 7% left. Fern, who isn't excused, is behind her with 95%.
3. **A rider under 1% who just holds the pace isn't counted as empty,** unless she's with her helper. On
   Sunday 6 at 30, with 1 min turns, waiting at once, Dot is under 1% for 2:55. Her time empty is 1:54,
   so the ride earns the star for nobody being empty for over two minutes.
4. **The rain can take the place of a race's result** in the commentary, and the winner is never named.
   On Sunday 9 at 29, with 15 s turns, waiting at hilltops and Cleo helping Kit, that's in second 5,341.
