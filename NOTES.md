# Notes

## Rules that must always hold
1. A rider gets shelter only from riders who are actually upwind of her.
2. Nobody spends strength that she doesn't have. A rider holds the pace while she can pay for it,
   and drops back when it would overdraw her reserve.
3. Every rider belongs to exactly one group on the road.
4. No two riders occupy the same spot, and nobody rides through anybody.
5. Whatever the habits and orders, everybody gets home in the end.
6. On every Sunday, some habits bring the club home together before the rain, with no orders.
7. A change of speed at the front doesn't grow into a sprint or a standstill at the back. A follower rides
   at most 7.2 km/h faster than her leader. She keeps rolling while her wheel does, unless somebody else
   is in her way or she has reached her group's stop. To make room, she eases off to no less than half her
   leader's speed, unless her wheel is slower still.
8. Marking a rider never changes the ride, and the road that's shown always has her whole bike on it, even
   if her group is too long for the screen.
9. A push makes no strength. Every joule that it saves is paid by a helper who is beside her friend,
   and has it to give.
10. A galloping horse is on the road screen, whole from nose to tail, at every playback speed and terminal
    size, and when paused. The picture moves by as few columns as that takes, until the horse stops. But if
    it can't fit with a marked rider's whole bike, the picture stays with her, as if no horse were galloping.
11. A rider who has chased for 30 seconds is ahead of everybody who stayed in the line that she left.
12. Other riders never hold a leader under half the speed that her group wants for over 15 seconds in one
    spell. Seconds in which she gains her full 0.3 m/s, or is spent, don't count. A group that has
    reached its stop wants no speed, and a helper may still hold back for her friend.
13. At a pace of 31 or less, the minute after the start or a wait costs nobody over 10% of a full reserve,
    and nobody goes over 8 km/h faster than her leader. Neither a horse nor what a push costs counts. A wait
    "at once" can end halfway up a hill, so on the hill the 10% is on top of what the pace would cost her
    alone. Anywhere else it's 10% in all. A group goes no faster than keeps each of its riders within that,
    even if she had no shelter. Orders can leave a weak rider in the wind, so with them, and off the hills,
    it also rides 15% slower while one of its riders is 7% down.

Apart from rule 6, they hold whatever the orders, and whenever those change.

## Other rules

### The road and the legs
- Nothing is random or saved. The same Sunday with the same habits and orders gives the same ride.
- The road has six lanes, and a bike takes two meters of one.
- Upwind is within 45 degrees of the air that a rider feels, which is the day's wind plus the wind of
  her own speed, and under nine meters along the road. So a wheel still helps in a light tailwind, and a
  rider alongside gives nothing. Shelter is worked out from the speed and place at which she begins each
  second.
- A pace is an effort, so the club slows for hills and headwinds.
- A rider gains at most 0.9 m/s each second, and a leader 0.3. Anybody can stop at once, and speeding up
  costs nothing extra.
- The rain starts when a tireless rider at a pace of 29 km/h would finish, rounded down to a minute.
  A rider who crosses the line on that second is dry. Rain slows nobody, and the ride goes on until
  everybody is home.
- Riders who are home pull up at the cafe, and still count as on the road.

### Turns and waiting
- A new leader loses a little speed for six seconds. If somebody behind is ten points fresher, a
  rider skips her turn with under half her reserve, and cuts it short with under a tenth.
- A rider who has swung off drifts to the back of the line. If she has a tenth of her reserve, she
  rejoins sooner once the line is nine meters ahead, so that she isn't dropped with its last rider.
- Those who are ahead of their leader in her lane ride on until she's clear. If one of them has nothing
  left, and is under 60% of the group's speed, the leader goes round her.
- A group that's behind rides 8% faster, while its leader has at least half her reserve. It doesn't
  go after riders who are only ahead because of a horse.
- "At hilltops" stops a group 50 meters over each of the three hills until the last rider has joined it.
  "At once" slows every group that's ahead of the last rider to 60% of her speed, though not
  below a walking pace of 4 km/h. Nobody waits in the middle of a chase.

### Horses
- Each horse runs once, with the first rider.
- Hana and Kit chase a horse down to 5% of their reserves, and Bea and June down to 35%. They need ten
  points more than that to start, and the last second's sprint can take them a few points lower.
  Afterward they sit up for the others for up to three minutes, whatever the habit.
- Until its chasers are past, a line leaves them the leeward lane, and lets them across. They ride at
  least 10.8 km/h over its pace to get by.

### Orders
- An order that's refused says why until the next key. After `h`, any key but a capital from A to L
  cancels, and does nothing else.
- `s` on either of a pair is refused. When the pair ends, each is excused only if she was before it.
- An excused rider swings off as soon as she reaches the front, but a line that's all excused takes
  turns. A tired leader doesn't hand over early to a fresher rider who is excused, so that rider stays
  behind her even when she's empty. Where some are excused, a turn that's up goes on until those who swung
  off earlier have passed the next leader, even if its leader has under a tenth.
- In a group, the helper rides just ahead of her friend, no faster than she can follow. In a crosswind
  she starts a second fan herself, if her friend would otherwise have to. Whichever is
  too far forward drifts back, and they swing off together. If the friend has nothing left, they let
  fresher riders by. She goes past a helper who is spent, if she's ten points fresher, and drops behind
  her again once the helper has a tenth of her reserve.
- When her friend is in a group behind, the helper eases off, whatever the habit, but keeps rolling until
  she reaches a stop. Once they're together she tows her, as fast as her friend can follow, up to the speed
  of any group that's behind. If the helper is the one dropped, her friend rides on.
- A tow isn't a turn, so a helper stays on the front when tired riders tag along. But if somebody in
  the group isn't excused and has half her reserve, that rider does the work, and the pair follows.
- A push takes over what would have come out of the friend's reserve, so it lets an empty friend ride
  faster. As the second begins, the two have to be in neighboring lanes, and under two meters apart along
  the road.
- A helper comes alongside for a push even if the two are swinging off, but not while her friend chases a
  horse. Out of the line, the pair has the two leeward lanes, which the line leaves clear. A helper who is
  following, over six meters ahead of her friend, swings off to get to her.
- A rider gives up a chase when she's made a helper. She lets her friend chase.

### The screen
- The normal playback slows down while a horse gallops, and each ride starts at the normal speed. The
  ride waits while the terminal is too small.
- With nobody marked, the road shows the front group, whoever is in it. Tab and the capitals work only on
  the road screen. The mark stays with its rider through every split and reunion. A restart and the next
  Sunday clear it. So does the Space that starts a ride, but only if an order has been accepted since that
  rider was marked. Ending a pair is an order too.
- If the picture has moved for a horse, and that leaves any of the first rider's bike off the right edge, a
  sign on the fence at that edge says, for example, "Hana 44 m ahead →". The figure is from the horse's
  nose to her front wheel, in whole meters, rounded down, and is 0 if they're neck and neck. The sign
  covers no rider and no part of the horse, and needs no color. No other picture has a sign.
- A rider who would be "on the front" is "alone" if she's by herself. No speed is shown once the ride
  is over.
- The commentary says that all twelve are back together once they have stayed in one group for 30
  seconds after a split. Between two such reunions, it says at most once of each rider that she loses
  the wheel, and of each helper that she goes back. The rain's line takes the place of other news in its
  second, even a race's result.
- The chart's cost of a horse is what left a rider's reserve during the chase, and its figure for pushes
  is all that she gave. Both are shares of her full reserve.
- Time empty is the time that a rider is spent, so one who holds the pace isn't empty, however little she
  has. A tow would hide that, so it also has a friend's time with under 1% of her reserve, and none coming
  back, while her helper is with her.
- The verdict says what each missed star needed.
