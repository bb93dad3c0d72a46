# Notes

## Open questions
- Upwind of what? The spec says "actually upwind". This is taken to mean in the air that the rider
  feels, which is the day's wind plus the wind of her own speed. So a wheel still helps in a light
  tailwind.
- The spec doesn't say what "home together" is. Here the last rider has to cross the line within
  20 seconds of the first.

## Rules that must always hold
1. A rider gets shelter only from riders who are actually upwind of her.
2. Nobody spends strength that she doesn't have. A rider holds the pace while she can pay for it,
   and drops back when it would overdraw her reserve.
3. Every rider belongs to exactly one group on the road.
4. No two riders occupy the same spot, and nobody rides through anybody.
5. Whatever the habits, everybody gets home in the end.
6. On every Sunday, some habits bring the club home together before the rain.
