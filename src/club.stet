// The twelve members. A rider's index everywhere else is her position in this table.

// `kilograms` includes the bike. A member can keep up `cruise_watts` all day, and anything more
// comes out of her reserve, which holds `full_reserve` joules.
pub table Member | title: Str | kilograms: Size | cruise_watts: Size | full_reserve: Size {
  ada            | "Ada"      | 72              | 215                | 20_000
  bea            | "Bea"      | 68              | 165                | 16_000
  cleo           | "Cleo"     | 60              | 170                | 14_000
  dot            | "Dot"      | 70              | 145                | 14_000
  edie           | "Edie"     | 74              | 185                | 18_000
  fern           | "Fern"     | 90              | 200                | 20_000
  gwen           | "Gwen"     | 66              | 160                | 15_000
  hana           | "Hana"     | 70              | 200                | 22_000
  iris           | "Iris"     | 58              | 135                | 13_000
  june           | "June"     | 78              | 170                | 18_000
  kit            | "Kit"      | 67              | 150                | 17_000
  lou            | "Lou"      | 76              | 190                | 18_000
}

pub const size: Size = Member.all.size
