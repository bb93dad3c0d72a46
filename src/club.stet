// The twelve members. A rider's index everywhere else is her position in this table.

// A rider chases a horse for as long as she has more than this percentage of her reserve.
pub table Temper | gives_up_at: Int {
  calm           | 100
  keen           | 35
  wild           | 5
}

// `kilograms` includes the bike. A member can keep up `cruise_watts` all day, and anything more
// comes out of her reserve, which holds `full_reserve` joules.
pub table Member | title: Str | kilograms: Size | cruise_watts: Size | full_reserve: Size
    | temper: Temper {
  ada  | "Ada"  | 72 | 215 | 20_000 | :calm
  bea  | "Bea"  | 68 | 165 | 16_000 | :keen
  cleo | "Cleo" | 60 | 170 | 14_000 | :calm
  dot  | "Dot"  | 70 | 145 | 14_000 | :calm
  edie | "Edie" | 74 | 185 | 18_000 | :calm
  fern | "Fern" | 90 | 200 | 20_000 | :calm
  gwen | "Gwen" | 66 | 160 | 15_000 | :calm
  hana | "Hana" | 70 | 200 | 22_000 | :wild
  iris | "Iris" | 58 | 135 | 13_000 | :calm
  june | "June" | 78 | 170 | 18_000 | :keen
  kit  | "Kit"  | 67 | 150 | 17_000 | :wild
  lou  | "Lou"  | 76 | 190 | 18_000 | :calm
}

pub const size: Size = Member.all.size

// No two members share one.
pub fn Member.initial(self) -> Char { Char(@title[0]) }
