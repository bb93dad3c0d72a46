// Finds things on a screen by how they look.
import ./club { Member }

const strides = [
  ["         ▄█▙▄", "▀▚▟███████▘ ▀", " ▄▞▘    ▝▀▚▖"],
  ["         ▄█▙▄", "▄▞▜███████▘ ▀", "   ▚▖  ▗▞"],
]

// Returns the column of a galloping horse's tail, if all of the horse is showing.
pub fn tail_column(screen: Str) -> Int? {
  for stride in strides {
    if stride.all(line => screen.contains(line)) {
      body = try screen.lines().first_where(line => line.contains(stride[1]))
      return body.cut_text(stride[1]).0.char_count()
    }
  }

  none
}

// Returns the words of the sign that ends a line, if there is one.
pub fn sign(screen: Str) -> Text? {
  line = try screen.lines().first_where(each => each.ends_with(" ahead →"))
  line.words().list().last_items(5).join(" ")
}

pub fn bike_of(index: Size) -> Text { "○{Member.all[index].title[..2]}○" }

// Returns the words that follow a rider's name on the roster.
pub fn roster_entry(screen: Str, index: Size) -> List<Str> {
  line = screen.lines()[17 + index % 4]
  entry = line.cut_text(Member.all[index].title).1 else panic("she isn't listed")
  entry.trim_prefix("*").words().list()
}

// Returns the riders whose names are marked in the roster.
pub fn marked(screen: Str) -> List<Size> {
  Member.all.filter(member => screen.contains("▸{member.title}")).map(member => Int(member))
}

// Returns the riders whose names are starred in the roster.
pub fn excused(screen: Str) -> List<Member> {
  Member.all.filter(member => screen.contains("{member.title}*"))
}

// Returns the pairs that the roster lists.
pub fn pairs(screen: Str) -> Text { screen.lines()[21].cut_text("A-L pick").0.trim() }

// Returns the figures at the end of a rider's row in the chart.
pub fn figures(screen: Str, name: Str) -> List<Text> {
  row = screen.lines().first_where(line => line.starts_with(" {name} ")) else panic("no such row")
  row.words().map(word => "{word}")[2..]
}
