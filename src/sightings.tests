// Finds things on a screen by how they look.

const strides = [
  ["         ▄█▙▄", "▀▚▟███████▘ ▀", " ▄▞▘    ▝▀▚▖"],
  ["         ▄█▙▄", "▄▞▜███████▘ ▀", "   ▚▖  ▗▞"],
]

// Returns the column of a galloping horse's tail, if all of the horse is showing.
pub fn tail_column(screen: Str) -> Int? {
  for stride in strides {
    if stride.all(line => screen.contains(line)) {
      body = try screen.lines().first_where(line => line.contains(stride[1]))
      return body.cut_text(stride[1]).0.char_count()
    }
  }

  none
}

// Returns the words of the sign that ends a line, if there is one.
pub fn sign(screen: Str) -> Text? {
  line = try screen.lines().first_where(each => each.ends_with(" ahead →"))
  line.words().list().last_items(5).join(" ")
}
