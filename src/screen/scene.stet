// One group on the road, seen from above and riding to the right, so the riders' left is up.
import extra/tui { Color, Frame, Style }
import ../air { Wind }
import ../course
import ../groups { Group }
import ../horse { Horse }
import ../ride { Ride }
import ../road { Spot }
import ./roster { Mood }

// Centimeters of road in a column, which makes a bike four columns long.
const scale = road.bike_length / 4

// At its true scale the scenery would be a blur, so it passes this many times more slowly.
const scenery_slowdown = 16

// The road is shaded where a rider would save at least this percentage of the drag.
const shaded_shelter = 30

const grass = Color.numbered(22)
const tarmac = Color.numbered(236)

const grazing = ["              ", " ▞▟██████▙▄▖  ", "  ▐▐    ▐▐ ▜▌ "]

const galloping = [
  ["         ▄█▙▄ ", "▀▚▟███████▘ ▀ ", " ▄▞▘    ▝▀▚▖  "],
  ["         ▄█▙▄ ", "▄▞▜███████▘ ▀ ", "   ▚▖  ▗▞     "],
]

// Columns from a galloping horse's tail to its nose. A blank one follows in its pictures.
const horse_length = 13

const cafe = ["   ▄▄████████▄█   ", " ▀██████████████▀ ", "  █ ▢  CAFE  ▢ █  "]

table jersey(mood: Mood) -> Color {
  :fresh   => :numbered(120)
  :tiring  => :numbered(221)
  :empty   => :numbered(203)
  :excited => :numbered(213)
}

// `left_edge` is the place on the road that's in the first column.
type Camera { left_edge: Int, road_row: Int }

fn Camera.column(self, along: Int) -> Int { (along - @left_edge).floor_div(scale) }

fn Camera.ink(self, row: Int, color: u8) -> Style {
  is_road = 0 <= row - @road_row < road.lane_count
  Style { color: :numbered(color), background: if is_road { tarmac } else { grass } }
}

// Centers the group, unless that would hide its front or the horse that's just ahead of it. Showing
// the marked rider comes before all of those.
fn Camera.following(group: Group, marked: Size?, spots: [Spot], frame: Frame) -> Camera {
  // Her whole bike is in the frame, however far she is behind the front of her group.
  claim if marked is some(index) and spots[index].along <= spots[group[0]].along {
    frame.columns < 80 or 4 <= result.column(spots[index].along) <= frame.columns
  }

  middle = group.sum(index => spots[index].along) / group.size
  width = frame.columns * scale
  var left_edge = max(middle - width / 2, spots[group[0]].along + 7 * course.meter - width)
  if marked is some(index) {
    left_edge = min(left_edge, spots[index].along - 2 * road.bike_length)
  }

  Camera { left_edge, road_row: (frame.rows - road.lane_count + 4) / 2 }
}

// These say what would be whole in the frame if the camera moved `shift` columns up the road.
spec fn Camera.shows_horse(self, racer: Horse, columns: Int, shift: Int) -> Bool {
  14 <= @column(racer.along) - shift <= columns + 1
}

spec fn Camera.shows_bike(self, bike: Spot?, columns: Int, shift: Int) -> Bool {
  if bike is some(spot) { 4 <= @column(spot.along) - shift <= columns } else { true }
}

// Moves by as few columns as it takes to show the whole horse, unless that would cut off the
// marked rider.
fn Camera.taking_in(self, racer: Horse, marked: Spot?, columns: Size) -> Camera {
  // No horse takes the marked rider out of the picture.
  claim if @shows_bike(marked, columns, 0) { result.shows_bike(marked, columns, 0) }

  // If any move would show them both, this one does, and it goes no farther.
  claim every shift: Int {
    if @shows_horse(racer, columns, shift)
        and @shows_bike(marked, columns, shift)
        and @shows_bike(marked, columns, 0) {
      result.shows_horse(racer, columns, 0)
        and (result.left_edge - @left_edge).abs() <= shift.abs() * scale
    }
  }

  // It never moves for less than the whole horse.
  claim columns < 80 or result == self or result.shows_horse(racer, columns, 0)

  tail = @column(racer.along) - horse_length - 1
  needed = if tail < 0 { tail } else { max(tail + horse_length - columns, 0) }
  moved = Camera { ..self, left_edge: @left_edge + needed * scale }
  is_cut_off = marked is some(spot) and not (4 <= moved.column(spot.along) <= columns)
  if is_cut_off { self } else { moved }
}

pub fn draw(edit frame: Frame, today: Ride, group: Group, marked: Size?) {
  usual = Camera.following(group, marked, today.road.spots, frame)

  // The pastures are too far apart for two horses to gallop at once.
  if today.horses.first_where(each => each.is_galloping()) is some(racer) {
    camera = usual.taking_in(racer, marked.map(index => today.road.spots[index]), frame.columns)
    draw_from(edit frame, camera, today, group)
    if camera != usual { draw_sign(edit frame, camera, today, racer) }
  } else {
    draw_from(edit frame, usual, today, group)
  }
}

fn draw_from(edit frame: Frame, camera: Camera, today: Ride, group: Group) {
  wind = today.weather.conditions_at(today.road.spots[group[0]].along).wind
  draw_countryside(edit frame, camera)
  draw_weather(edit frame, camera, today, wind)
  draw_shelter(edit frame, camera, today.road.spots, wind.felt_at(today.speed_of(group)))
  draw_in_field(edit frame, camera, course.length + 34 * course.meter, cafe, 223)
  for horse in today.horses { draw_horse(edit frame, camera, horse, today.seconds) }
  draw_pushes(edit frame, camera, today)
  draw_riders(edit frame, camera, today)
}

// Returns a number below 1,000 that looks random, and is always the same for one place.
fn noise(x: Int, y: Int) -> Int {
  seed = (u32.wrap(x) *% 374_761_393) +% (u32.wrap(y) *% 668_265_263)
  mixed = (seed ^ (seed >> 13)) *% 1_274_126_177
  Int(mixed >> 12) % 1000
}

table plant(luck: Int) -> (Str, u8) {
  0..=19  => (",", 34)
  20..=34 => ("\"", 70)
  35..=40 => ("*", 227)
  41..=44 => ("♣", 41)
  else    => (" ", 34)
}

fn draw_countryside(edit frame: Frame, camera: Camera) {
  scrolled = camera.left_edge.floor_div(scale * scenery_slowdown)
  for row in 0..frame.rows {
    for column in 0..frame.columns {
      x = column + scrolled
      (glyph, color) = match row - camera.road_row {
        -1 => (if x.floor_mod(8) == 0 { "╪" } else { "═" }, u8(180))
        lane if 0 <= lane < road.lane_count => (" ", u8(0))
        else => plant(noise(x, row))
      }

      frame.put(column, row, glyph, camera.ink(row, color))
    }
  }
}

// Points the way that the wind blows.
table arrow(head_sign: Int, left_sign: Int) -> Str {
  1  | 1  => "↙"
  1  | -1 => "↖"
  1  | _  => "←"
  -1 | 1  => "↘"
  -1 | -1 => "↗"
  -1 | _  => "→"
  _  | 1  => "↓"
  _  | _  => "↑"
}

fn draw_weather(edit frame: Frame, camera: Camera, today: Ride, wind: Wind) {
  (head, left) = (wind.head.sign(), wind.left.sign())
  blown = today.seconds * today.weather.strength.kmh / 32
  for row in 0..frame.rows {
    for column in 0..frame.columns {
      if today.is_raining() and noise(column + row, row - today.seconds) < 90 {
        frame.put(column, row, "/", camera.ink(row, 111))
      } else if noise(column + head * blown, row - left * blown / 3)
          >= 1000 - today.weather.strength.kmh {
        frame.put(column, row, arrow(head, left), camera.ink(row, 109))
      }
    }
  }
}

fn draw_shelter(edit frame: Frame, camera: Camera, spots: [Spot], felt: Wind) {
  for lane in 0..road.lane_count {
    row = camera.road_row + lane
    for column in 0..frame.columns {
      here = Spot { along: camera.left_edge + (column + 2) * scale, lane }  // A bike centered here.
      if air.shelter(spots, here, felt) >= shaded_shelter {
        frame.put(column, row, "░", camera.ink(row, 66))
      }
    }
  }
}

// Stands a picture behind the fence, with its right edge at `along`.
fn draw_in_field(edit frame: Frame, camera: Camera, along: Int, picture: [Str], color: u8) {
  for offset, line in picture {
    row = camera.road_row - 1 - picture.size + offset
    frame.put(camera.column(along) - line.char_count(), row, line, camera.ink(row, color))
  }
}

fn draw_horse(edit frame: Frame, camera: Camera, racer: Horse, seconds: Size) {
  picture = if racer.is_galloping() { galloping[seconds % 2] } else { grazing }
  draw_in_field(edit frame, camera, racer.along, picture, 173)
}

// Marks the road behind both the rider who pushes and the one who is pushed.
fn draw_pushes(edit frame: Frame, camera: Camera, today: Ride) {
  for index, spot in today.road.spots {
    if today.riders[index].gave == 0 and today.riders[index].received == 0 { continue }

    row = camera.road_row + spot.lane
    frame.put(camera.column(spot.along) - 6, row, "»»", Style {
      ..camera.ink(row, 231),
      bold: true,
    })
  }
}

fn draw_riders(edit frame: Frame, camera: Camera, today: Ride) {
  for index, spot in today.road.spots {
    her = today.riders[index]
    (front, row) = (camera.column(spot.along), camera.road_row + spot.lane)
    mood = roster.mood(her.percent_left(), today.roles[index] is :chasing_horse)
    frame.put(front - 4, row, "○  ○", Style { ..camera.ink(row, 231), bold: true })
    frame.put(front - 3, row, her.member.title[..2], Style {
      color: :numbered(16),
      background: jersey(mood),
    })
  }
}

// Points to the first rider if any of her bike is off the right edge. The sign hangs on the fence,
// where there's never a rider or a horse.
fn draw_sign(edit frame: Frame, camera: Camera, today: Ride, racer: Horse) {
  first = today.first_rider()
  along = today.road.spots[first].along
  if camera.column(along) <= frame.columns { return }

  // She can be less than a column behind its nose, which comes out as 0.
  meters = (along - racer.along) / course.meter
  sign = " {today.riders[first].member.title} {meters} m ahead →"
  style = Style { bold: true, reverse: true }
  frame.put(frame.columns - sign.char_count(), camera.road_row - 1, sign, style)
}
