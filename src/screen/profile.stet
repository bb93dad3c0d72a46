// The whole loop from the side, with the rain that follows the riders along it.
import extra/tui { Color, Frame, Style }
import ../course
import ../rain
import ../ride { Ride }

const blocks = [" ", "▁", "▂", "▃", "▄", "▅", "▆", "▇", "█"]

const highest: Int =
  course.hilltops.map(top => course.height_at(top)).max() else panic("the loop has hills")

const clear_sky = Color.numbered(117)
const rain_cloud = Color.numbered(60)
const land = Color.numbered(28)

// Returns the cell of a bar that stands this many eighths of a cell above the cell's floor.
pub fn block(eighths: Int) -> Str { blocks[eighths.clamp(0, 8)] }

// Returns the column for a place. The start grid and the cafe share the columns at the two ends.
pub fn column_of(along: Int, columns: Size) -> Int {
  (along * columns / course.length).clamp(0, columns - 1)
}

// In eighths of a cell. The top row is kept clear for whoever is on the highest hill.
fn land_height(column: Int, frame: Frame) -> Int {
  height = course.height_at((2 * column + 1) * course.length / (2 * frame.columns))
  1 + height * (8 * (frame.rows - 1) - 1) / highest
}

pub fn draw(edit frame: Frame, today: Ride) {
  cloud_edge = rain.cloud_at(today.weather, today.seconds) * frame.columns / course.length
  for column in 0..frame.columns {
    sky = if column < cloud_edge { rain_cloud } else { clear_sky }
    for row in 0..frame.rows {
      eighths = land_height(column, frame) - 8 * (frame.rows - 1 - row)
      if eighths <= 0 and column < cloud_edge and (column + 2 * row) % 5 == 0 {
        frame.put(column, row, "/", Style { color: :numbered(104), background: sky })
      } else {
        frame.put(column, row, block(eighths), Style { color: land, background: sky })
      }
    }
  }

  for horse in today.horses { mark(edit frame, horse.along, "♞", 173) }
  for group in reverse today.groups() {
    mark(edit frame, today.road.spots[group[0]].along, "●", 231)
  }
}

fn mark(edit frame: Frame, along: Int, symbol: Str, color: u8) {
  column = column_of(along, frame.columns)
  row = frame.rows - 1 - (land_height(column, frame) + 3) / 8
  frame.put(column, row, symbol, Style { color: :numbered(16), background: :numbered(color) })
}
