// A value for each pixel of a picture.
import parallel
import ./raster { Interval, Side }

// Pictures are drawn a band of rows at a time, so that the work stays in the cache.
pub const band_rows = 8

pub fn rows_of(band: Int, height: Side) -> Interval {
  Interval { start: band * band_rows, end: min((band + 1) * band_rows, height) }
}

pub data Grid<T> { width: Side, height: Side, cells: List<T> } where cells.size == width * height

pub fn Grid.filled<T: Copy>(width: Side, height: Side, value: T) -> Grid<T> {
  Grid { width, height, cells: List.filled(width * height, value) }
}

pub fn Grid.at<T>(self, column: Int, row: Int) -> read T {
  require 0 <= column < @width

  @cells[row * @width + column]
}

pub fn Grid.set<T>(edit self, column: Int, row: Int, take value: T) {
  require 0 <= column < @width

  @cells[row * @width + column] = value
}

// Beyond the picture's edge, this repeats the cell at the edge.
pub inline fn Grid.nearest<T>(self, column: Int, row: Int) -> read T {
  @at(column.clamp(0, @width - 1), row.clamp(0, @height - 1))
}

pub fn Grid.band_count<T>(self) -> Int { @height.ceil_div(band_rows) }

// The cells of these rows.
pub fn Grid.band<T>(self, rows: Interval) -> [T] { @cells[rows.start * @width..rows.end * @width] }

// Calls `draw` with the rows and the cells of each band, on all cores, and returns its results.
pub fn Grid.map_bands<T: Owned, U: Owned>(
  edit self,
  draw: pure fn(Interval, edit [T]) -> U,
) -> List<U> {
  (width, height) = (@width, @height)
  bounds = List.filled_by(height.ceil_div(band_rows) + 1, at => min(at * band_rows, height) * width)
  parallel.map_parts(edit @cells, bounds, (at, edit band) => {
    draw(rows_of(at, height), edit band)
  })
}

pub fn Grid.each_band<T: Owned>(edit self, draw: pure fn(Interval, edit [T])) {
  _ = @map_bands(draw)
}
