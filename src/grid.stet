// A value for each pixel of a picture.
import ./raster { Interval, Side }

// Pictures are drawn a band of rows at a time, so that the work stays in the cache.
pub const band_rows = 8

pub data Grid<T> { width: Side, height: Side, cells: List<T> } where cells.size == width * height

pub fn Grid.filled<T: Copy>(width: Side, height: Side, value: T) -> Grid<T> {
  Grid { width, height, cells: List.filled(width * height, value) }
}

pub fn Grid.at<T>(self, column: Int, row: Int) -> read T {
  require 0 <= column < @width

  @cells[row * @width + column]
}

// Beyond the picture's edge, this repeats the cell at the edge.
pub inline fn Grid.nearest<T>(self, column: Int, row: Int) -> read T {
  @at(column.clamp(0, @width - 1), row.clamp(0, @height - 1))
}

// The cells of these rows.
pub fn Grid.band<T>(self, rows: Interval) -> [T] { @cells[rows.start * @width..rows.end * @width] }

// Calls `draw` with the rows and the cells of each band, on all cores.
pub fn Grid.each_band<T>(edit self, draw: pure fn(Interval, edit [T])) {
  width = @width
  @cells.parallel_chunks(band_rows * width, (first, edit band) => {
    draw(Interval { start: first / width, end: (first + band.size) / width }, edit band)
  })
}
