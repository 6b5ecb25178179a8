// A value for each pixel of a picture.
import ./raster { Interval, Side }

pub data Grid<T> { width: Side, height: Side, cells: List<T> } where cells.size == width * height

pub fn Grid.filled<T: Copy>(width: Side, height: Side, value: T) -> Grid<T> {
  Grid { width, height, cells: List.filled(width * height, value) }
}

pub fn Grid.at<T>(self, column: Int, row: Int) -> read T {
  require 0 <= column < @width

  @cells[row * @width + column]
}

// The cells of these rows.
pub fn Grid.band<T>(self, rows: Interval) -> [T] { @cells[rows.start * @width..rows.end * @width] }
