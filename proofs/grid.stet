// The lemmas for grid.stet.
part of grid

proof fn row_is_in_band(y: Int, width: Int, length: Int) {
  require 0 <= y < length and width >= 0
  claim row_start(y, width) == y / band_count * width
  claim 0 <= row_start(y, width) <= band_size(y % band_count, width, length) - width

  prove y / band_count + 1 <= (length - y % band_count + band_count - 1) / band_count
}
