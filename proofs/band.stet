// The lemmas for band.stet.
part of band
