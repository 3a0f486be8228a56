// Moves a tractor and its hinged trailers through a yard.
