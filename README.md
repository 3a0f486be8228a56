# Backing Into the Dock

A library for C programs that moves a tractor and its hinged trailers through a tight yard.
