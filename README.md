# Variable Radius Cruise Aggregator

An HTTP service that turns the prism-plot tallies of field tablets into stand tables.
