# Bands for Moving Paper

A TCP server that sends page images to a small printer in horizontal bands, and decides when enough
is buffered to start paper that can't stop.
