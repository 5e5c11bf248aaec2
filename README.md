# relink

Rebuilds ordered chains from loose items that each name their predecessor or successor.
