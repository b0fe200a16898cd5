# Quantities from floor plans

A TCP server that finds the rooms in a drawing of walls, and measures the materials for them.
