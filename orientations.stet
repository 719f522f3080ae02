// Exact quarter turns and mirrors for shapes made of labeled squares or cubes, with canonical
// forms, distinct orientations, the ways that two shapes can meet, and the packings of a container.

pub module

import graph
import random

part src/grid, src/turns, src/moves, src/cells, src/shapes, src/poses, src/symmetry
part src/in_place, src/canonical, src/laws, src/corners, src/contacts, src/surfaces
part src/placements, src/positions, src/puzzles, src/search, src/picking, src/scouts, src/rooms
part src/families, src/images, src/packings, src/packing_rules
part proofs/lists, proofs/moving, proofs/orienting, proofs/counting, proofs/ordering
part proofs/in_place, proofs/placements, proofs/range, proofs/positions, proofs/puzzles
part proofs/solutions, proofs/search, proofs/picking, proofs/rooms, proofs/families, proofs/images
part proofs/packings, proofs/likeness
