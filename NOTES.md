# Notes

## Open questions
- The spec gives no largest size, but the block is held in memory and the chart has a line for each row. So a wall's sides go up to 10,000 tiles (100 m of 1 cm tiles), and a block's up to 1,000. Is that enough?
- Another symmetry can make partners of two cells that were painted in different colors. The one painted later shows, and the other is kept underneath. Is that the one you'd want to see?

## Rules that must always hold
1. When I paint a cell, all of its partners take that color, all over the wall, and no other cell changes.
2. I'm only offered symmetries that fit my block's shape.
3. The counts match the whole wall. Every tile is counted once, even in a repeat that's cut off or on a mirror line.
4. I never order fewer tiles than the wall needs plus my allowance for breakage.
5. Trying another symmetry never destroys what I painted.
6. Undo gives me back exactly the design that I had.
7. What I save is what I get back, and the chart beside it sets that same wall.
