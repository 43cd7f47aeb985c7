# How to take each star

This page gives the puzzles away. A star's place is its distance from the left wall and the floor.

| Room | Wants | Place | One way to take it |
|-|-|-|-|
| Long Division | Hook | 50, 150 | Drape him over his own chair. |
| Circles | Roller | 300, 60 | Tip the basket to the left. |
| Parabolas | Wedge | 930, 30 | Ooze past the chair, into the lockers. |
| Triangles | Hook | 245, 30 | Pour him behind his chair and back over it. Freeze late, when the hook reaches under his desk. |
| Projectiles | Wedge | 1540, 30 | Melt just as he flies over the lockers, and lean back into them. Slide that wedge into the doorway. |
| Final Exam | Roller | 270, 60 | Roll back to his desk, and then get through all three questions without a notice. |

The star in Projectiles is the hardest. He has to melt within a few tenths of a second, and sometimes
within one tenth.
