# Melting Through Math Class

Milton is so bored that he's going runny. Get him to the door of six classrooms, by melting him and
freezing him in useful shapes. A wastebasket makes a roller, a chair back makes a hook, and a corner
makes a wedge. Each room ends with a gallery of his shapes, and your browser keeps your best marks.

Lean with ← and → (or A and D). Hold Space (or ↓ or S) to melt, and let go to freeze. R restarts the
room, and M mutes it. On a touch screen, use the pads under the picture.

It's written in Stet, whose pages are experimental, and has only been tried in Chromium.

    stet run --watch
    stet prove && stet test

site/src/rules has the game, site/src/art draws it, and the files beside them are the page.

## The rules that it keeps

| Rule | Proved | Only tested |
|-|-|-|
| Stiffening keeps his shape. | Stiffening moves none of the drops that he's made of, and his shape doesn't change while the key is up, unless the room resets. | Moving and turning that shape keeps its distances. |
| He's always one piece. | No shape can be split into two groups of drops that aren't joined. This holds because each tick's flow is checked, and refused if it would tear him. | Random play never needs that refusal, and joined drops are drawn joined. |
| She notices only soft movement in her view. | A notice comes only while he's soft, she's looking, and the check for being seen says so. | That check: which drops are moving, and which she can see. The lit area matches it. |
| Three notices send him back. | He's caught exactly when he has three, and that counts down to a fresh room whatever is pressed. | How long a notice takes. |
| The gallery has his shapes. | Each stiffening adds the shape that he had, and removes none. | The pictures and their names. |

It's also proved that recording a mark never loses or lowers a grade. Tests play every room to an
A+. The physics, the controls and the drawing are only tested, and no test listens to the sounds.

## What the brief left open

- A notice takes a third of a second of being seen to ooze, and she can't give another while she's
  telling him off. The slowest creeping counts as lying still.
- Books, lockers, the television and the chart block her view. She warns a second before she turns.
- Any rigid shape can inch along, and a wedge slides quickly. Only a wedge lifts the chart.
- Every room is open from the start. Each notice costs a grade, and so does missing the room's time.
- Space always melts him, so the page's buttons are pressed with Enter.

## Stet's parts

It uses the look, icons, dialog and shortcuts. The rooms aren't tabs, which would take the arrow
keys. Advice isn't in toasts, since it has to last as long as it applies. Held keys aren't
shortcuts, which don't report a release.
