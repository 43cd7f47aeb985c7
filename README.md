# Melting Through Math Class

This is a browser game about Milton, who is so bored that he's going runny. You get him to the door
of six classrooms by melting him and freezing him in useful shapes, without the teacher noticing. A
wastebasket makes a roller, a chair back makes a hook, and a corner makes a wedge.

## Getting started

Run this in the project's folder, and open http://127.0.0.1:8080.

    stet run --watch

In the first room, hold Space and → together, and keep them down. Milton oozes off his chair and
across the room. The teacher notices him twice, but he's out in 14.5 s with a B. For an A+, press R
and try again. This time, let go of both keys about half a second after she says "Hmm?", and carry
on as soon as she turns back to the board.

| Key | What it does |
|-|-|
| ← and →, or A and D | He leans. |
| Space, ↓ or S | He melts while it's down, and freezes when it's let go. |
| Z | The eraser rubs out the last three seconds. |
| R | The room starts afresh. |
| C | The report card opens or closes. |
| M | The sound goes off or on. |

On a touch screen, use the pads next to the picture.

## The rules

The game is written in Stet, whose compiler can prove that a rule holds for every input. Each rule
below is either proved or only tested, and [the proofs have limits](#how-far-the-proofs-go).

Time passes in ticks, 120 to a second. No tick is played while he's waiting to move, caught or out
of the door. He's made of 68 drops, and a room is 1,600 units wide.

### Melting and moving

These rules are proved:

- He's soft just while melt is held. Freezing moves none of his drops, and he keeps that shape until
  he melts, the room resets or the eraser is used.
- He keeps all his drops, and they never split into two groups that are over 22 units apart. This is
  checked on every tick, and a flow that would tear him is refused.
- Only a rigid wedge gets a chart off the floor.
- He's out only when his middle is in the doorway, and then nothing moves.

These are only tested:

- A rigid shape keeps its distances as it moves and turns. Any can inch along, and a wedge slides
  quickly. He never passes through furniture or a chart, and random play never needs a tear refused.
- A wastebasket makes a roller, and a peg carries a hook. A wedge lifts a chart while all of him
  that touches it is low, as his thin end is.
- A shape's name is a guess. He's a hook when he hangs down on both sides of a gap that's over 130
  units off the floor, so a heap that's up on the furniture may be called one too.
- When his thick end is against a chart, the advice is "Wrong end!" and says how to turn him round,
  unless he's being told off or has been caught.
- Every room is open from the start, and can be played to an A+.

### The teacher

These rules are proved:

- She sees him ooze when he's soft and a drop in her view is going at over 25 units a second. Books,
  lockers, the television and charts block her view.
- Forty ticks of that earn a notice. They add up for as long as she can see any of him, even if he
  freezes in between. Once she can't, her suspicion fades as fast as it grew.
- She then tells him off for a second and a half, and holds nothing against him in that time.
- His third notice catches him, even at the door. Whatever is pressed, he then goes back to his
  chair and the room resets.

It's only tested that the lit area matches her view, that she warns a second before she turns, and
that all of her speech bubble stays in the picture, as near to her as it fits.

### Marks

These rules are proved:

- A mark goes by his notices and the clock alone. It's an A+, less one grade for each notice and one
  for taking longer than the room's par. No escape earns less than a C.
- The time that's shown is in tenths of a second, and is over par just when he's late.
- A room's best mark is the one with the better grade, or else the quicker time. Recording it
  changes no other room's.

It's only tested that the grades below A+ get the right letters, that times are rounded up and
written out correctly, and that the page records a mark at the door and saves it in the browser.

### Stars

Each room has a gold star that wants one shape. [SPOILERS.md](SPOILERS.md) gives away how to take
them. These rules are proved:

- He takes the star just when a tick ends with him rigid in that shape, and with a drop within 30
  units of its middle. It has no say in how anything moves, or in his notices or his time.
- Any notice confiscates it, even at the door. It goes back to its place, where he can take it again
  at once. A reset puts it back too.
- He wins it by going out of the door with it, in any shape and with any mark. It's recorded with a
  picture of the shape that took it last. A later win replaces that picture, and no play loses it.

These are only tested:

- Following the advice takes no star, and each star can be brought out unnoticed.
- The page saves stars apart from the marks. A star that has been won is there to take again.
- A star has a label, and he wears it once he has taken it. The bar says what it needs, or that he
  has it. If it's in its place but out of the picture, a pointer shows the way.
- If she takes it, the advice says so for as long as she tells him off, unless he has it back.

### The gallery

Each room ends with a gallery. It's proved to begin with the shape that he sat in, and then to have
just the frozen shapes that he used. Each is there once, in order, as it was when he froze. He uses
a shape when he does any of these in a single freeze:

- He holds it for a full second.
- He prises a chart with it, by however little. The chart's own spring doesn't count.
- He takes the star with it, even if that's confiscated later.
- He goes out of the door in it.

These are only tested:

- Each shape is shown with its picture, name and time. The one that won the star is captioned "Won
  the star", and if none did, the gallery says what the star needs.
- Every freeze has its snap, whether he uses it or not.
- The gallery's buttons ignore a tap or a click that begins in its first second, since that may have
  been meant for a pad. Enter works at once.

### The eraser

These rules are proved:

- It takes the clock back three seconds, or to 0.0 s, and does nothing once he's caught or out. It
  can be used any number of times, but never reaches past a reset, and changes nothing that's saved.
- He, the things in the room, the gallery, her suspicion and any telling-off are then exactly as
  they were at that time. The lesson waits until he leans or melts.
- He keeps the star just if he had it then and hasn't been noticed since. Otherwise it's in its
  place.
- Notices are never rubbed out, so the eraser is no way to cheat. He has just the notices that the
  remaining play would earn without it, plus any that she gave in the rubbed-out seconds.

These are only tested:

- Z and the "Rub out" button work it, and it can't reach past a restart. If a key or a pad is down
  already, the lesson goes on at once.
- While the lesson waits, the advice is "Rubbed out. Lean or melt to carry on.", ahead of any other.
  At 0.0 s it's the room's opening advice. A telling-off resumes in the same words.

### The report card

It's proved that he's "Top of the class!" just when every room has an A+ and a star. The rest is
only tested:

- The card has each room's par, best mark, star and picture, and counts the A+ marks and the stars.
  Choosing a room starts it afresh. The room buttons show marks and stars too.
- It opens in play or over the gallery. While it's open no tick passes, held keys and pads are let
  go, and R and the eraser do nothing.
- C, Escape or Close goes back to just how things were. A tap outside it does nothing.

### Keys

These are all only tested:

- On any layout, a key that types a letter from A to Z acts as that letter, in either case. One that
  types an accented letter, a vowel mark or a letter of another alphabet acts as the letter in its
  place on a US keyboard. No other key is a letter key.
- Letting go of a key ends what pressing it began, even if Shift or the layout has changed. On a
  Mac, letting go of Command lets go of every key.
- Z, R, C, M, Enter, Escape and the "Rub out" button count once, however long they're held. R, C and
  M work in the gallery too.
- In play, Space presses no button, so use Enter. Shift makes no difference to Space or a letter,
  but with Alt, Ctrl or Meta down they do nothing.

## How far the proofs go

The proofs cover the rules' code, for calls that return, so they don't rule out a panic. The
physics, the advice, the drawing, the layout and the way that the page feeds ticks to the rules are
only tested. So are the naming of shapes, where her eye is, how his shape is placed in the room and
the formula for a direction, all of which the claims share with the code.

A line of sight may go either way if it's within a thousandth of a unit of an edge. That proof
covers 10,000 units from the room's corner, and it's only tested that everything stays in the room.

Melting, freezing, a notice, taking a star and the door each have a sound. It's proved that
`sound.play` asks for its note just when the game isn't muted, but no test listens to them.

## Limits

- "Wrong end!" is said only while the chart is up by under 4 units. A thick end can nudge it up by
  as much as 20 and then stick, and the advice doesn't say why.
- By flicking a lean key, he can creep through her view while he's soft.
- A roller that's frozen hastily may miss the jump in Projectiles. He can climb back to the basket.
- On a touch screen, the sounds of the very first hold all come when the finger lifts.
- On a very short phone, a double tap on a gallery button can start the next lesson's clock.
- The eraser keeps copies of the lesson until the room starts afresh. Ten busy minutes take 8 MB or
  so.
- Stet's pages are experimental. The game has only been tried in Chromium, and never on a real Mac.

## Working on it

This runs the proofs and the tests, and needs Chromium and Python 3.10:

    stet prove && stet test --scripts

site/src/rules has the game, site/src/art draws it, and the files beside them are the page. Begin
with `Lesson.advance`, whose claims are the rules of one tick. promises.stet has what follows from
them. shadow.stet, evidence.stet and fair_play.stet are only for claims, and repeat some of the game
on purpose, so that a slip in the code can't change its claim too.

Each subject has a .tests file. The rules' tests share playing.tests, routes.tests and
samples.tests, and the page's share driving.tests and reading.tests. test/keyboards.py tries ten
keyboard layouts.

The page uses Stet's look, icons, dialog and shortcuts, and leaves these parts:

- The report card isn't a data_table, since nothing in it is sorted, filtered or selected, and that
  part needs the opt-out `markup.attribute_text`.
- The rooms aren't tabs, which would take the arrow keys.
- Advice isn't in toasts, since it has to last for as long as it applies.
- Held keys aren't shortcuts, which don't report a release.
