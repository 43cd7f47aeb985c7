# Melting Through Math Class

Milton is so bored that he's going runny. Get him to the door of six classrooms, by melting him and
freezing him in useful shapes. A wastebasket makes a roller, a chair back makes a hook, and a corner
makes a wedge. Each room has a gold star for extra credit, and ends with a gallery of the shapes that
he used. Your browser keeps your best marks and your stars, on a report card.

Lean with ← and → (or A and D). Hold Space (or ↓ or S) to melt, and let go to freeze. Z rubs out the
last three seconds. R restarts the room, M mutes it and C opens the report card, in the gallery too.
On a touch screen, use the pads next to the picture.

One rule covers A, S, D, Z, R, C and M, on any keyboard layout:

- A key that types a letter from A to Z, in either case, acts as that letter, wherever it is.
- A key that types a letter of another alphabet acts as the letter in its place on a US keyboard.
  That includes a letter with an accent, such as ç, and a mark, such as one of Hindi's vowel signs.
- A key that types anything else isn't a letter key.
- Letting go of a key always ends what pressing it began, even if Shift or the layout has changed.
  A Mac hides releases while Command is down, so there letting go of Command lets go of every key.
  That has only been tried by pretending to be a Mac.

It's written in Stet, whose pages are experimental, and has only been tried in Chromium.

    stet run --watch
    stet prove && stet test --scripts

site/src/rules has the game, site/src/art draws it, and the files beside them are the page.
test/keyboards.py tries the built page on ten layouts, and needs Python 3.10 and Chromium.

## The chart

A rigid wedge lifts the chart while all of him that touches it is low, as his thin end is. While his
thick end is against it and it's on the floor, the advice is "Wrong end!", and says how to turn him
round. Being told off or caught comes first, and a wedge that's lifting it is never told that.

## The eraser

While he's on his way to the door, Z or the "Rub out" button takes the clock back 360 ticks, or to
0.0 s if fewer have passed. It's free, and there's no limit on presses. Holding one counts once.

- He goes back to exactly the shape, place and speed that he had then, soft or rigid. So do the
  wastebasket, the chart, the pegs and the teacher's routine.
- A star that he took in those seconds goes back to its place. A shape that he first used in them
  leaves the gallery, until he uses it again.
- The lesson then waits, as it does at the start, until he leans or melts. If a key or a pad is down
  already, it goes on at once. There's no way forward again but to play.
- While it waits, the advice is "Rubbed out. Lean or melt to carry on.", ahead of any other. At
  0.0 s it's the room's opening advice.
- Her suspicion and any telling-off are exactly as they were then. So a telling-off that began in
  those seconds is over, and one that was under way goes on from that point, in the same words.
- Notices are never rubbed out, even at 0.0 s, and a star that she confiscated stays in its place.
  So the same slip, made again, earns another notice.
- It does nothing at 0.0 s, after a third notice, in the gallery or while the report card is open.
  It can't reach back past a restart or a reset.
- It changes no saved mark or star. His time is what the clock shows at the door.

To go back, it plays up to a second over again from a copy of the lesson. A copy is kept each second
and whenever the keys change, until the room starts afresh. Ten busy minutes take about 8 MB.

## Stars

Each room has one star, labeled with the shape that it wants. Following the advice takes none, and
each can be brought out unnoticed. The last column gives the puzzles away.

| Room | Wants | From the left wall, and the floor | One way to take it |
|-|-|-|-|
| Long Division | Hook | 50, 150 | Drape him over his own chair. |
| Circles | Roller | 300, 60 | Tip the basket to the left. |
| Parabolas | Wedge | 930, 30 | Ooze past the chair, into the lockers. |
| Triangles | Hook | 245, 30 | Pour him behind his chair and back over it. Freeze late, when the hook reaches under his desk. |
| Projectiles | Wedge | 1540, 30 | Melt just as he flies over the lockers, and lean back into them. Slide that wedge into the doorway. |
| Final Exam | Roller | 270, 60 | Roll back to his desk, and then get through all three questions without a notice. |

- He takes the star in a played tick that ends with him rigid, under the name that it wants, with
  the middle of a drop 30 units or less from its middle. It has its own sound, and then he wears it.
  It's never solid, and blocks no view.
- Any notice confiscates it, even at the door. It goes back to its place, where he can take it again
  at once. The advice says that she took it for as long as she tells him off, unless he has it back.
  A reset or a restart puts it back too, and so does rubbing out the moment that he took it.
- He wins it by going out of the door with it, in any shape. It's saved then, with the picture of
  the shape that took it last, whatever the mark. A later win replaces the picture.
- Stars don't change marks, and a won star is there to take again.
- The bar says what the star needs, or that he has it. While it's in its place and its middle is out
  of the picture, a pointer at the edge shows which way it lies.

## The report card

C or a button opens it, in play or in the gallery. It has each room's par, its best mark, and its
star and picture if that's been won. It counts the A+ marks and the stars, and with all twelve it
says "Top of the class!" Choosing a room starts it afresh. The room buttons show won stars too.

While it's open, no tick passes, held keys and pads are let go, M still mutes and R does nothing. C,
Escape or Close goes back to the lesson or the gallery just as it was.

## The gallery

The shape that he sat in always comes first. After it, a shape that he froze in is there just when
he used it, which is when at least one of these is so and hasn't been rubbed out:

- He stayed rigid in it for a full second (120 ticks) or more.
- It prised the chart, by however little. Being rigid while the spring rolls it up doesn't count.
- He went out of the door in it.
- It took the star, even if that was confiscated later.

Each freeze is judged alone, so short ones don't add up. A used shape appears once, in the order of
freezing, with the picture, name and time of the moment that he froze. Every freeze has its snap and
its sound, whether he uses it or not.

If he wins the star, the shape that took it last is captioned "Won the star". Otherwise the gallery
says which shape the star needs.

So that a last tap on a pad can't close the gallery, its buttons ignore any tap or click that begins
in its first second. Enter works at once.

## The rules that it keeps

The game moves on in ticks, 120 to a second. A tick is played unless he's waiting to move, caught or
out of the door. He's made of 68 drops, and the props are the wastebasket, the chart and the pegs.

Most of the claims are about any one tick (`Lesson.advance`) or any one use of the eraser
(`Attempt.rub_out`). Those on `Attempt` itself compare a whole game with the same moves played with
no eraser, which fair_play.stet works out.

| Rule | Proved | Only tested |
|-|-|-|
| Stiffening keeps his shape. | In a tick that's played, he's soft just while the key is down. Stiffening moves none of his drops, and his shape doesn't change while the key is up, unless the room resets or the eraser is used. | Moving and turning that shape keeps its distances, and it's drawn where it is. |
| He's always one piece. | He keeps all 68 drops, and they can't be split into two groups that are over 22 units apart. This is checked on every tick: a flow that would tear him is refused. | Random play never needs that refusal, and joined drops are drawn joined. |
| She notices only soft movement in her view. | Her suspicion and her notices grow only in a tick when he's soft and one drop is both moving and in view. That drop went at over 25 units a second, is in a direction that her routine has her looking in, and isn't behind anything that blocks her view. She counts every such tick, unless she's telling him off, and her suspicion doesn't fade in a tick when any of him is in view. | Where her eye is, how his shape is placed in the room, and the formula for a direction, all of which the claims share with the code. The lit area matches her view, and the warning comes a second early. |
| Three notices send him back. | A notice takes 40 such ticks, and her suspicion fades as described below. He's caught exactly when he has three, even at the door. Whatever is pressed, that counts down to the room as it began, with him in his chair. | The count on the screen, and restarting with R. |
| Each room is a course to the door. | He gets out only by having his middle in the doorway, and then nothing moves. Only a rigid wedge gets the chart off the floor. | Each room can be played to an A+. A wastebasket makes a roller, and a peg carries a hook. He doesn't pass through furniture or the chart. Which shapes count as wedges, and that one does lift it. |
| The gallery has just the shapes that he used. | It starts with the shape that he sat in. A frozen shape is added, just as he froze in it, when he first uses it: by holding it for a second, prising the chart, taking the star or going out of the door. No other tick changes the gallery, until the room resets. The eraser puts it back as it was. No freeze is there twice, or out of order. | The pictures, their names and their numbers, and that every freeze has its snap. |
| Each notice costs a grade. | A mark has a fault for each notice and one for being late. It's an A+ just when there are none, and no escape earns a D. His time, rounded to tenths of a second, is over the room's par just when he's late. Recording a mark keeps the better grade, or else the quicker time, and changes no other room's. | The other letters, and writing out the time. The page records a mark at the door, and saves it. |
| A star is won only by taking it in its shape, and reaching the door with no notice since. | He takes it just when a played tick ends with him rigid, under the name that it wants, and a drop within 30 units. He keeps it until a notice or a reset, or until his taking it is rubbed out. A notice at the door counts. Recording a lesson adds a star just when he's out and wearing it, with the shape that took it last. | Naming his shape. The advised ways take no star, and each can be brought out unnoticed. The star, its label and pointer, the bar, the advice and the caption. |
| No later play loses a star, and no star makes a mark worse. | Recording a lesson removes no star, and changes no other room's picture. A mark goes by his notices and his time alone. He's top of the class just when every room has an A+ and a star. | The page records stars at the door, and saves them apart from the marks. Old marks still open. The rest of the card, and that no tick passes while it's open. |
| Stars don't change how he moves. | In each tick, he and the props move by the keys and the furniture, whether or not he has the star. It has no say in his notices or his time either. | The star isn't solid. The same keys give the same movement and notices as before there were stars. |
| The eraser puts him back exactly. | On his way to the door, it takes the clock back 360 ticks or to 0, and the lesson waits. He, the props, the gallery, her suspicion and any telling-off are then just as they were when that tick was last played, however often it's been used. He keeps the star just if he had it then and hasn't been noticed since. At 0.0 s, once he's caught and once he's out, it changes nothing. | Z and the button, that holding one counts once, that it does nothing under the report card, and how he's drawn while he waits. |
| The eraser is no way to cheat, and costs nothing. | However it's used, he has just the notices that the play which stands would earn without it, plus any that she gave in rubbed-out seconds, and three still send him back. He and the props are where that play would put them. A press takes back no notice, never gives him the star, and doesn't touch what's saved. Until it's used, play is just as it would be without it. | The marks that the page shows after he has used it, and what she says. |

The proof about shadows lets a line of sight go either way if it's within a thousandth of a unit of
an edge. It covers what's within 10,000 units of the room's corner. A room is 1,600 wide, and it's
only tested that everything stays in it. The claims are about calls that return, so they don't rule
out a panic.

The physics, the controls, the advice, the drawing and the layout are only tested, and so is the way
that the page feeds ticks to the rules. It's proved that `sound.play` asks for a note just when the
game isn't muted, but no test listens to the sounds.

shadow.stet and evidence.stet, in site/src/rules, say what "in view" means for the claims. They
repeat some of the game's numbers on purpose, so that a slip in the code can't change its claim too.

## What the brief left open

- A notice takes a third of a second of being seen to ooze. That adds up for as long as she can see
  any of him, even if he freezes in between. Once she can't, her suspicion fades as fast as it grew.
- She spends a second and a half telling him off, and holds nothing against him in that time, so
  that one slip doesn't cost all three notices.
- The slowest creeping counts as lying still. That's 25 units a second or less, about a seventh of
  the speed that he oozes at. So by flicking a lean key, he can creep through her view while soft.
- Books, lockers, the television and the chart block her view. She warns a second before she turns.
- All of her speech bubble is always in the picture. If it doesn't fit over her head, as on an
  upright phone, it sits at the edge that's nearest her.
- Naming a shape is a guess. He's a hook when he hangs down on both sides of a gap that's over 130
  units off the floor, and a chair back is 158 high. That goes by height alone. So he isn't a hook
  over something low, such as a wastebasket on the floor, and a heap that's up on the furniture may
  still be called one.
- Any rigid shape can inch along, and a wedge slides quickly. Only a wedge lifts the chart.
- Every room is open from the start. Each notice costs a grade, and so does missing the room's time.
  C is the worst mark, and there's no D to earn. Times are shown rounded up to a tenth of a second.
- A roller that's frozen hastily may now and then miss the jump in Projectiles. He can climb back to
  the basket.
- In play, Space presses no button, so use Enter. It melts him, alone or with Shift, and with Alt,
  Ctrl or Meta down it does nothing.
- Holding Enter or Escape counts as one press, so the key that closes the report card can't close
  the gallery too.
- A tap outside the report card doesn't close it, since that may have been meant for a pad.
- The star in Projectiles is the hardest. He has to melt within a few tenths of a second, and
  sometimes within one tenth.

## Limits

- "Wrong end!" is said only while the chart is up by under 4 units. A thick end can nudge it up by as
  much as 20 and then stick, and the advice doesn't say why he's stuck then.
- On a touch screen, the sounds of the very first hold all come when the finger lifts.
- On a very short phone, a double tap on a gallery button can start the next lesson's clock.

## Stet's parts

It uses the look, icons, dialog and shortcuts. The report card isn't a data_table, since nothing in
it is sorted, filtered or selected, and that part needs the opt-out `markup.attribute_text`. The rooms aren't
tabs, which would take the arrow keys. Advice isn't in toasts, since it has to last as long as it
applies. Held keys aren't shortcuts, which don't report a release. The shortcuts are handed the letter
that a key acts as, so that both kinds follow one rule.
