# Reviews

## 2027-01-09, of bb2109a

"Ooze" means hold melt and lean right, "roll" means lean right without melting, and "rest" means
press nothing. Numbers are ticks. Each case starts a fresh room, and was seen in the built page, in
Chromium.

### Bugs

1. **With the eraser he can ooze through her view for as long as he likes, unnoticed, and get an A+.**
   - Input: Long Division. Ooze 600. Eight times over, ooze 30, rest 360 and press Z. Ooze 480, do
     those eight again, and ooze out. Each press rubs out only the rest, so the play that stands is
     one unbroken ooze from his chair to the door.
   - Right: 2 notices and a B in 14.5 s, which is what that ooze earns without the eraser. README.md
     says that the eraser is no way to cheat, and that oozing adds up for as long as she can see
     him. SPEC.md has her notice soft movement in her view.
   - It gave: 0 notices and an A+ in 14.5 s, which became the room's best mark. A star can be brought
     out that way too, and is saved.
   - The shortest case: ooze 660 has a notice, but ooze 630, rest 360, Z, ooze 30 has none, at the
     same 5.5 s. README.md's "her suspicion carries on" describes this, but not that it has this result.
2. **On some keyboard layouts, the keys that README.md names don't work.** This is a small one, since
   the arrows, Space and the buttons still do. The events were sent as those layouts send them.
   - Input: roll for 4 s, and on a Russian layout press the key marked Z (key "я", code KeyZ).
   - Right: the clock goes back to 1.0 s, as the ticket and the button's "(Z)" say. On that layout
     the key marked S does melt him.
   - It gave: nothing. R, C and M do nothing there either.
   - On Colemak, S (code KeyD) leans him right and doesn't melt him, and the key in S's usual place
     restarts the room. On AZERTY, A does nothing, and on Dvorak, nor do S and D.

### For the owner to decide

README.md gives both of these as rules, but they can cost a player a grade, and the ticket says that
the eraser is free.

- **Oozing that has been rubbed out still counts toward a notice.** In Circles, ooze 800, roll 150,
  ooze 30 and rest 330: there's no notice. Press Z, which goes back to just before that last ooze, and
  ooze 30 again: he's noticed. This is the other side of bug 1.
- **A notice can't be rubbed out,** and that's the slip that costs a grade. In Long Division, ooze
  660 and press Z. The clock shows 2.5 s, before she has ever turned round, but she's telling him
  off, and the notice is still there at the door. This is README.md's open question.

### Tried, and found sound

- The ticket's cases 1 to 6. In random play in every room, 95 presses of Z each drew him exactly as
  he had been at that time.
- "Rub out" by a tap, a long press, a double tap and a third finger, and just after the door. Z with
  Caps Lock. Keys held into the report card, and the card opened and closed over the gallery.
- Two tabs that each win a star, a reload, and full storage, which the page warns of.
- Windows from 320 × 480 and 568 × 280 up to 1920 × 900. Ten idle minutes took 1.4 MB.
- 780 random games on the rules alone: he never tore, sank into furniture or passed a lowered chart.
- Following the advice from some 3,200 random positions. The basket always made a roller that rolled,
  and every wedge made as advised lifted the chart. About 3% of the promises of a peg failed, mostly
  after he had melted in mid-air. On the plain way through Parabolas, only the last 4 of its 232 ticks do.

Not tried: another browser, a real phone, the sounds, or the creeping and the missed jump that the
owner has already accepted.

## 2027-01-09, a second review, of 0fced7c

The code hasn't changed since the review above, so its two bugs stand. This one looked elsewhere, and
uses the same words for moves. Each case was seen in the built page, in Chromium.

### Bugs

Both are small, and neither touches a saved mark or star.

1. **Space with Alt, Ctrl or Meta down throws the run away, if he got to the room by its button.**
   - Input: click the button for room 2, and ooze 800. Then press and release Space with Alt down,
     as a thumb that catches both keys would. Some systems keep some of these chords for themselves.
   - Right: he melts, or nothing happens. README.md says "Space always melts him, so the page's
     buttons are pressed with Enter."
   - It gave: he didn't melt, and on release the room began again. The clock went from 6.8 s to
     0.0 s, and Z can't bring that back. Space alone and Shift+Space were fine.
2. **On a touch screen, the first sounds come late, and all at once.**
   - Input: load the page afresh at 390 × 800, with touch. As the first touches, hold the melt and
     right pads for 7 s in Long Division, and then let go.
   - Right: the melting sound at 0.0 s, the scolding at 5.3 s and the snap at 7 s, as with the
     keyboard. If the browser allows no sound yet, the first two should just be missed.
   - It gave: nothing for 7 s, and then all three together. So he's scolded aloud at the moment that
     he freezes, which is when he's safe. Later sounds were on time. I read this from the times at
     which the browser played the notes, and didn't listen.

### For the owner to decide

- **A wedge that faces the wrong way doesn't lift the chart, and nothing says why.** In the Final
  Exam, ooze 800, rest 250, roll 400 and ooze 120. That's the plain way into the chart, and the game
  calls him a wedge. Roll 1200: the chart stays down, since his thick end is against it, and the
  advice is still "Question two: lift the chart." Triangles does the same, but its advice says which
  way to melt. README.md says only that it's tested that a wedge does lift it.
- **On a short phone, a double tap on "Next class" or "Try again" starts the clock.** At 320 × 480
  and 375 × 553, the second tap lands on the melt pad, so the new lesson no longer waits. The gallery
  ignores taps for its first second, which invites tapping again. It didn't happen at 360 × 640,
  390 × 664 or 412 × 780, or on a phone that's on its side.

### Tried, and found sound

- Double clicks and taps on the report card's buttons. A click outside each dialog, and then M, C or
  R. Choosing a room from the card by keyboard, over the gallery. Space held through the card.
- Leaving the page and coming back, losing the focus with a key down, and storage that's blocked
  altogether, which the page warns of. A gallery of 42 shapes on a phone.
- Some 240 window sizes, from 320 × 480 and 568 × 280 to 2560 × 1024, in play, in the gallery and
  on the card. The worst was the pads overlapping the advice's box, at 480 × 480 and in wide windows
  581 high. With the processor slowed six times, the clock still kept time.
- 1,560 random games on the rules alone, without the teacher. No drop got inside a hollow ramp. 1,200
  of them began on a peg, at the jump, at the basket's rim or near the chart, and most of those had
  rapid tapping. In them he never needed a tear refused, left the room or passed a lowered chart, and
  no drop sank 2 units into anything.
- Oozing left and right from 1,780 random positions found nowhere that he's stuck for good. The worst
  was lying across the low lockers in Projectiles, which took over 20 s to ooze out of.
- On the advised way through Projectiles, he's called a hook for about a second, on top of the
  books. README.md allows that, and no star or peg there wants one.

Not tried: another browser, a real phone or keyboard, or a screen reader.
