# Reviews

## 2027-01-09, of bb2109a

"Ooze" means hold melt and lean right, "roll" means lean right without melting, and "rest" means
press nothing. Numbers are ticks. Each case starts a fresh room, and was seen in the built page, in
Chromium.

### Bugs

1. **With the eraser he can ooze through her view for as long as he likes, unnoticed, and get an A+.**
   - Input: Long Division. Ooze 600. Eight times over, ooze 30, rest 360 and press Z. Ooze 480, do
     those eight again, and ooze out. Each press rubs out only the rest, so the play that stands is
     one unbroken ooze from his chair to the door.
   - Right: 2 notices and a B in 14.5 s, which is what that ooze earns without the eraser. README.md
     says that the eraser is no way to cheat, and that oozing adds up for as long as she can see
     him. SPEC.md has her notice soft movement in her view.
   - It gave: 0 notices and an A+ in 14.5 s, which became the room's best mark. A star can be brought
     out that way too, and is saved.
   - The shortest case: ooze 660 has a notice, but ooze 630, rest 360, Z, ooze 30 has none, at the
     same 5.5 s. README.md's "her suspicion carries on" describes this, but not that it has this result.
2. **On some keyboard layouts, the keys that README.md names don't work.** This is a small one, since
   the arrows, Space and the buttons still do. The events were sent as those layouts send them.
   - Input: roll for 4 s, and on a Russian layout press the key marked Z (key "я", code KeyZ).
   - Right: the clock goes back to 1.0 s, as the ticket and the button's "(Z)" say. On that layout
     the key marked S does melt him.
   - It gave: nothing. R, C and M do nothing there either.
   - On Colemak, S (code KeyD) leans him right and doesn't melt him, and the key in S's usual place
     restarts the room. On AZERTY, A does nothing, and on Dvorak, nor do S and D.

### For the owner to decide

README.md gives both of these as rules, but they can cost a player a grade, and the ticket says that
the eraser is free.

- **Oozing that has been rubbed out still counts toward a notice.** In Circles, ooze 800, roll 150,
  ooze 30 and rest 330: there's no notice. Press Z, which goes back to just before that last ooze, and
  ooze 30 again: he's noticed. This is the other side of bug 1.
- **A notice can't be rubbed out,** and that's the slip that costs a grade. In Long Division, ooze
  660 and press Z. The clock shows 2.5 s, before she has ever turned round, but she's telling him
  off, and the notice is still there at the door. This is README.md's open question.

### Tried, and found sound

- The ticket's cases 1 to 6. In random play in every room, 95 presses of Z each drew him exactly as
  he had been at that time.
- "Rub out" by a tap, a long press, a double tap and a third finger, and just after the door. Z with
  Caps Lock. Keys held into the report card, and the card opened and closed over the gallery.
- Two tabs that each win a star, a reload, and full storage, which the page warns of.
- Windows from 320 × 480 and 568 × 280 up to 1920 × 900. Ten idle minutes took 1.4 MB.
- 780 random games on the rules alone: he never tore, sank into furniture or passed a lowered chart.
- Following the advice from some 3,200 random positions. The basket always made a roller that rolled,
  and every wedge made as advised lifted the chart. About 3% of the promises of a peg failed, mostly
  after he had melted in mid-air. On the plain way through Parabolas, only the last 4 of its 232 ticks do.

Not tried: another browser, a real phone, the sounds, or the creeping and the missed jump that the
owner has already accepted.
