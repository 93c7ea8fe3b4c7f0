# Reviews

## 2027-01-08, at 3616bed

Three bugs, all in the handling of the pointer. No total, standing or piece of advice was wrong for the evening that was on the page.

**What I tried,** on the built page in Chromium, with injected mouse, pen, touch and keys, and no real phone:

- 255 generated evenings, from empty to 8 tricks and 20 guests, with many ties, weights of 0, wedges of 0°, 1°, 359° and 360°, and facings at both limits. Each had nine slides, drags, offers or flips of *Short list*, and was then undone to its start. All 2,550 readings agreed with a model that I wrote apart from the project's: totals, parts, standings, reasons, room to spare, turns, advice and the short list. No rating changed.
- Double clicks, repeated Escapes in a form, *Restore the example* and then Undo, damaged saves, full storage, two tabs, a frozen tab, and Back after another tab's save.
- Names with markup, emoji, right-to-left text and control characters, and the longest names at widths from 320 to 1400.

### Bugs, worst first

**1. With *Short list* on, in a window that shows the whole page, a click on a piece moves it, and can change tonight's trick.** This needs scrollbars that take up room.

- Input: open the example in a window of 1080 × 1800, as on an upright monitor, and turn on *Short list*. Put Uncle Ray at 74° right by the keys (Right four times, then Shift+Left). Press the mouse on him, move it 1 px right and back, and let go.
- Right answer: he stays at 74°, and the Miser still wins, as with the switch off. The pointer ended where it began, and README.md says that the switch alters no standing.
- What it did: he's saved at 76° and 12 cm farther off. The Miser is ruled out, and the Queen wins. The same click on the arrow's knob turns the magician 9° right. It's 7° at 1400 × 1700 and at 3840 × 2000, where Uncle Ray goes to 75° and rules out the Miser too.

**2. With *Short list* off, the plan jumps in mid-drag if the page is scrolled to its foot, and the guest lands in the wrong place.**

- Input: open the example in a window of 2560 × 1300, and scroll to the bottom, where most of the plan still shows. Drag Little Ivy steadily from 95° left to the spot that's 60° left and 1.75 m away, and let go.
- Right answer: the plan stays still, and she's at 60° left, 1.75 m, as she is with the switch on.
- What it did: as she reached 64° left, the plan dropped 50 px under the pointer, and she leapt to 49° left. She's saved at 47° left, 2.08 m.

**3. A slide that's interrupted can't be undone by itself.**

- Input: on a touch screen, in the example, slide Surprise from 8 to 3, and have the system cancel the touch, as for an incoming call. Then slide Reliability from 5 to 10, and press Undo.
- Right answer: either Surprise goes back to 8 at the interruption, as a dragged guest does, or it stays at 3 and Undo can take that back. The last Undo takes back only Reliability.
- What it did: Surprise is saved at 3, and Undo stays disabled. After the second slide, one Undo takes back both weights.

### For the owner to decide

- **Should a ruled-out trick ever be put away?** README.md's question is still open. Such a trick keeps its column, as SPEC.md asks, though the ticket makes no exception for it.
- **Should *Try that weight* refuse advice that's out of date, as *Try that turn* does?** Drag Uncle Ray to 100° right, press the button by the keyboard while he's held, and press Escape. Surprise is left at 0, which was to make the Prophecy win, and the Miser wins. A tab that has missed another's save also applies its old advice. I saw that only with a simulated missed save, since a frozen tab and Back both caught up.
- **Should a trick that's torn out be lost so easily?** Tear one out, and change a weight in a second tab. The notice still says "Undo brings it back", but Undo is disabled, and the trick is gone for good. README.md gives the rule that leads to this.
- **Should a name take hold of its guest when it lies over another piece?** Invite 15 guests, and leave them where they're put. At 360 px wide, the ninth's name covered the arrow's knob, so a drag of the knob moved her and didn't turn him. A drag of the first's head moved the thirteenth, who was called Uncle Frederick.
- **Should scrolling past a slider move it?** On a touch screen, a swipe up that starts on a slider's track sets it. That took Surprise from 8 to 2, and in the Miser's form it took Reset time from 5 to 1, which Save would keep. A bare slider does the same in Chromium, but these span the form.
- **Should Ctrl+Z work in the guest list?** It does nothing while the list is open, even just after a guest is sent home. README.md says only that it "undoes a change".
