# Reviews

## 2027-01-08, at 3616bed

Three bugs, all in the handling of the pointer. No total, standing or piece of advice was wrong for the evening that was on the page.

**What I tried,** on the built page in Chromium, with injected mouse, pen, touch and keys, and no real phone:

- 255 generated evenings, from empty to 8 tricks and 20 guests, with many ties, weights of 0, wedges of 0°, 1°, 359° and 360°, and facings at both limits. Each had nine slides, drags, offers or flips of *Short list*, and was then undone to its start. All 2,550 readings agreed with a model that I wrote apart from the project's: totals, parts, standings, reasons, room to spare, turns, advice and the short list. No rating changed.
- Double clicks, repeated Escapes in a form, *Restore the example* and then Undo, damaged saves, full storage, two tabs, a frozen tab, and Back after another tab's save.
- Names with markup, emoji, right-to-left text and control characters, and the longest names at widths from 320 to 1400.

### Bugs, worst first

**1. With *Short list* on, in a window that shows the whole page, a click on a piece moves it, and can change tonight's trick.** This needs scrollbars that take up room.

- Input: open the example in a window of 1080 × 1800, as on an upright monitor, and turn on *Short list*. Put Uncle Ray at 74° right by the keys (Right four times, then Shift+Left). Press the mouse on him, move it 1 px right and back, and let go.
- Right answer: he stays at 74°, and the Miser still wins, as with the switch off. The pointer ended where it began, and README.md says that the switch alters no standing.
- What it did: he's saved at 76° and 12 cm farther off. The Miser is ruled out, and the Queen wins. The same click on the arrow's knob turns the magician 9° right. It's 7° at 1400 × 1700 and at 3840 × 2000, where Uncle Ray goes to 75° and rules out the Miser too.

**2. With *Short list* off, the plan jumps in mid-drag if the page is scrolled to its foot, and the guest lands in the wrong place.**

- Input: open the example in a window of 2560 × 1300, and scroll to the bottom, where most of the plan still shows. Drag Little Ivy steadily from 95° left to the spot that's 60° left and 1.75 m away, and let go.
- Right answer: the plan stays still, and she's at 60° left, 1.75 m, as she is with the switch on.
- What it did: as she reached 64° left, the plan dropped 50 px under the pointer, and she leapt to 49° left. She's saved at 47° left, 2.08 m.

**3. A slide that's interrupted can't be undone by itself.**

- Input: on a touch screen, in the example, slide Surprise from 8 to 3, and have the system cancel the touch, as for an incoming call. Then slide Reliability from 5 to 10, and press Undo.
- Right answer: either Surprise goes back to 8 at the interruption, as a dragged guest does, or it stays at 3 and Undo can take that back. The last Undo takes back only Reliability.
- What it did: Surprise is saved at 3, and Undo stays disabled. After the second slide, one Undo takes back both weights.

### For the owner to decide

- **Should a ruled-out trick ever be put away?** README.md's question is still open. Such a trick keeps its column, as SPEC.md asks, though the ticket makes no exception for it.
- **Should *Try that weight* refuse advice that's out of date, as *Try that turn* does?** Drag Uncle Ray to 100° right, press the button by the keyboard while he's held, and press Escape. Surprise is left at 0, which was to make the Prophecy win, and the Miser wins. A tab that has missed another's save also applies its old advice. I saw that only with a simulated missed save, since a frozen tab and Back both caught up.
- **Should a trick that's torn out be lost so easily?** Tear one out, and change a weight in a second tab. The notice still says "Undo brings it back", but Undo is disabled, and the trick is gone for good. README.md gives the rule that leads to this.
- **Should a name take hold of its guest when it lies over another piece?** Invite 15 guests, and leave them where they're put. At 360 px wide, the ninth's name covered the arrow's knob, so a drag of the knob moved her and didn't turn him. A drag of the first's head moved the thirteenth, who was called Uncle Frederick.
- **Should scrolling past a slider move it?** On a touch screen, a swipe up that starts on a slider's track sets it. That took Surprise from 8 to 2, and in the Miser's form it took Reset time from 5 to 1, which Save would keep. A bare slider does the same in Chromium, but these span the form.
- **Should Ctrl+Z work in the guest list?** It does nothing while the list is open, even just after a guest is sent home. README.md says only that it "undoes a change".

## 2027-01-08, at 706bb53

Two more bugs, both on a touch screen. The code is the same as at the review above, so its bugs and questions still stand. I found no wrong total, standing or reason.

**What I tried,** on the built page in Chromium, with injected mouse, touch and keys, and no real phone:

- 60 generated evenings, most facing a limit, with wedges from 1° to 360°. In each I measured the drawn wedges at every degree, dragged a ◆ by up to 250°, revised a trick in its form, and then used Undo, Redo and a reload. All 780 checks of the drawing, the form's preview and what was saved agreed with my own sums.
- Double taps on the buttons that open and close dialogs, phones held sideways, pinching, dark mode, forced colors, and a drag in a full house on a processor slowed six times.
- Five ways of leaving a half-renamed guest, a held Enter, names typed by an input method, accents and half an emoji, and Ctrl+Z with the focus nowhere, with Caps Lock, and on a Russian keyboard.
- Storage that's blocked, Back to a page that the browser had dropped, a reload in mid-drag, and another tab moving or removing a guest who's being renamed or dragged.

### Bugs, worst first

**1. A double tap on *Revise* changes one of the trick's ratings, and one on *Done* changes a weight.**

- Input: open the example on a touch screen of 390 × 800, and scroll to the bottom. Tap the middle of the Miser's *Revise* twice, with a pause of 150 to 400 ms. Then tap *Save*.
- Right answer: the Miser keeps its ratings, and wins with 72, as after a single tap. He touched no rating, and a double click by mouse on the same kind of spot changes none.
- What it did: the form opened with Pocket space at 2, where it had been 5, and *Save* kept that. The Miser fell to 63, and the Queen became tonight's trick. At 360 × 740 it's Reset time that goes from 5 to 2, and the Queen wins too. Nothing marks the change, and a reload puts it beyond Undo. It depends on the screen's size, and didn't happen at 375 × 667.
- Likewise, at 360 × 740, open *Guest list* from the top of the page, and double tap *Done*. The list should only close. The weight of Reset time also went from 2 to 5, and was saved at once.

**2. On a phone held sideways, the plan fills the screen, and a swipe can't scroll past it.**

- Input: open the example on a touch screen of 667 × 331, and scroll 175 px down, so that the plan is all that shows. Swipe up or down on bare floor, away from any piece.
- Right answer: he can swipe on to the weights and the verdict, or back to Undo, since he's taken hold of nothing.
- What it did: nothing moved, in five swipes across the plan. Only one that began in the 17 px margin at the side of the screen scrolled the page, and nothing tells him so. The plan is taller than the screen at 740 × 280 and 844 × 340 too, and stops a swipe there as well, though README.md says that "the whole plan fits on a phone".

### For the owner to decide

- **Should a pinch on the plan zoom in?** It zooms the page elsewhere, but not there, where things are smallest. If the first finger lands on a guest, it drags them and saves that. At 390 px wide, a pinch on Uncle Ray took him from 55° to 83°, and ruled out the Miser. README.md says why the plan has no zoom of its own.
- **Should both ◆s be within reach when they meet?** At a width of 3° or less, or at 360°, a press on the start's ◆ takes the end's. So a wedge from 75° to 76° couldn't be dragged open toward 45°, and one of 360° closed only one way. The keys and the form still reach both edges.
- **Should the page say that a damaged save has been kept?** With one bad number in it, the whole book gave way to the example. One arrow key then replaced the save and took the warning away. The old text was under "evening.unread", as README.md says, but the page neither mentions that nor offers it back.
- **Should Escape call off a slide?** README.md says that it "cancels a drag". Drag Surprise from 8 to 3, press Escape and let go, and it stays at 3. Undo takes it back.
