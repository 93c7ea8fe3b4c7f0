# Which Trick Tonight

You have time to rehearse one trick before the family party. This page weighs your candidates by what matters tonight, and rules out any whose secret a guest could see from where they stand.

It has no server, and keeps your *evening* in the browser: your tricks, your guests, your weights and the way you face. It's written in Stet, whose pages are experimental and have been tried mostly in Chromium.

## Choosing a trick

Run `stet run --watch`, which needs Node 22.15 or later, and open the address that it prints.

1. The page opens on an example. Tonight's trick is The Miser’s Farewell, with 72 points. Under it the page says, "Lower Reset time from 2 to 0, and The Restless Queen goes ahead, 64 to 62."
2. Drag Uncle Ray behind the sofa, between it and the wall. The Miser is ruled out, and its column says, "Uncle Ray would see the coin clipped behind your fingers." Tonight's trick is now The Restless Queen, with 70.
3. The verdict offers a turn that would hide the Miser from him. Press *Try that turn* there, and the Miser wins again.

For your own party, use *Guest list* to invite, rename and remove guests, and *Add a trick* or *Revise* to write and rate your tricks. Then slide the weights to say what matters.

## What's proved, and what's only tested

It's proved that no guest can see through tonight's trick, that no safe trick scores higher, that each total is the sum of its parts, and that changing a weight, a guest, a wedge or your facing alters no rating. So is every rule below that's marked **Proved**, and a † means that it also assumes Stet's experimental model of a page.

The proofs are about the functions that judge an evening or change it, and hold for every evening. They all leave four gaps:

- What you see is only tested. No proof says that the page hands those functions the right evening, draws their answers, or has each control ask for the right change.
- Wording is only tested, except for the names and phrases that a rule mentions.
- The limits of 60° of turn, 8 tricks, 20 guests and weights from 0 to 10 are only tested, since the proofs take them from the code.
- A proof doesn't rule out "Something went wrong", unless its rule says so.

The unmarked rules are only tested. They cover the drawing of the plan, the pointer, the keys, the forms, saving, Undo and use in two tabs. One test also makes generated changes on the page, and compares what it shows with a plain model.

A pen, a real touch screen, a browser that's killed and the look of each entry's raised capital are neither proved nor tested. The tests inject their touches into Chromium.

## The rules

### Wedges and guests

- A trick's wedge is the angles from which its secret shows. It reaches the walls, and neither distance, furniture nor another guest hides the secret. A wedge of no width is safe from every side.
- A guest is a point at the middle of their head, at a whole number of degrees from you. On a wedge's edge counts as in it. The room, and where you stand in it, are fixed.
- **Proved:** Every trick has a column, in the book's order, unless the short list puts it away. It's marked "Ruled out" exactly when a guest stands in its wedge as you now face, however well it scores. Its reason names each of those guests.
- A guest's name slides in from a side wall, and goes above them by the back wall, so it shows whole unless it's wider than the room. It shows on top of the others while the guest is pointed at, focused or dragged.

### Totals and the winner

- Weights go from 0 to 10, and ratings from 1 to 5. Higher is always better, so a 5 for reset time is instant.
- One trick is ahead of another when it has the higher total, or the same total and is earlier in the book. The page says when a tie decides.
- **Proved:** Each total is the sum of its four parts, and each part is a rating times its weight. The parts' labels are only tested.
- **Proved:** If any trick is safe, the best safe trick wins and the next best is the runner-up, and just their columns are so marked. The margins, the small totals and the note on a ruled-out trick that scores higher are only tested.
- **Proved:** Changing a weight, a guest, a wedge or your facing alters no rating.
- **Proved†:** Every control but a trick's form, Undo, Redo and *Restore the example* saves through one function, and can only ask it for a change that keeps the ratings. It's only tested that this function saves just that change, and which controls call Undo or Redo.

### The advice under the winner

- **Proved:** If there's a runner-up, a change of one weight is advised whenever any would put it ahead, if only on a tie. It's the smallest that makes the runner-up tonight's trick, or failing that the smallest that puts it ahead of the winner.
- Of equally small changes, the advice gives the one on the earlier slider, and lowers it if either way would do.
- **Proved:** The advice names the runner-up. It names a third trick, with its total, exactly when the change would make that one tonight's. The sentence's other numbers are only tested.
- **Proved†:** *Try that weight* can only ask for a weight that the advice gave. That it sets that weight is only tested, and the advice can be out of date by then.

### Turning, and room to spare

- You face a whole degree, at most 60° either side of the hearth. Every wedge turns with you, while the room and the guests stay put. Directions in words are from the way you face, and a newcomer is placed in front of you.
- **Proved:** A trick has room to spare exactly when it's safe, has a wedge, and there's a guest. That room is the fewest degrees that any guest would have to walk to see it, and the guest who's picked is the earliest who's that near. Under 10° is a close call.
- The trick's column names that guest. A close call alters no standing, and the winner's is repeated under the winner.
- **Proved:** A turn is found exactly when one would hide a ruled-out trick or better a close call. It's the smallest that leaves at least 10°, or failing that the smallest that leaves the most, and is to the right on a tie. Once it's made, the trick is safe with just the room that was promised.
- The trick's column offers that turn, and *Try that turn* makes it. The button does nothing during a drag, which may be called off. If the tab slept through another's save, it only brings the offer up to date.
- **Proved:** "No turn would hide it." is said exactly when the trick is ruled out at every facing allowed.
- **Proved:** The verdict offers a turn exactly when one would hide a ruled-out trick that's ahead of the winner, or any ruled-out trick if there's no winner. It's the turn for the best such trick, which is then tonight's, with the room that was promised.

### The short list

- **Proved:** A column is put away exactly when *Short list* is on, and its trick is safe, isn't the runner-up, and is 10 points or more behind tonight's. So tonight's trick, the runner-up and ruled-out tricks always stay, nothing goes if there's no winner, and every safe trick that stays is ahead of every one that goes.
- **Proved:** There's a "Put away" line exactly when a column is put away, and it has each one's name. It's only tested that they're in the book's order, and that there are no others.
- The columns that are left keep their order, numerals and colors. The list follows each change as it's made, even during a slide or a drag.
- The plan, its numerals and the small totals show every trick. One that's put away keeps its name and its place in the book. To revise it or tear it out, turn the switch off.
- **Proved†:** The switch itself neither reads nor writes what's saved.
- The switch alters no trick, total, standing or advice. It's off whenever the page is opened, it's no step of Undo, and nothing else moves it.

### Dragging on the plan

- You can drag a guest or their name, a ◆, your figure or its arrow, and a finger that does so doesn't scroll. A swipe that begins anywhere else on the plan scrolls the page, and changes nothing.
- A piece ends where the pointer took it, and a press that ends where it began leaves it where it was. The one exception is a ◆ that's taken right round you, which stays at the other edge.
- To adjust a wedge, choose its numeral under the plan, and drag a ◆ along the wall. A ◆ that meets the other edge waits there until you drag it back the way it came.
- **Proved:** A ◆ lands at the bearing that it's sent to, or stops at the other edge, which stays put. The wedge never opens or closes by more than the pointer has turned. Finding the pointer's bearing is only tested.
- Held by your figure, you face the way that it's pulled, once that's more than a tremor, and face as you did if it's brought back. Held by the arrow, you follow it. Either way you turn the short way round, so a pointer that strays behind you leaves you at the same limit.
- Escape calls off a drag, and so does a mouse that moves with no button down, or presses afresh. That leaves the evening and Undo as they were.
- **Proved†:** The right mouse button takes hold of nothing.

### Sliding, pressing and the keys

- While a piece or a weight is held, the plan or that slider stays still on the screen, and nothing scrolls the page. The columns and the verdict still follow each change. The page settles to its new length once it's let go.
- A finger on a track sets its slider when it lifts, or once it has gone more than 16 pixels along. Until then only the thumb moves, and it goes back if the finger goes that far up or down first. So a swipe that scrolls leaves every slider, Undo and Redo as they were.
- After a press that opens or closes a trick's form or the guest list, another that begins within half a second and 30 pixels of the first's release does nothing, however long it lasts. Every other press works as usual, and so does the keyboard.
- Left and Right turn you, or move a guest or a ◆ round you, by 5°, or by 1° with Shift. Up and Down take a guest farther or nearer. The arrows leave alone a piece that's being dragged, and don't turn you while a ◆ is.

### The book and the guest list

- The book holds 8 tricks, and the room 20 guests.
- **Proved:** No two tricks, and no two guests, share a name or an id. No name is blank, and every guest is indoors. Which names count as blank or the same, and where the walls are, is only tested.
- A typed name is tidied. Names are the same whatever their case or the width of their spaces, but not if they only look alike, as with letters from two alphabets. A trick may have a guest's name.
- **Proved:** Each change to a trick, a guest, a weight or your facing does just what was asked, leaves the rest as it was, and never ends in "Something went wrong". Saving it is only tested.
- **Proved:** A change is refused only if the book or the room is full, the ids have run out, a name is blank or taken, a spot is outdoors, or its trick or guest has gone. Revising or tearing out is also refused if the trick has changed since you opened it.
- **Proved:** A trick that you write, or a name that you give a guest, is either kept, or refused with a reason and nothing changed. That the form shows the reason is only tested.
- If another tab changes or tears out a trick whose form is open, Save adds the form's version as a new entry, which needs its own name and room in the book.
- Escape and a reload ask before they lose a half-written trick, but *Cancel* doesn't. Escape abandons the renaming of a guest, and a reload drops a guest's name that was only typed.
- *Tear it out* doesn't ask first, since Undo brings the trick back. Its notice is hidden while a trick's form is open, where it could cover Save.

### Saving and Undo

- The evening is kept in the browser's plain storage, so a browser that's killed can lose its last minute of saves. The example, and an evening that was saved without a facing, face the hearth.
- A save is checked each time it's read, against the rule on names, ids and walls and the limits on its numbers, including the facing. If it fails, the page says so and shows the example.
- Such a save is set aside whole, and is neither mended nor offered as a file. At the next save its text is kept in the browser, under "evening.unread".
- A save that has been edited to leave no ids still opens, and refuses a new trick or guest with a reason.
- *Undo* or Ctrl+Z takes back one change, such as a whole slide, drag or turn. A change that ends where it began is no step to undo. A slide that the system interrupts keeps its value, as its own step of Undo.
- Undo's history is forgotten at a reload, or when another tab changes the evening.

## Known limits

- Escape doesn't call off a slide, and Ctrl+Z does nothing in the guest list.
- A pinch on the plan doesn't zoom, and drags a guest that it lands on.
- A torn-out trick is lost if another tab saves, though the notice still promises Undo.
- *Try that weight*, pressed by the keyboard in mid-drag, applies the advice for a drag that may be called off.
- In a crowd, a name that lies over another piece takes the press.
- At a width of 3° or less, or 360°, a press on the start's ◆ takes the end's.
- The page doesn't say that a damaged save is kept.

## The code

    stet prove          # proves the claims
    stet test           # runs the tests, some of them in Chromium
    stet test --scripts # also runs those in test/, which need Python 3
    stet release        # writes the site to site/dist
    slow/plant-mistakes # plants mistakes that once got past the tests, and sees each caught

The files are in site/src. A file's tests and styles are beside it, under the same name.

| Subject | Files |
|-|-|
| Wedges, totals and the winner | angles, scoring, judging, placings |
| The advice, turns and the short list | advising, turning, shortlist |
| An evening, and each change to it | evening, tricks, guests, names, example |
| Places on the plan, and sentences | geometry, wording |
| Saving and Undo | party, and the claims on controls in app |
| The pointer and the keys | holding, dragging, steadying, presses, slider, arrow_keys |

The other .stet files are views. The page tests share the steps in staging, pointing, writing and reading, and the plain model is in model.tests. The scripts in test/ drive the built page for what needs a real clock, or scrollbars that take up room.

The page uses Stet's look, icons, dialogs, toasts, tooltips, shortcuts and extra/undo. It leaves three parts that might have fitted:

- extra/data_table draws a record as a row, and the brief has the tricks side by side as illustrated entries.
- extra/sortable isn't needed, since the entries keep their order and their numerals while their totals change.
- extra/zoomable would compete with the guests for each drag, and the whole plan fits on a phone that's held upright.
