# Which Trick Tonight

You have time to rehearse one trick before the family party. This page weighs your candidates by what matters tonight, and rules out any whose secret a guest could see from where they stand.

It's written in Stet, whose pages are experimental and have been tried mostly in Chromium. It has no server, and keeps your evening in the browser.

    stet run --watch    # serves the page, and needs Node 22.15 or later
    stet prove          # proves the claims
    stet test           # runs the tests, some of them in Chromium
    stet test --scripts # also runs those in test/, which need Python 3
    stet release        # writes the site to site/dist
    slow/plant-mistakes # plants mistakes that once got past the tests, and sees each caught

## Using it

- **Place the guests** by dragging them about the plan. Try Uncle Ray behind the sofa. *Guest list* invites, renames and removes them.
- **Turn** by dragging your figure, or the arrow in front of it, up to 60° either side of the hearth. A column says how near a guest is to seeing its trick, or which way to turn, and *Try that turn* makes that turn.
- **Slide the weights,** from 0 to 10. The sentence under the winner names the change of one weight that would put the runner-up ahead, and *Try that weight* makes it.
- **Turn on *Short list*** to put away the columns of the tricks that are far behind.
- **Adjust a wedge** by choosing its numeral under the plan, and dragging a ◆ along the wall. It stops at the other edge, and waits there until you drag it back the way it came.
- **Write your own tricks** with *Add a trick* or *Revise*. Ratings go from 1 to 5, and higher is always better, so a 5 for reset time is instant. A wedge of no width means that a trick is safe from every side.
- **By the keyboard,** Left and Right turn you, or move a guest or a ◆ round you, by 5°, or by 1° with Shift. Up and Down take a guest farther or nearer. The arrows leave alone a piece that's being dragged. Escape cancels a drag, and Ctrl+Z undoes a change.

## Turning, and room to spare

- You face a whole degree, at most 60° from the hearth. Every wedge turns with you, while the room and the guests stay put. Directions in words are from the way you face, and a newcomer is placed in front of you.
- Your facing is saved, and a turn is one step of Undo. The example, and an evening that was saved without a facing, face the hearth. A save beyond the limit is damaged.
- A safe trick's room to spare is the fewest degrees between any guest and either edge of its wedge. Of equally near guests, the earlier on the list is named. Under 10° is a close call, which is repeated under the winner if it's the winner's, and alters no standing. With no guests, or no wedge, nothing is said.
- A trick that's ruled out or a close call is offered the smallest turn that leaves it 10° to spare, or failing that the smallest that leaves it safe with the most to spare. Of two equally small, it's the one to the right. A close call that no turn would better gets no offer, and a trick that's ruled out at every facing says "No turn would hide it."
- The verdict repeats the turn of the ruled-out trick that's ahead of all others that a turn would hide, if it's ahead of the winner too, or there's no winner.

## The short list

- While the switch is on, a safe trick that's 10 points or more behind tonight's has its column put away, unless it's the runner-up. So tonight's trick, the runner-up and every ruled-out trick always have their columns. With no winner, nothing is put away.
- The columns that are left keep the book's order, their numerals and their colors. If any are put away, one line under the columns names them, in the book's order. The list follows each change as it's made, even during a slide or a drag.
- The plan, its numerals and the small totals show every trick. One that's put away keeps its place in the book, and its name. To revise it or tear it out, turn the switch off.
- The switch alters no trick, total, standing or advice. It's off whenever the page is opened, it isn't saved, it's no step of Undo, and nothing else turns it on or off.

## Pressing, swiping and dragging

- After a press that opens or closes a trick's form or the guest list, another that begins within half a second and 30 pixels of it does nothing, however long it lasts. Both are measured from where and when the first was let go. Every other press works as usual, and so does the keyboard.
- A swipe that scrolls leaves every slider, Undo and Redo as they were. A finger on a track sets its slider when it lifts, or once it has gone more than 16 pixels along. Until then only the thumb moves. If it goes that far up or down first, the thumb goes back.
- A slide that the system interrupts keeps its value, as its own step of Undo.
- A swipe that begins on the plan but on no piece scrolls the page, and changes nothing. One that begins on a guest or their name, a ◆, your figure or its arrow drags that piece, and doesn't scroll.
- While a piece or a weight is held, the plan or that slider stays still on the screen, and nothing scrolls the page. The columns and the verdict still follow each change. The page settles to its new length once it's let go.
- A piece ends where the pointer took it, and a press that ends where it began leaves it where it was. The one exception is a ◆ that's taken right round you, which has met the other edge and stopped there.

## The rules, and what's proved

An *evening* is your tricks, guests, weights and facing. The proofs are about the functions that judge an evening or change it, and hold for every evening. Four gaps apply throughout:

- **What you see is only tested.** No proof says that the page hands those functions the right evening, draws their answers, or has each control ask for the right change.
- **Wording is only tested,** except for the names and phrases that a rule mentions.
- **The limits are only tested:** 60° of turn, 8 tricks, 20 guests, and weights from 0 to 10. The proofs take them from the code.
- **A proof doesn't rule out "Something went wrong",** unless its rule says so.

The files are in site/src. A rule marked † also assumes Stet's experimental model of a page.

| Rule | Where | What else is only tested |
|-|-|-|
| Every trick has a column, in the book's order, unless the short list puts it away. It's marked "Ruled out" exactly when a guest stands in its wedge as you now face, however well it scores. Its reason names each of those guests. | angles, judging, placings, wording | |
| Each total is the sum of its four parts, and each part is a rating times its weight. | scoring, judging | That each part has the right label. |
| Changing a weight, a guest, a wedge or your facing alters no rating. | evening, party | |
| † Every control but a trick's form, Undo, Redo and *Restore the example* saves through one function, and can only ask it for a change that keeps the ratings. | app, party | That this function saves that change and nothing else, and which controls and keys call Undo or Redo. |
| Each change to a trick, a guest, a weight or your facing does just what was asked, and leaves the rest as it was. It never ends in "Something went wrong". | evening | Saving it. |
| A change is refused only if the book or the room is full, the ids have run out, a name is blank or taken, a spot is outdoors, or its trick or guest has gone. Revising or tearing out is also refused if the trick has changed since you opened it. | evening | |
| A trick that you write, or a name that you give a guest, is either kept, or refused with a reason and nothing changed. | evening | That the form shows the reason. |
| If any trick is safe, there's a winner. No guest stands in its wedge, and no safe trick has a higher total. The runner-up is the next best safe trick, and the columns of those two are the ones so marked. | evening, judging, placings | The margins, the small totals, and the note on a ruled-out trick that scores higher. |
| The advised change of weight is the smallest that makes the runner-up tonight's trick, or failing that the smallest that puts it ahead of the winner. If there's a runner-up, a change is advised whenever any one slider could put it ahead. | scoring, judging, wording | The choice among equally small changes. |
| The advice names the runner-up. It names a third trick, with its total, exactly when the change would make that one tonight's. | wording | The other numbers in the sentence, which are the two weights and the totals of the runner-up and the winner. |
| † *Try that weight* can only ask for a weight that the advice gave. | app | That it sets that weight. The advice can be out of date by then. |
| A trick has room to spare exactly when it's safe, has a wedge, and there's a guest. That room is the fewest degrees that any guest would have to walk to see it, and the guest who's picked is the earliest who's that near. It's a close call exactly when it's under 10°. | angles, turning, placings | Repeating a close call under the winner. |
| A turn is found exactly when one would hide a ruled-out trick or better a close call. It's the smallest that leaves at least 10°, or failing that the smallest that leaves the most, and is to the right on a tie. Once it's made, the trick is safe with just the room that was promised. | turning, placings | That the column offers it, with the right degrees and side, and that *Try that turn* makes it. |
| "No turn would hide it." is said exactly when the trick is ruled out at every facing allowed. | turning, placings, wording | |
| The verdict offers a turn exactly when one would hide a ruled-out trick that's ahead of the winner, or any ruled-out trick if there's no winner. It's the turn for the best such trick, which is then tonight's, with the room that was promised. | placings | |
| A column is put away exactly when the switch is on, and its trick is safe, isn't the runner-up, and is 10 points or more behind tonight's. So tonight's trick, the runner-up and ruled-out tricks always stay, and every safe trick that stays is ahead of every one that goes. | shortlist | |
| There's a "Put away" line exactly when a column is put away, and it has each one's name. | wording | That the names are in the book's order, and that there are no others. |
| † The switch itself neither reads nor writes what's saved. | columns | That nothing else on the page changes the evening, or a total, standing or advice, when it's switched. Also that it starts off, is no step of Undo, and is moved by nothing else. |
| A ◆ lands at the bearing that it's sent to, and the other edge stays put. If it meets that edge it stops, however long the drag. The wedge never opens or closes by more than the pointer has turned. | angles | Turning the pointer's position into a bearing. |
| † The right mouse button takes hold of nothing. | dragging | |
| No two tricks, and no two guests, share a name or an id. No name is blank, and every guest is indoors. | evening | Which names count as blank or alike, the tidying of a typed name, and where the walls are. |

**Checked at run time.** A saved evening is tested as it's read, against that last rule and the limits on its numbers. If it fails, the page says so and shows the example.

**Only tested,** besides the gaps above: the drawing of the plan, turning by a drag or the keys, directions in words, where a newcomer is put, the forms, saving, Undo, calling off a drag, all of *Pressing, swiping and dragging*, and use in two tabs, even when one has slept through the other's save. One test makes generated changes on the page, and compares its ratings, totals, standings, reasons, advice, room to spare, turns and short list with a plain model's (model.tests). The scripts in test/ drive the built page for what needs a real clock, or scrollbars that take up room.

**Neither proved nor tested:** a pen, a real touch screen (the tests inject their touches into Chromium), and the look of each entry's raised capital, which a test can't measure.

## Where the brief was silent

- A guest is a point, at the middle of their head, at a whole number of degrees from you. On a wedge's edge counts as in it.
- A wedge reaches the walls. Neither distance, furniture nor another guest hides a secret. The room, and where you stand in it, are fixed.
- One trick is ahead of another when it has the higher total, or the same total and is earlier in the book. The page says when a tie decides, and the advice counts a won tie.
- Of equally small changes of weight, the advice gives the one on the earlier slider, and lowers it if either way would do.
- If the advised change would make a third trick tonight's, the sentence names it.
- A guest's name slides in from a side wall, and goes above them by the back wall, so that it shows whole unless it's wider than the room. The name of a guest who's pointed at, focused or dragged shows on top of the others.
- Held by your figure, you face the way that it's pulled, once that's more than a tremor, and face as you did if it's brought back. Held by the arrow, you follow it. Either way you turn the short way round, so a pointer that strays behind you leaves you at the same limit.
- *Try that turn* does nothing while a piece is being dragged, since that drag may be called off. Nor do the keys turn you while a ◆ is. If the tab slept through another's save, the button only brings the offer up to date.
- A mouse that moves with no button down, or presses afresh, calls off its drag as Escape does. That leaves the evening and Undo as they were.
- The book holds 8 tricks and the room 20 guests. Each needs a name of its own, whatever its case or the width of its spaces, though a trick may have a guest's. Names that only look alike, as with letters from two alphabets, count as different.
- A saved evening that breaks a rule is set aside whole. It's neither mended nor offered as a file. At the next save its text is kept in the browser, under "evening.unread".
- A save that has been edited to leave no ids still opens, and refuses a new trick or guest with a reason.
- The evening is kept in the browser's plain storage, so a browser that's killed can lose its last minute of saves.
- *Tear it out* doesn't ask first, since Undo brings the trick back. Its notice is hidden while a trick's form is open, where it could cover Save.
- If another tab changes or tears out a trick whose form is open, Save adds the form's version as a new entry, which needs its own name and room in the book.
- Escape and a reload ask before they lose a half-written trick. *Cancel* doesn't.
- Escape abandons the renaming of a guest, and a reload drops a guest's name that was only typed.
- A change that ends where it began is no step to undo.
- Undo's history is forgotten at a reload, or when another tab changes the evening.

## Known limits

- Escape doesn't call off a slide, and Ctrl+Z does nothing in the guest list.
- A pinch on the plan doesn't zoom, and drags a guest that it lands on.
- A torn-out trick is lost if another tab saves, though the notice still promises Undo.
- *Try that weight*, pressed by the keyboard in mid-drag, applies the advice for a drag that may be called off.
- In a crowd, a name that lies over another piece takes the press.
- At a width of 3° or less, or 360°, a press on the start's ◆ takes the end's.
- The page doesn't say that a damaged save is kept.

## The code

The rules are in angles, scoring, tricks, guests, judging, turning, evening, placings and shortlist. The other files without vars or views are wording, geometry, names and example. The saved evening and its history are in party, and a drag in progress is in dragging. Double taps are caught in presses, and what's held is kept still in steadying. Every slider is the one in slider. The rest are views, with their style sheets beside them.

It uses Stet's look, icons, dialogs, toasts, tooltips, shortcuts and extra/undo. It leaves three parts that might have fitted:

- extra/data_table draws a record as a row, and the brief has the tricks side by side as illustrated entries.
- extra/sortable isn't needed, since the entries keep their order and their numerals while their totals change.
- extra/zoomable would compete with the guests for each drag, and the whole plan fits on a phone that's held upright.
