# Which Trick Tonight

You have time to rehearse one trick before the family party. This page weighs your candidates by what matters tonight, and rules out any whose secret a guest could see from where they stand.

It's written in Stet, whose pages are experimental and have been tried mostly in Chromium. It has no server, and keeps your evening in the browser.

    stet run --watch    # serves the page, and needs Node 22.15 or later
    stet prove          # proves the claims
    stet test           # runs the tests, some of them in Chromium
    stet release        # writes the site to site/dist

## Using it

- **Place the guests** by dragging them about the plan. Try Uncle Ray behind the sofa. *Guest list* invites, renames and removes them.
- **Slide the weights,** from 0 to 10. The sentence under the winner names the change of one weight that would put the runner-up ahead, and *Try that weight* makes it.
- **Adjust a wedge** by choosing its numeral under the plan, and dragging a ◆ along the wall.
- **Write your own tricks** with *Add a trick* or *Revise*. Ratings go from 1 to 5, and higher is always better, so a 5 for reset time is instant. A wedge of no width means that a trick is safe from every side.
- **By the keyboard,** Left and Right move a guest or a ◆ round you by 5°, or by 1° with Shift. Up and Down take a guest farther or nearer. Escape cancels a drag, and Ctrl+Z undoes a change.

## The rules, and what's proved

These are proved for every evening, of calls that return. The files are in site/src.

| Rule | Where |
|-|-|
| A trick is ruled out exactly when a guest stands in its wedge, however well it scores. The guests held against it are just those who do. | angles.stet, judging.stet |
| Every trick has an entry, in the book's order, whether or not it's ruled out. | evening.stet |
| Each total is the sum of its four parts, and each part is a rating times its weight. | scoring.stet, judging.stet |
| Changing a weight, or moving, inviting, renaming or removing a guest, alters no trick. Dragging a wedge alters no rating. | evening.stet |
| No guest stands in the winner's wedge. If any trick is safe there's a winner, and no safe trick has a higher total. The runner-up is the next best safe one. | evening.stet, judging.stet |
| The change of weight that's found puts the runner-up strictly ahead of the winner. It's the smallest that wins outright, or failing that the smallest that passes the winner. None is found only if there's none on the sliders. | scoring.stet, judging.stet |

The rest is only tested: that the page shows those results, and keeps a ruled-out trick in view with its reason; the wording of each sentence, and the totals that it quotes; turning a pointer's position into a bearing, and bearings into the drawing; the forms; saving; and Undo.

## Where the brief was silent

- A guest is a point, at the middle of their head, at a whole number of degrees from you. On a wedge's edge counts as in it.
- A wedge reaches the walls. Neither distance, furniture nor another guest hides a secret. The room, and your place in it, are fixed.
- A tie goes to the trick that's earlier in the book, and the page says so.
- If the change that takes the runner-up past the winner leaves a third trick as high, the sentence says that too.
- The book holds 8 tricks and the room 20 guests. Each needs a name of its own.
- Undo's history is forgotten at a reload, or when another tab changes the evening.

## The code

The rules are in angles, scoring, tricks, guests, judging and evening. The other files without vars or views are wording, geometry, names and example. The saved evening and its history are in party, and a drag in progress is in dragging. The rest are views, each with its style sheet beside it.

It uses Stet's look, icons, dialogs, toasts, tooltips, shortcuts and extra/undo. It leaves three parts that might have fitted:

- extra/data_table draws a record as a row, and the brief has the tricks side by side as illustrated entries.
- extra/sortable isn't needed, since the entries keep their order and their numerals while their totals change.
- extra/zoomable would compete with the guests for each drag, and the whole plan fits on a phone.
