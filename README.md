# The House With Missing Rooms

A puzzle in a web page. The house measures twelve paces outside, and as few as six within. Pull a cord to tuck a whole row or column out of the inside, so that the rooms on either side meet, and work the piano toward the parlor. The inside and outside plans sit side by side, and there are nine houses. You can build more, and send them by a link.

It's written in Stet, whose pages are experimental. It has been tried only in Chromium.

    stet run --watch    # serves it at http://127.0.0.1:8080, and needs Node 22.15 or later
    stet test           # most of the page tests need Chromium
    stet prove

## How to play

Push the piano wholly into the parlor, and leave the house with every strip restored.

| To | With a pointer | With keys |
|-|-|-|
| Walk | Click the floor or the garden path, on either plan | The arrows |
| Push | Drag a piece, and the mover walks round behind it | Walk into it |
| Pull a cord | Click its tassel | A to L for columns, and 1 to 9, 0, - and = for rows |
| Undo, redo or start over | The buttons | Z, Y and R, unless that button is disabled |

A double click or tap on anything that closes a dialog or the finishing card, or opens a house, does just what a single one does. Quick presses on a plan, a tassel or Undo count each time.

Each house has a hint, and can show a solution, which isn't scored. One Undo brings your own game back, however many times you've watched. Par is the number of pulls in that solution, and may not be the fewest. The browser remembers your games, your best scores, the house that you're in and the sound switch.

## Houses of your own

"My houses" lists your drafts and the houses that you've been sent, up to 50 together. Removing one takes its game and score too, after a question.

**Building.** A draft begins as bare hall, or as a copy of the open house, at its start or as it stands. It begins with no par, no trial and nothing to undo. It has up to 30 pieces, a title of 1 to 40 characters, and a hint of up to 200. An edit is refused if it would leave a piece or the mover in a wall, outside the house or on something else, and the pieces in the way are ringed. A drag is one step of Undo.

| To | With a pointer | With keys |
|-|-|-|
| Choose a tool | Click it | Tab to the tools, and use the arrows. Enter goes on to the plan |
| Use it | Click a square, or drag | The arrows pick a square, and Enter or Space uses it. Shift with an arrow drags |
| Move a piece or the mover | Drag it, or click it and then its new square | Enter picks it up and puts it down, and Escape lets go |
| Hang a cord, or take it away | Click its tassel | The key that would pull it |
| Undo or redo | The buttons | Z and Y |

On the building plan, one finger uses the tool. Two zoom and scroll the page and change nothing, even where the first had landed a moment earlier.

**Copying a game.** "Copy it as it stands" begins a draft from the game on the screen, in one of the nine, a sent house or a trial, even if it's finished or was shown. The draft has that house's title, hint, squares, door and cords, with every strip restored, and the furniture and the mover just where they stand. The game, its Undo and Redo, and its house's par and score stay as they were. No draft is made while the mover is in the garden, a piece lies across a seam, or My houses is full. Then nothing changes, and the list says why. The button is disabled while you're building.

**Trying.** "Try it" needs exactly one piano that isn't wholly in the parlor, two by two squares of parlor, floor inside the front door, and floor at one end of every corded strip. Otherwise it lists all that's wrong. Finishing sets the par and the solution, which leaves out what was undone and any idle walking. A later finish replaces them only with fewer pulls. A game with help sets nothing, and nor does one of over 500 pushes and pulls. Changing anything but the title or hint clears the trial, par and solution, and undoing that brings the par and solution back.

**Sending.** "Copy link" works while a house has a par. The link holds the whole house after its `#`, so no server sees it. Opening it adds the house to My houses, where it plays like the nine, and editing it makes a new draft. If you've been sent the same squares, furniture, mover, door and cords before, that entry keeps its game and score, and takes the link's title and hint, and the lower par with its solution. A link that can't be read, breaks a rule or doesn't finish changes nothing, and the page says so. A link has no guard against a changed character, so such a link may open a slightly different house.

## What's saved

- After a reload, or on a later visit, every house is as you left it: the strips, the furniture, the mover's square and the count of pulls. Undo and Redo lead where they did, for 100 steps each way.
- A reload during a showing brings back your own game. A showing that you've taken over comes back unscored, and so does any that Undo or Redo reaches.
- With several tabs, a house comes back as it was in the tab that last played in it. Looking at a house saves nothing over it. Play in one tab never changes the game on another's screen, or the saved game of another house.
- A score that can't be read is dropped, and so is a game that can't be read or that breaks the rules of its house. The page says so, and keeps all the rest.
- If the browser refuses to save, the page says so, and you can play on. The next move in that house tries again.
- Drafts, trials and sent houses outlast a reload too, and the rules above cover them. A house that can't be read is dropped with its game and score. The Undo steps of building last while other houses are open, but not over a reload.
- A tab that's building shows the draft as it's now saved, whichever tab saved it, and edits that. When another tab changes the plan, title or hint, this one says so, lets go of any drag, and has nothing left to undo or redo. A par that's set elsewhere leaves its Undo and Redo alone.
- A trial has the title, hint and par that My houses has, and its finish is judged by that par. If another tab clears the par under a finished trial, the card says to play it again. A link's dialog closes once its link is out of date.
- A trial of a plan that another tab has changed since saves nothing, and the page says so. Its par and its link are those of the plan that's being played. A house that's removed closes in every tab.

It's all in the browser's local storage, so a browser that's killed outright can lose its last minute of saves.

## Known limits

- A reload opens the house that any tab opened last.
- A drag of paint that's partly refused clears the par, and says only why it was refused.
- Of two edits in the same few milliseconds, one can be lost.
- On a touch screen 320 pixels wide, "Hint" and "Try it" are cut off.

## The rules, and what's proved

The rules below are proved for every house and every sequence of moves, except where one says otherwise. The proofs stop at the edge of the page. For all of them, it's only tested that a key, a click or a tool asks for the right move or edit, that the page draws and says the result, that Undo and Redo lead to the right place, and that the page saves each change under the right house and loads it again.

**Playing**

- **A tucked strip keeps its contents.** A pull tucks or restores that one strip, and changes nothing else. The furniture and the mover stay on their true squares, which are the ones that the outside plan shows.
- **Both plans agree.** Each square that a plan shows has a full-size place of its own, and any point in that place leads back to that square. The outside plan never moves. The inside one leaves out just the garden and what's tucked, stays within the full house's walls, and puts squares that are a step apart side by side.
- **The inside measures from six to twelve paces** each way.
- **Rooms meet across a seam,** which is where a strip has been tucked. From inside, a square's neighbor is the next one straight ahead that isn't tucked.
- **No strip is tucked or restored through furniture.** A pull works only if every piece is wholly before the strip, wholly in it or wholly beyond it. No piece is ever out of shape, or half inside and half tucked away.
- **A refused pull gives one reason, the first of these that applies:** the strip has no cord, the house would be less than six paces across, or furniture is in the way. If none applies, the pull works. So a seventh column is refused for its size, even if it would also cut the piano.
- **A refusal for furniture picks out just the pieces in the way.** They're those that the strip runs through, and those within it that lie across a seam running the other way. Resting on the cord picks out the same ones. Each one's ring fits it exactly, on the outside plan and on the inside one if that shows it.
- **Every step and push that the rules allow is taken, and no other.** The mover steps to a neighboring square that isn't a wall, or through the front door or an open window. A piece on that square moves one pace, unless it's the cat or has no clear floor to move onto. No other piece moves.
- **A tucked strip can be entered from the garden.** The garden path is never blocked, and every strip with a cord has a window that opens on floor while the strip is tucked. Walls and furniture can still block the way along the strip, or the way out to the garden.
- **Nothing is ever in a wall, or on the same square as something else.** A move that's refused leaves the house as it was.
- **A house is finished** just when all four squares of a piano are on the parlor's floor, and no row or column is tucked.
- **Watching Show me never changes your own game,** which is kept as the step just before the showing.
- **A small window scrolls to the ringed pieces or the mover** if there's room for them, and stays put if they're in view already. Only the choice of distance is proved. Finding them on the screen, and scrolling, are tested.
- **"Next house" is never the house that's open,** and there's always one while another of the nine has no score.

**Scores and saved games**

- **A best score never gets worse.** A game's score is its number of pulls that worked and weren't undone. A finished game becomes its house's best unless an earlier one took fewer, and changes no other house's score. Removing a house takes its own score and no other. A score can still be lost if it's damaged in storage, or if two tabs save at the same moment.
- **A game that's marked as shown is never scored,** and no move takes the mark off. That the page marks every showing is only tested.
- **Scores and games read back just as they were saved.** For a game, that's your own game and the 100 steps on each side of it, with their strips, squares, counts of pulls and marks, and a trial's pushes and pulls. The compiler also checks that only the code for scores, games, My houses and the sound switch writes to the browser's storage.
- **No saved game, however damaged, gives a house that breaks a rule.** Every game is checked as it's loaded, and it's proved that the check lets no bad game through and refuses none that play can reach. A game that passes has its own house's rooms and furniture, the cat where it began, and a cord and a pull for each tucked strip. The check doesn't ask whether the furniture could have been pushed there.

**Building and sending**

- **No draft or sent house has anything in a wall, outside the house or on something else,** or more than 30 pieces. An edit that's refused leaves the house as it was. Painting a square, placing a piece and setting the mover are refused just when they'd break this rule, and list just the pieces in the way. When a move or a turn is allowed, and where it leaves the piece, are only tested.
- **A copy of a house has everything just where it stands.** It has the same squares, door, cords and mover, and each piece is on the same squares and turned as it was. A position can't be copied just when the mover is in the garden, or a piece has a tucked strip between its squares. Copying the title and hint is only tested.
- **A draft can be tried just when it has all that "Try it" needs,** and its game then starts with just its squares, furniture, mover, door and cords. Each thing that's wrong is listed just when it applies, except that finding room for the piano in the parlor is only tested.
- **Whoever wrote a link, its solution finishes its house in exactly its par.** So does a draft's. No move in it is refused, and the house is finished by the last and not before. Every link and saved house is checked as it's read, and it's proved that the check lets no bad solution through. That it accepts good ones, its limit of 500 pushes and pulls, and that Show me plays those moves, are only tested.
- **An unchanged link, or a saved house, reads back as just the house that was written,** with its title, hint and solution. Putting a link in the address, and taking it out, are only tested.
- **Changing anything but the title or hint clears the solution, and a trial replaces a solution only with one of fewer pulls.** My houses keeps the lower of its own par and a trial's of the same plan, and takes the trial's if it has none. Recording a trial, and leaving out its idle walking, are only tested.
- **No edit of an older draft is saved over a newer one.** My houses takes an edit just when the plan, title and hint that it was made from are the ones that it has. That a tab reads the browser's storage first, and says rightly what it edited, is only tested. The browser has no lock, so of two edits in the same few milliseconds, one can be lost.
- **Two houses are the same whatever order they were built in.** One that's sent again takes the link's title and hint, and the lower par with its solution. Any other is a new entry, which is refused just when there are 50 already.
- **Adding, editing or removing one of My houses changes no other entry in the list,** and an edit never changes a sent house. Remove does nothing until you've said yes. That the other houses' saved games are left alone is only tested.

A house's starting arrangement is checked against these rules whenever it's opened. The lengths of a title and a hint are checked whenever they're typed or read.

These are only tested:

- That each of the nine houses has one piano, and can be finished in par, both by the rules and on the page.
- That both plans draw everything on its true square. The browser measures every piece, the mover and every red ring after each move, and every floor square after each pull. It does so in all nine houses, through each one's solution and a random game. A picture is measured to the nearest half pace, and a ring or a floor square to a twentieth.
- Everything else that's drawn or said, and the mouse, touch, keys, Undo and hints. After every event in a page test, a showing that's under way has to be marked as one.
- That Undo and Redo lead to the right games, which is compared with Stet's own undo over random play, and that a house keeps its history while another is open.
- That games and scores outlast a reload, and all that's said above about several tabs, damaged scores and a browser that refuses to save.
- That the par a tab shows, announces or sends for a draft's present plan is the one that My houses lists. After every event in a page test, a draft that's being built has to be the one that My houses has, except during a use of a tool, and so does a trial of its present plan. Two tabs that build and try at random are also compared with a plain model.
- That a laptop's window, from 580 pixels tall, shows both plans, every tassel, the sentence and the buttons, and that a phone shows the ringed pieces or else the mover.
- Building by mouse, touch and keys, its Undo and Redo, and that it fits a small laptop and a phone. That two fingers change nothing, and scroll the page. That they zoom was only tried by hand, in Chromium's imitation of a phone.
- That a double click or tap leaves the screen, the focus and what's saved as a single one does, on each kind of button that closes a dialog or the card, or opens a house.
- That copying a game leaves it, its Undo and Redo, and its house's par and score as they were, and that My houses fits a small laptop and a phone.
- That each of the nine, copied and finished, has a link of under 1,000 characters.
- That the finishing card is off the piano, and the dashed outline off the labels.

A second, plain version of the rules is also compared with the real ones over random games. Nothing checks what's said when a browser won't copy a link, how the sound sounds, or how the pictures and the animation look.

## What was decided where the brief is silent

- The player is a mover who can only push, one piece at a time. The cat can't be pushed.
- Cords can be pulled from anywhere, and a strip takes the mover along like anything else.
- A tucked strip is still twelve paces long, and opens into any tucked strip that it crosses or touches. So a pull is also refused if it would break a piece that lies across a strip running the other way.
- A strip has no window at an end that's a wall. Furniture never leaves the house.
- A window leads only as far as the first wall. In the first house, the doorway at G6 can't be reached while column G is tucked.
- A seventh strip is refused for the size of the house alone, and names no furniture.
- Two tabs that save scores within a few milliseconds may lose one. Saving games mustn't make that any likelier.
- Resting on a cord clears the last refusal, unless it was that cord's, so that the rings are always about the strip that's picked out.
- A house that's left or reloaded in a showing comes back with the player's own game, and Redo leads to the showing. It takes a push or a pull to make a showing your own, since a walk is no step of Undo. A house that's left finished comes back finished.
- A refused move isn't play, and nor is watching a showing, so neither saves over a game that another tab has played since. A tab takes up such a game when it next opens that house.
- A score is unreadable unless it's a whole number that isn't negative. A game is dropped whole if any of its steps is bad. The page says so until that's dismissed.
- A press is the rest of a double one if it comes within half a second of a click that took a button or a dialog from under the pointer, and within 10 pixels of it, or 30 for a finger.
- Undo, Redo and Start over let go of whatever the pointer is holding.
- In a narrow window the plans are stacked. After each move the page scrolls, if it has to, to a plan that shows the ringed pieces or else the mover. It waits while a finger is down, since scrolling would drag a piece.
- A drag of paint goes on past a square that's refused. A piece that's dragged to where it can't go stays where it was. An edit that changes nothing keeps the par.
- If a tab has missed another's change, as a frozen one may, its next edit is made to the newer draft. But an Undo or a Redo does nothing then, and nor does a key in a title or a hint that has been replaced.
- A second finger, anywhere on the page, takes back all that the first has done since it landed on the building plan. A piece that had been picked up stays in hand.
- A piece is placed and turned by its north-west corner. A turned piano or fern looks different, so it makes a different house.
- Four parlor squares can't hold the piano if the cat is on one, since the cat never moves.
- A character is a Unicode code point, so some emoji count as several. A title of only spaces counts as none.
- A copy has its house's title and hint, but no par. The nine have no link until they're copied and finished.
- A game that no draft could match is refused, and nothing is moved to make it fit. A draft's mover is never outside the house, and restoring a strip under a piece that lies across its seam would cut the piece in two. The refusal names every such piece, and comes before the one for a full list. Whatever is wholly tucked away is copied on its true squares.
- A showing is copied as far as it has got. Opening the draft leaves that house, so as ever it comes back with the player's own game, and Redo leads to the showing.
- A solution keeps each push, from the square that it was made from, and each pull, in their order. The walking between them is the least that they need. A link is refused if its solution goes on after the finish, or walks more than 196 steps in a row, which is more than there are squares.
- A trial is never scored. From a sent house, "Next house" leads to the first of the nine that has no score.

## The code

It's all in site/src.

| Files | What they have |
|-|-|
| grid, pleats, folds | Squares and strips, and how inside and outside relate |
| floor_plan, furniture, walking, house, game, timeline, scores | The rules and the saved forms, with their claims |
| proofs/ | The house's rules restated without their helpers, and the lemmas for its claims and for copying it |
| puzzle, moves, street | The nine houses, and the notation that they're written in |
| design, flaws, solution, blueprint, trail, parcel, shelf, workbench | The rules for building, trying and sending, with their claims |
| job | A house to play in: one of the nine, a sent one or a trial |
| layout, room_labels, scrolling, errands, notice, remark | Plain functions for where things are drawn, how far to scroll, what a click or a drag asks for, and what's said |
| play, building, visits, progress, my_houses, keys, pointer, presses, follow, sound | The page's state, storage, input and scrolling |
| app, status, plan, cords, houses, help, workshop, palette, board, shelf_dialog, sending, draw/ | The views. Their styles are in site/styles |

The page uses Stet's look, icons, dialog, tooltips and shortcuts, and its undo for building. It leaves out these parts:

- Tabs, for the row of houses, would take the arrow keys from the mover.
- Toasts go away, and a refusal has to stay for as long as its piece is ringed. They, and the storage's own notice, would also cover the sentence or a plan in a small window.
- Stet's undo doesn't give out its steps, which have to be saved for a game.
- The data table, for My houses, would add sorting and paging to a short list of pictures that has no columns.
- Panes and zoomable would let the plans differ in scale, and they're meant to be compared square for square.
