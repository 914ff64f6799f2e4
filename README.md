# The House With Missing Rooms

This is a puzzle in a web page. You are a mover, and you have to push a piano into the parlor of a house whose doors are too narrow for it. There are nine houses, and you can build more and send them to other people by a link.

A house is twelve squares each way, and a square is one pace. A **strip** is a whole row or column of those squares. Some strips have a **cord**, with a tassel to click. A **pull** of the cord tucks its strip out of the inside of the house, so that the rooms on either side meet, and the next pull restores it. A tucked strip is still there from the garden, so the page shows the inside and outside plans side by side. A house's **par** is the number of pulls in its solution. That may not be the fewest, so you can try to beat it.

## Running it

The page is written in Stet, whose pages are experimental, and it has been tried only in Chromium. Run this in the project's folder, with Node 22.15 or later:

    stet run --watch

Open http://127.0.0.1:8080. A first visit begins in The Narrow Door. Press these six keys:

    →  →  G  →  →  G

The first two walk up to the piano and push it to the wall. G tucks that wall away, since it's column G. The next two push the piano into the parlor, and G restores the wall. The page then says "The piano is home" and "2 pulls, which is par."

`stet test` runs the tests, most of which need Chromium, and `stet prove` proves the claims.

## What's proved, and what's only tested

It's proved that a tucked strip keeps its contents, that both plans agree on where each square is, and that no strip moves through furniture. It's also proved that just the allowed steps and pushes are taken, that a best score never gets worse, and that no saved game or link can give a house that breaks a rule. A link's solution always finishes its house in its par.

The proofs stop at the edge of the page. It's only tested that a key, a click or a tool asks for the right move or edit, and that the page draws and says the result. It's also only tested that Undo and Redo lead to the right place, that each change is saved under the right house and loaded again, and that several tabs keep up with each other.

Nothing checks what's said when a browser won't copy a link, how the sound sounds, or how the pictures and the animation look.

## The rules

A rule that begins in **bold** is proved, for every house and every sequence of moves, within the limits above and any that it gives itself. No other rule is proved.

### Playing

| To | With a pointer | With keys |
|-|-|-|
| Walk | Click the floor or the garden path, on either plan | The arrows |
| Push | Drag a piece, and the mover walks round behind it | Walk into it |
| Pull a cord | Click its tassel | A to L for columns, and 1 to 9, 0, - and = for rows |
| Undo, redo or start over | The buttons | Z, Y and R, unless that button is disabled |

- **A house is finished** just when all four squares of a piano are on the parlor's floor, and no row or column is tucked.
- **Every step and push that the rules allow is taken, and no other.** The mover steps to a neighboring square that isn't a wall, or through the front door or an open window. A piece on that square moves one pace, unless it's the cat or has no clear floor to move onto. No other piece moves, so the mover only ever pushes one, and furniture never leaves the house.
- **Nothing is ever in a wall, or on the same square as something else.** A move that's refused leaves the house as it was.
- A house's starting arrangement is checked against these rules whenever it's opened.
- Each push and each pull is a step of Undo, and a walk isn't. A house keeps its steps while another is open.
- Undo, Redo and Start over let go of whatever the pointer is holding.

### Strips and cords

- **A tucked strip keeps its contents.** A pull tucks or restores that one strip, and changes nothing else. The furniture and the mover stay on their true squares, which are the ones that the outside plan shows.
- Cords can be pulled from anywhere, and a strip takes the mover along like anything else.
- **Both plans agree.** Each square that a plan shows has a full-size place of its own, and any point in that place leads back to that square. The outside plan never moves. The inside one leaves out just the garden and what's tucked, stays within the full house's walls, and puts squares that are a step apart side by side.
- **The inside measures from six to twelve paces** each way.
- **Rooms meet across a seam,** which is where a strip has been tucked. From inside, a square's neighbor is the next one straight ahead that isn't tucked.
- A tucked strip is still twelve paces long, and opens into any tucked strip that it crosses or touches.
- **A tucked strip can be entered from the garden.** The garden path is never blocked, and every strip with a cord has a window that opens on floor while the strip is tucked. Walls and furniture can still block the way along the strip, or the way out to the garden.
- A strip has no window at an end that's a wall, and a window leads only as far as the first wall. In the first house, the doorway at G6 can't be reached while column G is tucked.
- **No strip is tucked or restored through furniture.** A pull works only if every piece is wholly before the strip, wholly in it or wholly beyond it. No piece is ever out of shape, or half inside and half tucked away.
- **A refused pull gives one reason, the first of these that applies:** the strip has no cord, the house would be less than six paces across, or furniture is in the way. If none applies, the pull works. So a seventh strip is refused for the size alone, and names no furniture.
- **A refusal for furniture picks out just the pieces in the way.** They're those that the strip runs through, and those within it that lie across a seam running the other way. Resting on the cord picks out the same ones. Each one's ring fits it exactly, on the outside plan and on the inside one if that shows it.
- Resting on a cord clears the last refusal, unless it was that cord's, so that the rings are always about the strip that's picked out.

### Showings

Each house has a hint, and there "Show me" plays its solution from the start. That's a showing.

- **Watching a showing never changes your own game,** which is kept as the step just before it, however many times you've watched. So one Undo brings it back.
- **A game that's marked as shown is never scored,** and no move takes the mark off. That the page marks every showing is only tested.
- It takes a push or a pull to make a showing your own. It stays unscored, even after a reload, and so does any showing that Undo or Redo reaches. In a trial, it sets no par.
- A house that's left or reloaded in a showing comes back with your own game, and Redo leads to the showing.
- A showing is copied as far as it has got. Opening the copy counts as leaving the house.

### Scores

- **A best score never gets worse.** A game's score is its number of pulls that worked and weren't undone. A finished game becomes its house's best unless an earlier one took fewer, and changes no other house's score. A score can still be lost in storage, to damage or to another tab, as described below.
- **"Next house" is never the house that's open,** and there's always one while another of the nine has no score.
- From a sent house, "Next house" leads to the first of the nine that has no score.

### My houses

"My houses" lists your drafts and the houses that you've been sent, up to 50 together.

- **Adding, editing or removing one of them changes no other entry in the list,** and an edit never changes a sent house. That the other houses' saved games are left alone is only tested.
- **Remove does nothing until you've said yes, and takes that house's score and no other.** That it takes the house's game too is only tested.

### Building

A draft begins as bare hall, or as a copy of the open house, at its start or as it stands. It has no par, no trial and nothing to undo.

| To | With a pointer | With keys |
|-|-|-|
| Choose a tool | Click it | Tab to the tools, and use the arrows. Enter goes on to the plan |
| Use it | Click a square, or drag | The arrows pick a square, and Enter or Space uses it. Shift with an arrow drags |
| Move a piece or the mover | Drag it, or click it and then its new square | Enter picks it up and puts it down, and Escape lets go |
| Hang a cord, or take it away | Click its tassel | The key that would pull it |
| Undo or redo | The buttons | Z and Y |

- **No draft or sent house has anything in a wall, outside the house or on something else,** or more than 30 pieces. An edit that's refused leaves the house as it was. Painting a square, placing a piece and setting the mover are refused just when they'd break this rule, and list just the pieces in the way. That the page rings those, when a move or a turn is allowed, and where it leaves the piece are only tested.
- A piece is placed and turned by its north-west corner.
- A drag is one step of Undo. A drag of paint goes on past a square that's refused, and a piece that's dragged to where it can't go stays where it was.
- **Changing anything but the title or hint clears the solution,** and so the par. An edit that changes nothing keeps them.
- Such a change clears the trial too. Undoing it brings back the par and the solution.
- A title has 1 to 40 characters, and a hint has up to 200, which is checked whenever they're typed or read. A character is a Unicode code point, so some emoji count as several. A title of only spaces counts as none.
- On the building plan, one finger uses the tool, and two zoom and scroll the page and change nothing. A second finger, anywhere on the page, takes back all that the first has done since it landed on the plan. A piece that had been picked up stays in hand. That two fingers zoom was only tried by hand, in Chromium's imitation of a phone.

### Copying

"Copy it as it stands" begins a draft from the game on the screen, in one of the nine, a sent house or a trial, even if it's finished. The button is disabled while you're building.

- **A copy has everything just where it stands.** It has the same squares, door, cords and mover, with no strip tucked. Each piece is on its true squares, even if it was tucked away, and is turned as it was. That a copy has its house's title and hint is only tested.
- **A position can't be copied just when** the mover is in the garden, or a piece lies across a seam, where restoring the strip would cut it in two.
- Nothing is moved to make such a position fit. The list says why it's refused, and names every such piece. That refusal comes before the one for a full list, and neither changes anything.
- Copying leaves the game, its Undo and Redo, and its house's par and score as they were.

### Trying

"Try it" plays a draft, and that game is its trial. A trial is never scored, but finishing it sets the draft's par and solution.

- **A draft can be tried just when** it has exactly one piano that isn't wholly in the parlor, two by two squares of parlor that the cat isn't on, floor inside the front door, and floor at one end of every corded strip. Otherwise each thing that's wrong is listed, just when it applies. Finding room for the piano in the parlor is only tested.
- **A trial starts with just its draft's** squares, furniture, mover, door and cords.
- **A trial replaces a solution only with one of fewer pulls.** My houses keeps the lower of its own par and a trial's of the same plan, and takes the trial's if it has none.
- A solution keeps each push, from the square that it was made from, and each pull, in their order. It leaves out what was undone, and has the least walking that they need.
- A game of over 500 pushes and pulls sets no par.

### Sending

"Copy link" works while a house has a par, so the nine have no link until they're copied and finished. The link holds the whole house after its `#`, so no server sees it. Opening it adds the house to My houses, where it plays like the nine, and editing it makes a new draft.

- **Whoever wrote a link, its solution finishes its house in exactly its par.** So does a draft's. No move in it is refused, and the house is finished by the last and not before. Every link and saved house is checked as it's read, and it's proved that the check lets no bad solution through. That it accepts good ones, its limit of 500 pushes and pulls, and that Show me plays those moves, are only tested.
- A link is refused if its solution walks more than 196 steps in a row, which is more than there are squares.
- A link that can't be read, breaks a rule or doesn't finish changes nothing, and the page says so.
- **An unchanged link, or a saved house, reads back as just the house that was written,** with its title, hint and solution. Putting a link in the address, and taking it out, are only tested. A link has no guard against a changed character, so such a link may open a slightly different house.
- **Two houses are the same whatever order they were built in,** if they have the same squares, furniture, mover, door and cords. One that's sent again takes the link's title and hint, and the lower par with its solution. Any other is a new entry, which is refused just when there are 50 already.
- A house that's sent again keeps its game and score. A turned piano or fern looks different, so it makes a different house.

### What's saved

The browser remembers your games and trials, your best scores, My houses, the house that you're in and the sound switch. It's all in local storage, so a browser that's killed outright can lose its last minute of saves.

- After a reload, or on a later visit, every house is as you left it, even if it's finished. The Undo steps of building last while other houses are open, but not over a reload.
- **Scores and games read back just as they were saved.** For a game, that's your own game and the 100 steps of Undo and Redo on each side of it, with their strips, squares, counts of pulls and marks, and a trial's pushes and pulls. The compiler also checks that only the code for scores, games, My houses and the sound switch writes to the browser's storage.
- **No saved game, however damaged, gives a house that breaks a rule.** Every game is checked as it's loaded, and it's proved that the check lets no bad game through and refuses none that play can reach. A game that passes has its own house's rooms and furniture, the cat where it began, and a cord and a pull for each tucked strip. The check doesn't ask whether the furniture could have been pushed there.
- A score is dropped unless it's a whole number that isn't negative. A game is dropped whole if it can't be read, or any of its steps is bad. A house that can't be read is dropped with its game and score. The page keeps all the rest, and says so until that's dismissed.
- If the browser refuses to save, the page says so, and you can play on. The next move or edit in that house tries again.

### Several tabs

- A house comes back as it was in the tab that last played in it, and another tab takes up that game when it next opens the house. Play in one tab never changes the game on another's screen, or the saved game of another house.
- Looking at a house, a refused move and watching a showing aren't play, so none of them saves over a game that another tab has played since.
- Two tabs that save scores within a few milliseconds may lose one. Saving a game never makes that likelier.
- A house that's removed closes in every tab, and the first of the nine takes its place.
- **No edit of an older draft is saved over a newer one.** My houses takes an edit just when the plan, title and hint that it was made from are the ones that it has. That a tab reads the browser's storage first, and says rightly what it edited, is only tested.
- A tab that's building shows the draft as it's now saved, whichever tab saved it, and edits that. When another tab changes the plan, title or hint, this one says so, lets go of any drag, and has nothing left to undo or redo. A par that's set elsewhere leaves its Undo and Redo alone.
- If a tab has missed another's change, as a frozen one may, its next edit is made to the newer draft. But an Undo or a Redo does nothing then, and nor does a key in a title or a hint that has been replaced.
- A trial of a draft's present plan has the title, hint and par that My houses has. That par judges its finish, and goes in its link. If another tab clears the par under a finished trial, the card says to play it again.
- A trial of a plan that another tab has changed since saves nothing, and the page says so. It keeps its own par, and its link is of the plan that's being played.
- A link's dialog closes once its link is out of date.

### Presses and windows

- A double click or tap on anything that closes a dialog or the finishing card, or opens a house, does just what a single one does. A press is the rest of a double one if it comes within half a second of a click that took a button or a dialog from under the pointer, and within 10 pixels of it, or 30 for a finger. Quick presses on a plan, a tassel or Undo count each time.
- A laptop's window, from 580 pixels tall, shows both plans, every tassel, the sentence and the buttons. Building and My houses fit a small laptop and a phone. In a narrow window the plans are stacked.
- **After each move, a small window scrolls to the ringed pieces or else the mover** if there's room for them, and stays put if they're in view already. Only the choice of distance is proved. Finding them on a plan, and scrolling, are tested.
- Scrolling waits while a finger is down, since it would drag a piece.
- The finishing card is off the piano, and the dashed outline is off the labels.

## Known limits

- A reload opens the house that any tab opened last.
- A drag of paint that's partly refused clears the par, and says only why it was refused.
- Of two edits in the same few milliseconds, one can be lost, since the browser has no lock.
- On a touch screen 320 pixels wide, "Hint" and "Try it" are cut off.

## What the tests do

Page tests try the rules above by mouse, touch and keys, and read back what's drawn, said and saved.

- Each of the nine has one piano, and is finished in par, both by the rules and on the page. Copied and finished, each has a link of under 1,000 characters.
- The browser measures every piece, the mover and every red ring on both plans after each move, and every floor square after each pull. It does so in all nine houses, through each one's solution and a random game. A picture is measured to the nearest half pace, and a ring or a floor square to a twentieth.
- Random games are compared with a second, plain version of the rules, and their Undo and Redo with Stet's own undo. Two tabs that build and try at random are compared with a plain model.
- After every event in a page test, a showing that's under way has to be marked as one. A draft that's being built has to be the one that My houses has, except during a use of a tool, and so does a trial of its present plan.
- A double press has to leave the screen, the focus and what's saved as a single one does, on each kind of button that closes a dialog or the card, or opens a house.

## The code

It's all in site/src.

| Files | What they have |
|-|-|
| grid, pleats, folds | Squares and strips, and how inside and outside relate |
| floor_plan, furniture, walking, house, game, timeline, scores | The rules and the saved forms, with their claims |
| proofs/ | The house's rules restated without their helpers, and the lemmas for its claims and for copying it |
| puzzle, moves, street | The nine houses, and the notation that they're written in |
| design, flaws, solution, blueprint, trail, parcel, shelf, workbench | The rules for building, trying and sending, with their claims |
| job, verdict | A house to play in, which is one of the nine, a sent one or a trial, and what a trial's finish does for the par |
| activity | What the builder is in the middle of |
| layout, room_labels, scrolling, errands, notice, remark | Plain functions for where things are drawn, how far to scroll, what a click or a drag asks for, and what's said |
| progress, my_houses, locker | Saving scores, games and houses, and keeping up with other tabs |
| play, building, visits, keys, pointer, presses, follow, sound | The page's state, input and scrolling |
| app, status, plan, cords, cottages, finish_card, help, workshop, palette, board, shelf_dialog, sending, draw/ | The views. Their styles are in site/styles |
| testing/ | The helpers that the tests share |

A file's tests are beside it, under the same name. These subjects have tests of their own:

| Tests | Their subject |
|-|-|
| reload, keeping | Games that outlast a reload, a showing or a visit to another house |
| copying, trials, pinching | Copying a game, trying a draft, and two fingers on the building plan |
| tabs | Several tabs, with their model |
| sight | What's in view in a small window |
| agreement, rings, survey | Where both plans draw things. survey works that out afresh |
| model | The plain version of the rules |

The page uses Stet's look, icons, dialog, tooltips and shortcuts, and its undo for building. It leaves out these parts:

- Tabs, for the row of houses, would take the arrow keys from the mover.
- Toasts go away, and a refusal has to stay for as long as its piece is ringed. They, and the storage's own notice, would also cover the sentence or a plan in a small window.
- Stet's undo doesn't give out its steps, which have to be saved for a game.
- The data table, for My houses, would add sorting and paging to a short list of pictures that has no columns.
- Panes and zoomable would let the plans differ in scale, and they're meant to be compared square for square.
