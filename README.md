# The House With Missing Rooms

A puzzle in a web page. The house measures twelve paces outside, and as few as six within. Pull a cord to tuck a whole row or column out of the inside, so that the rooms on either side meet, and work the piano toward the parlor. The inside and outside plans sit side by side, and there are nine houses.

It's written in Stet, whose pages are experimental. It has been tried only in Chromium.

    stet run --watch    # serves it at http://127.0.0.1:8080, and needs Node 22.15 or later
    stet test           # most of the page tests need Chromium
    stet prove

## How to play

Push the piano wholly into the parlor, and leave the house with every strip restored.

| To | With a pointer | With keys |
|-|-|-|
| Walk | Click the floor or the garden path, on either plan | The arrows |
| Push | Drag a piece, and the mover walks round behind it | Walk into it |
| Pull a cord | Click its tassel | A to L for columns, and 1 to 9, 0, - and = for rows |
| Undo, redo or start over | The buttons | Z, Y and R |

Each house has a hint, and can show a solution, which isn't scored. Par is the number of pulls in that solution, and may not be the fewest. The browser remembers your best scores, the house that you're in and the sound switch. A reload starts that house over.

## The rules, and what's proved

These are proved for every house and every sequence of moves.

- **A tucked strip keeps its contents.** A pull changes whether that one strip is tucked, and nothing else. The furniture and the mover stay on their true squares.
- **Both plans agree.** Each thing has one true position, which both plans are drawn from. Each plan's layout gives every square that it shows a full-size place of its own, and a point in that place leads back to that square. The inside plan leaves out just the garden and what's tucked. That the SVG follows the layout is only tested.
- **No strip is tucked or restored through furniture.** A pull works only if every piece is wholly before the strip, wholly in it or wholly beyond it. No piece is ever out of shape, or half inside and half tucked away.
- **A refusal lists the right pieces.** It lists each one that the pull would cross or break, and never one that lies wholly to one side. A refusal gives one reason, the first of these that applies: the strip has no cord, the house would be less than six paces across, or furniture is in the way. So a seventh column is refused for its size even if it would also cut the piano, and no piece is named until another column is restored. The sentence and the red rings that show this are only tested.
- **The inside measures from six to twelve paces** each way.
- **Rooms meet across a seam.** From inside, a square's neighbor is straight ahead, with only tucked strips between. A push moves one piece by one such pace.
- **Tucked strips can be reached from the garden.** Every strip with a cord has a window that opens on floor, and a step from the garden leads through it while the strip is tucked. Walls and furniture in the strip still block the way.
- **Nothing is ever in a wall, or on the same square as something else,** and a move that's refused leaves the house as it was.

These are only tested:

- That a step is taken whenever it should be, and where the front door leads. A second, plain version of the rules is compared with the real ones over random games.
- That every house can be finished in par, both by the rules and on the page.
- Everything that's drawn or said, and the mouse, touch, keys, Undo, hints and saved scores. Nothing checks how the sound sounds, or how the animation looks.

## What was decided where the brief is silent

- The player is a mover who can only push, one piece at a time. The cat can't be pushed.
- Cords can be pulled from anywhere, and a strip takes the mover along like anything else.
- A tucked strip is still twelve paces long, and opens into any tucked strip that it crosses or touches. So a pull is also refused if it would break a piece that lies across a strip running the other way.
- A strip has no window at an end that's a wall. Furniture never leaves the house.
- In a narrow window the plans are stacked.

## The code

It's all in site/src.

| Files | What they have |
|-|-|
| grid, pleats, folds | Squares and strips, and how inside and outside relate |
| floor_plan, furniture, walking, house, game | The rules, with their claims |
| puzzle, moves, street | The nine houses, and the notation that they're written in |
| layout, room_labels, errands, notice | Plain functions for where things are drawn, what a click or a drag asks for, and what's said |
| play, progress, keys, pointer, sound | The page's state and input |
| app, plan, cords, houses, help, draw/ | The views. Their styles are in site/styles |

The page uses Stet's look, icons, dialog, tooltips, shortcuts and undo. It leaves out these parts:

- Tabs, for the row of houses, would take the arrow keys from the mover.
- Toasts go away, and a refusal has to stay for as long as its piece is ringed.
- Panes and zoomable would let the plans differ in scale, and they're meant to be compared square for square.
