# Turnstiles in Every Cell

A floor of tiles, each with an arrow. Springs pour colored grains onto it. A grain stops on the first vacant tile that it finds, and an occupied tile turns its arrow and passes the grain on. Nothing is random, yet the grains grow into nearly perfect circles, and the arrows shade them with lace.

It opens close up, where you can follow each grain. Then it speeds up, backs away, and tours nine floors until you take over. You can:

- place springs in six glazes, and pour by the grain or by the thousand
- build walls and rings, paint seven turning orders, and erase
- set the pace, pause, or sweep up and grow the same mosaic again
- zoom in to the arrows, and point at a tile to read its four counts
- see the mosaic in four colorings, and save a picture of it

Press `?` for the keys. It needs a browser that has WebGPU.

    stet run     # serves it at http://127.0.0.1:8080
    stet prove   # proves the claims
    stet test    # runs the tests, some of them in Chromium

## Starting over

Start over sweeps up the grains and pours as you poured. Each spring that you placed, and each +1, +1,000 or +10,000, comes again at the same point in the pouring, even if grains were traveling then. So does a spring that you replaced with another on its tile. Time spent paused or at rest isn't repeated. It ends with the same grain, territory, arrow and counts on every tile, at any pace, however often you press it.

- **Changing walls or paint, or taking a spring away, may give another mosaic.** Walls and paint are as they now stand, from the first grain. A spring that you erased or walled over stays gone, with any that it replaced. If the floor then comes to rest early, the next thing that you did follows at once.
- **What you do while it's regrowing** takes effect at once, and is part of the pouring from then on. The rest still follows, and starting over partway loses nothing.
- **Choosing a floor** forgets all of this.

## The rules that it keeps

These are proved, for any floor and whatever is done to it:

- **Every grain poured is traveling, or settled on a tile of its own.** A settled grain stays there until the floor is swept or replaced.
- **On an ordinary tile, the counts sent through its four sides never differ by more than one,** even if it's repainted in the middle of a round. A count goes up when a grain is sent that way, and at no other time.
- **A spring stops when its enclosure is full.** The floor takes a new grain just when the enclosure has more vacant tiles than traveling grains. Two open tiles count as one enclosure just when a grain could walk between them.
- **A grain stops on the first vacant tile that it finds.** From an occupied tile it goes where the arrow points, unless that's a wall, or its enclosure has no vacant tile left.
- **Starting over loses nothing from the record of your pouring.** Each spring that's placed and each top-up goes in at the present point, ahead of whatever has yet to come again. Pouring and sweeping leave the record as it is, and a wall or the eraser strikes out just the springs on its tiles. That following the record grows the same tiles is only tested.

These are only tested:

- Each arrow turns in its listed order, and grains that travel together leave the same tiles and counts as a plain model's, which go one at a time.
- Every grain gets its turn, and springs go on pouring until they're dry or out of room.
- The rim of the floor is always a wall, so nothing steps from the end of one row to the next.
- The mosaic is round, and is the same at any pace.
- Start over ends with the same tiles, unless walls or paint have changed or a spring has been taken away. Even then it pours as a plain model does, whatever is done before or while it regrows.
- Territories, the tools, the floors of the collection, and all that the page shows. The tests look in the picture for tiles, arrows, grains, springs, seams, walls and paint. They use a software GPU, so the frame rate on a real one hasn't been measured.

## Where the brief was silent

- **Walls.** A grain that's sent at a wall bounces back, and counts as sent, so tiles beside walls are ordinary too. A wall covers a settled grain without removing it, and takes away a spring. A traveling grain that's walled in with nowhere to stop waits for a wall to come down.
- **Ordinary tiles** are those that turn clockwise, counterclockwise, zigzag or shuttle. Wide, tall and falling tiles favor some sides, and count from zero when they're given another order. Any tile finishes its round before it takes up a new order.
- **Falling grains hardly ever climb.** So a deep basin of falling paint stops filling a little above its spring, and its last grains keep traveling until you erase the paint.
- **Territories.** Each grain wins one tile for its glaze: the first that it finds outside its own territory. If it goes on, the tile where it settles joins the territory that it came out of. That makes clean seams, and never changes where a grain goes. The Grains coloring shows where each spring's grains really lie.
- **A point in the pouring** is a count of beats, in each of which every traveling grain takes a step. So if the pouring has been made longer, what you did next still comes after as many beats, and doesn't wait for the floor to rest.
- **A spring that has yet to come again** isn't drawn or counted, and a top-up doesn't reach it. The eraser or a wall on its tile does take it away.
- **A spring that has stopped,** whether dry or out of room, wears a broad gold collar in a dark band, so that it can be found in the lace.
- **Fast arrows** would flicker, so at speed the picture takes them less than twice a second, and fades from one pattern to the next.
- **Nothing is kept** when the page is closed, except the pictures that you save.

## The code

It's all in site/src.

| Files | What they hold |
|-|-|
| turnstile, enclosures, seats, floor | The rules and their claims, in whole numbers. Start with floor.stet |
| mosaic, diary, scenes, shapes | Springs, the record of what was done to them, the collection, and the shapes of walls and paint |
| engine, tile_code | The way in to the rules, which run as Wasm, and what comes out for the GPU |
| picture, faces, tilework, markers, palette | The shaders |
| studio, pace, viewer, camera, hand, toolbox, album | The page's state |
| app, stage, panel, tool_panel, inspector, help | Its views |

The page uses Stet's look, icons, menus, tooltips, dialog, toasts, shortcuts and gestures, and zoomable's buttons. It leaves out three parts that might have fitted. `Zoomable` scales a finished picture, whereas this one is drawn afresh at each zoom and has to be painted on. Tabs switch between panels, and the tools are modes of the pointer. extra/undo keeps a copy for each step, which is too much for a floor that changes millions of times a second.
