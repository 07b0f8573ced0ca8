# Turnstiles in Every Cell

A floor of tiles, each with an arrow. Springs pour colored grains onto it. A grain stops on the first vacant tile that it finds, and an occupied tile turns its arrow and passes the grain on. Nothing is random, yet the grains grow into nearly perfect circles, and the arrows shade them with lace.

It opens close up, where you can follow each grain. Then it speeds up, backs away, and tours nine floors until you take over. You can:

- place springs in six glazes, and pour by the grain or by the thousand
- build walls and rings, paint seven turning orders, and erase
- set the pace, pause, or sweep up and grow the same mosaic again
- zoom in to the arrows, and point at a tile to read its four counts
- see the mosaic in four colorings, and save a picture of it

Press `?` for the keys. It needs a browser that has WebGPU.

    stet run     # serves it at http://127.0.0.1:8080
    stet prove   # proves the claims
    stet test    # runs the tests, some of them in Chromium

## The rules that it keeps

These are proved, for any floor and whatever is done to it:

- **Every grain poured is traveling, or settled on a tile of its own.** A settled grain stays there until the floor is swept or replaced.
- **On an ordinary tile, the counts sent through its four sides never differ by more than one,** even if it's repainted in the middle of a round. A count goes up when a grain is sent that way, and at no other time.
- **A spring stops when its enclosure is full.** The floor takes a new grain just when the enclosure has more vacant tiles than traveling grains. Two open tiles count as one enclosure just when a grain could walk between them.
- **A grain stops on the first vacant tile that it finds.** From an occupied tile it goes where the arrow points, unless that's a wall, or its enclosure has no vacant tile left.

These are only tested:

- Each arrow turns in its listed order, and grains that travel together leave the same tiles and counts as a plain model's, which go one at a time.
- Every grain gets its turn, and springs go on pouring until they're dry or out of room.
- The rim of the floor is always a wall, so nothing steps from the end of one row to the next.
- The mosaic is round, is the same at any pace, and is the same when it's grown again.
- Territories, the tools, the floors of the collection, and all that the page shows. The tests look in the picture for tiles, arrows, grains, springs, seams, walls and paint. They use a software GPU, so the frame rate on a real one hasn't been measured.

## Where the brief was silent

- **Walls.** A grain that's sent at a wall bounces back, and counts as sent, so tiles beside walls are ordinary too. A wall covers a settled grain without removing it, and takes away a spring. A traveling grain that's walled in with nowhere to stop waits for a wall to come down.
- **Ordinary tiles** are those that turn clockwise, counterclockwise, zigzag or shuttle. Wide, tall and falling tiles favor some sides, and count from zero when they're given another order. Any tile finishes its round before it takes up a new order.
- **Falling grains hardly ever climb.** So a deep basin of falling paint stops filling a little above its spring, and its last grains keep traveling until you erase the paint.
- **Territories.** Each grain wins one tile for its glaze: the first that it finds outside its own territory. If it goes on, the tile where it settles joins the territory that it came out of. That makes clean seams, and never changes where a grain goes. The Grains coloring shows where each spring's grains really lie.
- **Fast arrows** would flicker, so at speed the picture takes them less than twice a second, and fades from one pattern to the next.
- **Nothing is kept** when the page is closed, except the pictures that you save.

## The code

It's all in site/src.

| Files | What they hold |
|-|-|
| turnstile, enclosures, seats, floor | The rules and their claims, in whole numbers. Start with floor.stet |
| mosaic, scenes, shapes | Springs, the collection, and the shapes of walls and paint |
| engine, tile_code | The way in to the rules, which run as Wasm, and what comes out for the GPU |
| picture, faces, tilework, markers, palette | The shaders |
| studio, pace, viewer, camera, hand, toolbox, album | The page's state |
| app, stage, panel, tool_panel, inspector, help | Its views |

The page uses Stet's look, icons, menus, tooltips, dialog, toasts, shortcuts and gestures, and zoomable's buttons. It leaves out three parts that might have fitted. `Zoomable` scales a finished picture, whereas this one is drawn afresh at each zoom and has to be painted on. Tabs switch between panels, and the tools are modes of the pointer. extra/undo keeps a copy for each step, which is too much for a floor that changes millions of times a second.
