# Turnstiles in Every Cell

A floor of tiles, each with an arrow. Springs pour colored grains onto it. A grain stops on the first vacant tile that it finds, and an occupied tile turns its arrow and passes the grain on. Nothing is random, yet the grains grow into nearly perfect circles, and the arrows shade them with lace.

It opens close up, where you can follow each grain. Then it speeds up, backs away, and tours nine floors until you take over. You can:

- place springs in six glazes, and pour by the grain or by the thousand
- build walls and rings, paint seven turning orders, aim the arrows, and erase
- undo your last ten steps
- set the pace, pause, or sweep up and grow the same mosaic again
- zoom in to the arrows, and point at a tile to read its four counts
- see the mosaic in four colorings, and save a picture of it
- keep floors of your own, come back to them, and trade them as files

All of that can be done by keyboard too: press `?` for the keys. It needs a browser that has WebGPU.

    stet run     # serves it at http://127.0.0.1:8080
    stet prove   # proves the claims
    stet test    # runs the tests, some of them in Chromium

`stet test --scripts` also grows all ten floors at their full size, aims a whole floor, opens the heaviest files, races two tabs, exports long names, and tries each answer that a browser can give about its storage. `stet run slow/stuck_waterfall.stet --release` gets Waterfall stuck twice, which takes about a minute.

## Aiming

**Aim,** on the key A, is a brush like Paint. It points the arrow of each tile that it covers north, east, south or west, and east to begin with. It never moves, adds or loses a grain, and changes no wall, paint, spring or territory.

- **A tile turns on from there in its own order.** If that has the side more than once, it's the first in the Paint list. On a tile that has passed no grain, it makes no difference whether you paint or aim first.
- **An ordinary tile whose counts aren't level finishes its round first,** which takes three more grains at most. Its arrow then swings to the aim, unless it was pointing that way as you aimed it. So most arrows of a mosaic at rest turn only when you pour on or start over. Any other tile turns at once, vacant or occupied, and even under a wall.
- **A round ends when the arrow is back where that round began.** That's north, until an aim is taken between two rounds. A wide, tall or falling tile that's aimed back there has ended its round, and so takes up any paint that it was waiting for.
- **Paint and Erase leave aims alone.** To take one away, aim north.
- **While Aim is in hand,** each tile that's aimed east, south or west shows that side's color, even if it's still finishing its round, and the rest of the mosaic is dimmed. From far away, large arrows are drawn over the color. Walls hide all this, and saved pictures and My floors don't show it.
- **Pointing at an aimed tile reads it,** even if it's vacant. If its arrow has yet to swing there, the card says "Turns east when its round ends", or whichever side it is, north included, until that round is over. Otherwise it says "Aimed east", or nothing for north. An older file doesn't record such a wait if the round was going to end that way anyway, so there the card says so only once you aim again.

## My floors

**Keep** is a button, Ctrl+S and Cmd+S. It turns the tour off, and holds the floor still while it asks for a name. It keeps the floor as it stands, even in mid-pour, with its aims, record and coloring. The floor and its saved pictures then go by that name. Later work isn't kept until you keep again.

- **The name that's offered** is the floor's own if you gave it one, and otherwise "My floor" with the lowest free number.
- **A name** has 1 to 40 characters, as a reader would count them, once spaces are trimmed from its ends. Names that differ only in case are the same, and the ten built-in names are refused.
- **Keeping under a name in use** asks first, even if it's the floor's own.
- **If the browser has no room or refuses,** the page says so, and offers the floor as a file.
- **A floor can't be kept or imported** if its springs, its traveling grains and the entries in its record come to more than 50,000. The built-in floors stay under 2,000, and a spring or a top-up adds one or two.

**My floors** lists them alphabetically, ignoring case and accents, each with a picture of its whole mosaic and its settled grains. Names that begin with Ø, Ł, Đ or Æ come after Z, and "10" comes before "9". The arrow keys, or a name's first letters, find one.

- **Opening** shows everything that's on the floor, in the coloring that it was kept in. Otherwise it's like choosing a floor. N and the tour go from one of yours to Four springs.
- **Renaming** to another floor's name is refused. If the floor on the screen has the old name, it takes the new one.
- **Removing** asks first, and leaves the floor on the screen alone, name and all.
- **A floor that can't be read** is listed as damaged, and can only be removed or replaced.
- **Keeping, renaming and removing aren't steps,** and Undo never changes My floors. A reload opens on the tour, with nothing to undo.

**Export** downloads a floor as a file that's named for it. **Import** adds a file's floor to My floors, and opens it.

- **A name that's too long for a file** is shortened between whole characters, until the file's name has at most 238 bytes with its ending. That goes for saved pictures too. If nothing is left, or only dots, the file is called "Floor". The name inside an exported file stays whole.
- **Import never replaces one.** A name in use gets " 2", or the lowest free number after that, and is shortened to fit. The name is the one inside the file, whatever the file is called.
- **A file that's damaged, isn't a floor, or breaks the rules** is refused with the reason, and nothing changes. So is one with a count above 10^15. A smaller count that no pouring could reach gets through.
- **If the browser won't store it,** the page says so, and opens the floor all the same.

Whatever is done to a floor that's opened or imported, it goes on exactly as the one that was kept would have. The page loses or changes a kept floor only when you replace, rename or remove it.

**The browser may clear them all,** as when its disk runs low, unless it has promised to hold them for good. Even then they go if you clear the site's data. So only an exported file is a safe copy.

- **The page asks for that promise** each time that it has stored a floor by Keep or Import, unless it has one already. It doesn't ask when you visit or open My floors. Storing never waits on the answer, or depends on it.
- **While you have floors and there's no promise,** My floors says so in one line.

## Undo

Undo is a button, and the keys Z, Ctrl+Z and Cmd+Z. Nothing asks first. It puts the floor back as it was just before the last step: its walls, paint, aims, springs, grains, arrows, counts and record. Whatever was poured since goes too, and everything then goes exactly as if you had never taken that step.

- **A step** is a placed spring, a top-up, Start over, or one use of Wall, Ring, Paint, Aim or Erase, however long the drag. Touching a wall with a spring in hand is none, and nor is M on a floor with no springs.
- **One press of a key is one step at most,** however long it's held. So a held O or M acts once, and a held N goes on through the floors only until you work on one. The keys that move over the floor repeat.
- **Leaving a floor that you've worked on** is a step too, whether by the menu, My floors, N or the tour. Leaving an untouched floor is none, so touring never pushes your work out of reach.
- **It leaves the floor's name alone,** even one that you've given since by keeping or renaming. Only a floor that you'd left comes back under another, which is the one that it had as you left it.
- **The last ten steps** can be undone. With none left, the button is disabled and the keys do nothing. There's no redo, so a key that's held down takes back only one.
- **It turns the tour off,** and drops a stroke or ring in progress. It leaves the pause, pace, tool and coloring alone. The view stays too, unless a floor that you'd left comes back, which is shown whole: its opening view, widened to take in all of its mosaic.
- **A spring that's undone gives back its glaze,** if the springs are still taking the glazes in turn.
- **While Wall, Ring or Erase is in hand,** each spring that's waiting or has yet to come again is drawn faintly, so that you can see what you'd strike out.

## Grains that can't settle

A floor is stuck once 100,000 beats in a row have passed in which no grain was poured or settled, and every grain that took a step took it from a falling tile. Grains on any other turning order are never called stuck, however long they take.

- **A stuck floor stops** on that very beat, and the page goes idle. The ledger calls the springs that were pouring "stuck", and says why, and that repainting frees the grains. They still count as traveling.
- **A new spring, a top-up, a wall, paint, an aim or the eraser** starts the count afresh. A floor is never stuck while something has yet to come again after Start over.
- **A stroke that changes nothing** starts it afresh too, and so lets a stuck floor run on. Start over repeats that at the same point, so that it ends with the same tiles. Turning an arrow is a change, even toward the aim that it already had. Changing only what a card says is none.
- **A dab of other paint in a stuck basin** can leave it "pouring" for millions of beats, since any step from that tile starts the count afresh.
- **The ledger says how many grains are walled in,** when any are.

## Choosing a floor

Choosing a floor, by the menu or N, keeps the pause, and shows the new floor as it begins. N and the tour go through the floors in the menu's order, leaving out Empty floor. From there they go to Four springs. While the menu is closed, every shortcut works, even if the menu has the focus.

## Double clicks

When a click or a tap closes a dialog or a menu, the rest of a double click reaches nothing that lay behind it, whether that's the floor, the panel or another dialog. That means a press within half a second of the last one's end, and within 10 pixels of it, or 40 for a finger or a pen. Any other press works as ever, and so do quick clicks on the floor itself. A toast is neither a dialog nor a menu, so a double click on its close button reaches the floor.

## Starting over

Start over sweeps up the grains and pours as you poured. Each spring that you placed, and each +1, +1,000 or +10,000, comes again at the same point in the pouring, even if grains were traveling then. So does a spring that you replaced with another on its tile. Time spent paused or at rest isn't repeated. It ends with the same grain, territory, arrow and counts on every tile, at any pace, however often you press it.

- **Changing walls or paint, or taking a spring away, may give another mosaic.** Walls and paint are as they now stand, from the first grain. A spring that you erased or walled over stays gone, with any that it replaced. If the floor then comes to rest early, the next thing that you did follows at once.
- **Each arrow begins as you last aimed it.** So aiming before the first grain never keeps Start over from growing the same tiles, but aiming later may.
- **What you do while it's regrowing** takes effect at once, and is part of the pouring from then on. The rest still follows, and starting over partway loses nothing.
- **Choosing a floor** forgets all of this, unless Undo brings the floor back.

## The rules that it keeps

These are proved, for any floor and whatever is done to it, apart from what's marked as only tested:

- **Every grain poured is traveling, or settled on a tile of its own.** A settled grain stays there until the floor is swept or replaced, or a step is undone. The ledger's three figures add up.
- **On an ordinary tile, the counts sent through its four sides never differ by more than one,** even if it's repainted or aimed in the middle of a round. Neither wipes its counts. A count goes up when a grain is sent that way, and at no other time.
- **A spring stops when its enclosure is full.** The floor takes a new grain just when the enclosure has more vacant tiles than traveling grains. Two open tiles count as one enclosure just when a grain could walk between them, by tiles that share a side. The rim is always a wall.
- **A beat gives each traveling grain just one turn.** It stops on the first vacant tile that it finds. An occupied tile turns its arrow one notch, and the grain goes that way with its glaze unchanged, unless that's a wall. It waits only if its enclosure has no vacant tile left. A tile finishes its round before it takes up new paint, or swings to an aim that was waiting. Only tested: that the seven orders are listed rightly.
- **Territories are won as told below,** and no tile wears a glaze that was never poured.
- **A spring keeps within its measure.** Each grain comes from a spring that's pouring, in its glaze and on its tile, and is counted there. A tile has one spring at most, and a wall has none.
- **What's said of a spring is right.** It's "out of room" just when its enclosure would take no new grain. Otherwise it's "run dry" just when it has poured its measure, and otherwise "pouring" just when it has opened, or "stuck" if the floor is.
- **The floor is at rest just when nothing could reach a vacant tile:** no traveling grain, and no spring that has opened and has grains left. The springs get regular turns, and a new grain comes at one if a spring is pouring and no grain can move. Other springs' stragglers (see below) never cost a spring its turn when they're all that's traveling. Only tested: that the springs take turns fairly, and that a floor ever stops.
- **Beats count toward being stuck just as told above,** and a beat changes nothing on a stuck floor, so no grain is lost. A floor never gets stuck on a beat that begins with a moving grain on a tile of another order, or while a spring or a top-up has yet to come again. Only tested: the limit of 100,000, how Start over repeats a stroke that changed nothing, and whether a beat counts when a falling tile takes up new paint during it.
- **The grains said to be walled in are just those with no vacant tile to go to.** At rest, that's every traveling grain.
- **Undo brings back exactly the floor from before the last step,** with its aims, springs, record and count of beats, whatever has been poured since. The name changes only when it brings back a floor that you'd left, to the one that it had as you left it. Only tested: what counts as a step, going back further, and the limit of ten.
- **A top-up goes to every spring,** and opens one that's waiting just when the floor is at rest.
- **Walls, paint and the eraser change just the tiles that they're given,** and no grain, territory or aim. The eraser paints clockwise. Only tested: which tiles a stroke or a ring covers.
- **Aiming changes just the tiles that it's given,** and no grain, wall, paint, spring or territory. It starts the count toward being stuck afresh. An ordinary tile whose counts aren't level finishes its round first, as told above, and is said to be waiting just when its arrow is left pointing elsewhere. Any other arrow turns at once, to the first place in its order that has that side. Pouring changes no aim. Only tested: when a wide, tall or falling tile that's aimed in mid-round ends that round, and so takes up new paint.
- **A tile that's aimed and painted before its first grain is just as Start over would leave it,** whichever was done first.
- **Starting over loses nothing from the record of your pouring.** Each spring that's placed and each top-up goes in at the present point, ahead of whatever has yet to come again. Pouring and sweeping leave the record as it is, and a wall or the eraser strikes out just the springs on its tiles. A swept floor has the same walls, paint and aims, with each arrow at its aim, and no grains or counts. Only tested: that following the record grows the same tiles.
- **A floor that's opened from a file keeps these rules from then on,** however the file was made. Its grains add up, and its ordinary counts are within one. Nothing checks that it was really poured, so a forged file can have counts, arrows and territories that no pouring made. Reading a file can't crash, except that one sum in finding the enclosures is only checked at run time.
- **A kept floor's file holds exactly that floor,** with its aims, record, counts of beats, name and coloring. That's checked on every Keep, by reading the file back before it's stored. Opening a file gives just the tiles, grains, springs and record that are in it. Only tested: that the check passes, that it opens under its name and coloring, and that renaming or importing changes only the name.
- **A name is accepted just as told above,** and one that the page numbers for you is never one that it found in use. Only tested: the limit of 40, and that a numbered name fits it and has the lowest free number.
- **A download's name has at most 238 bytes, and shortening one keeps its ending.** Only tested: that each download is named for its floor, that the name is cut between whole characters, and no more than it has to be, and that Chromium saves it (test/long_names.py).
- **The code that adds a floor stores it only under a name that the browser has just said is free.** A renamed floor leaves its old name only once it has been added that way. Only tested: that Keep, Import and Rename never go round that code to overwrite another floor, and that replacing and removing ask first.

Apart from those last three, the proofs are about the engine that runs the floor, and not about the page. They cover the ledger's figures and each tile's state as they're handed to the page. They don't cover how those are shown, or that a click or a key makes the right change. Nor do they rule out a crash: an index or a sum that isn't proved safe is checked at run time, as is the rule that a new spring hasn't poured yet. The compiler refuses any use of random numbers or HTTP requests, and of the browser's storage outside shelf.stet (package.stet).

These are only tested:

- Whatever is done, every tile, grain and spring is as a plain model has it, which shares no logic with the real thing (plain.tests). That covers the order of turns, the counts on wide, tall and falling tiles, and which springs stand when you place or remove one during a regrowth. Its floors have at most 174 open tiles.
- Grains that travel together leave the same tiles occupied, each having passed as many, as grains that go one at a time.
- Springs go on pouring until they're dry, out of room or stuck, and hold back as told below.
- The mosaic is round, and is the same at any pace.
- Start over ends with the same tiles, even on a floor that got stuck, unless walls or paint have changed, a spring has been taken away, or arrows were aimed after the first grain. Even then it pours as the plain model does, whatever is done before or while it regrows.
- Each floor of the collection comes to rest, as the same mosaic as before, and fits in a file of under 2 MB (test/collection.stet).
- A floor that's opened goes on as the kept one does, whatever is done to both. A file from the first edition still opens and can be aimed, and a floor that was never aimed is written byte for byte as it was then.
- A floor that's aimed east all over grows the unaimed mosaic, turned a quarter clockwise (test/aimed_floor.stet).
- A file that's cut short or has a byte changed is refused. A forged one that gets through runs without a panic, and the heaviest that we could make holds up the page for a few seconds (test/heaviest_files.stet).
- A failed save, an import or a second tab loses no kept floor, even if two tabs keep at the same moment (test/two_tabs.py).
- Keep and Import ask the browser to hold its storage, and whatever it answers, the floor is kept and My floors warns just when it should (test/lasting_storage.py).
- No held key is more than one step (shortcut_keys.tests), and the rest of a double click changes nothing, whichever dialog or menu it closed (double_clicks.tests).
- The tools and keys, and all that the page shows. The tests look in the picture for tiles, arrows, grains, springs, seams, walls, paint and aims. They use a software GPU, so the frame rate on a real one hasn't been measured.

## Where the brief was silent

- **Walls.** A grain that's sent at a wall bounces back, and counts as sent, so tiles beside walls are ordinary too. A wall covers a settled grain without removing it, and takes away a spring. A traveling grain that's walled in with nowhere to stop waits for a wall to come down.
- **Ordinary tiles** are those that turn clockwise, counterclockwise, zigzag or shuttle. Wide, tall and falling tiles favor some sides, and count from zero when they're given another order. Any tile finishes its round before it takes up a new order.
- **Falling grains hardly ever climb.** So a deep basin of falling paint stops filling a little above its spring, and the floor is then stuck. A tile counts as falling by the order that it turns in, and not by paint that it has yet to take up. The tour goes on from a stuck floor, but a top-up there opens no waiting spring.
- **A spring holds back** while 48 grains are traveling in its enclosure. A grain that has taken 100,000 steps is a straggler, and counts only against its own spring. So trapped grains don't stop the other springs.
- **Territories.** Each grain wins one tile for its glaze: the first that it finds outside its own territory. If it goes on, the tile where it settles joins the territory that it came out of. That makes clean seams, and never changes where a grain goes. The Grains coloring shows where each spring's grains really lie.
- **A spring that's waiting** is one that a floor of the collection opens once enough grains have been poured. It isn't drawn in full till then, unless it's out of room. A top-up adds to its measure too, and opens it if the floor is at rest, since nothing else would.
- **A point in the pouring** is a count of beats, in each of which every traveling grain takes a step. So if the pouring has been made longer, what you did next still comes after as many beats, and doesn't wait for the floor to rest.
- **A spring that has yet to come again** isn't drawn in full or counted, and a top-up doesn't reach it. The eraser or a wall on its tile does take it away.
- **A spring that has stopped,** whether dry or out of room, wears a broad gold collar in a dark band, so that it can be found in the lace.
- **Fast arrows** would flicker, so at speed the picture takes them less than twice a second, and fades from one pattern to the next.
- **The tour waits** while the floor is paused or pressed, and once you've moved or zoomed it, until you press Show all.
- **A saved picture** shows the whole mosaic as it stands, in the chosen coloring, with no springs, traveling grains or guides for the brush. It can be lost without a word if the GPU goes just then. One that's asked for with no GPU is taken later, of whichever floor is showing.
- **Nothing is kept** when the page is closed, except the floors that you keep or import, and the files that you save. Nothing is sent anywhere.

## The code

It's all in site/src, with each file's tests beside it.

| Files | What they hold |
|-|-|
| turnstile, enclosures, seats, floor | The rules and their claims, in whole numbers. Start with floor.stet |
| mosaic, diary, scenes, shapes | Springs, the record of what was done to them, the collection, and the shapes of walls and paint |
| floor_file, breach, names | A floor as a file, the reasons for refusing one, and the rules for its name |
| engine, exhibit, tile_code, preview | The way in to the rules, which run as Wasm, the steps to undo, and what comes out for the GPU and for My floors |
| picture, faces, tilework, markers, palette | The shaders |
| studio, pace, viewer, camera, hand, double_clicks, toolbox, album | The page's state |
| shelf, keeping, my_floors | The browser's storage, and what's done with the floors in it |
| downloads, file_names | The one way in which a file leaves the page, and what it's called |
| app, stage, panel, tool_panel, inspector, help, gallery, name_form | Its views |

The page uses Stet's look, icons, menus, tooltips, dialog, toasts, shortcuts, list_keys, gestures and undo, zoomable's buttons, and uploads' file button. It leaves out five parts that might have fitted. `Zoomable` scales a finished picture, whereas this one is drawn afresh at each zoom and has to be painted on. Tabs switch between panels, and the tools are modes of the pointer. `data_table` is for rows and columns, and My floors is a wall of pictures in one order. `storage.records` reads everything as the page opens, and lets the later of two tabs' saves win. `gestures.Taps` knows a double click only once it's over, and not if its halves are 400 ms apart.

Each step that can be undone keeps a whole copy of the floor, which is about 11 MB. A finished built-in floor's file is under 0.8 MB. Its types are recorded in saved/, but its tiles hold each order and glaze by number, so add new ones at the ends of those tables. A page from before Aim calls an aimed file damaged, though it's sound.
