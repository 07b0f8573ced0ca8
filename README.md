# Turnstiles in Every Cell

This is a web page for growing mosaics and collecting them. Every tile of its floor carries an arrow, and springs pour colored grains onto it. A grain stops on the first vacant tile that it finds, and an occupied tile turns its arrow and passes the grain on. Nothing is random, yet the grains grow into nearly perfect circles, and the arrows shade them with lace.

To start it, run `stet run` in this folder, and open http://127.0.0.1:8080 in a browser that has WebGPU. The page tours nine floors until you take over. Everything can be done by keyboard too, and `?` lists the keys.

## Your first mosaic

1. Choose **Empty floor** from the menu at the top of the panel.
2. The Spring tool is already in hand. Press **1,000** under its colors, and click near the middle of the floor.
3. Watch a green disc grow for a few seconds. The ledger at the foot of the panel ends at 1,000 poured, 1,000 settled and 0 traveling, and says "Springs: 1 run dry".
4. Take up **Look**, and point at the spring's tile, zooming in if you need to. Its card says that it has sent 636 grains each way, and that its arrow points north. The tile just north of it has sent 385 north and 386 each other way, and points west.
5. Press **Keep**, type `First`, and press **Keep it**. Reload the page and open **My floors**, which lists First with 1,000 grains. Click its picture, and the mosaic is back.
6. Press **Save a picture** to get `First, 1000 grains.png`. **Export**, in My floors, gives `First.floor`, which anyone can import.

The panel also sets the pace, pauses, and has four colorings. For other patterns, build walls, paint turning orders or aim the arrows, and then press Start over.

## What's proved

The three rules of [SPEC.md](SPEC.md) are proved for any floor, whatever is done to it:

1. **Every grain poured is traveling, or settled on a tile of its own.** So the ledger's three figures add up. A settled grain stays on its tile until you start over, undo or leave the floor.
2. **On an ordinary tile, the counts sent through its four sides never differ by more than one.** A tile is ordinary unless it's painted to favor some sides. Painting or aiming an ordinary tile never wipes them, and a count goes up just when a grain is sent that way.
3. **A spring stops when its enclosure is full.** The floor takes a new grain just when the enclosure has more vacant tiles than traveling grains. Two open tiles are in one enclosure just when a grain could walk between them, by tiles that share a side.

These parts of [the other rules](#the-other-rules) are proved too:

- Each grain moves, waits and wins a tile as it should, and no tile wears a glaze that was never poured.
- Each grain comes from a spring that's pouring. No spring pours more than its measure, shares a tile or stands on a wall. The springs get regular turns, and pour at one if no grain can move. Stragglers from elsewhere never cost a spring its turn when they're all that's traveling. A top-up reaches every spring.
- What's said of each spring is right, and so is the count of grains that are walled in. The floor is at rest just when it should be.
- Walls, paint, aims and the eraser change just the tiles that they're given, and no grain or territory. A tile takes up its paint and its aim when it should, in either order before its first grain. An aim is said to wait just when it leaves the arrow pointing elsewhere, and pouring changes no aim.
- Fruitless beats are counted rightly, and a beat changes nothing on a stuck floor. A floor never gets stuck on a beat that begins with a moving grain on a tile that isn't falling, or while some of its record has yet to come again.
- The record gains each spring and top-up at the present point, and loses only the springs that you strike out. Start over leaves the same walls, paint and aims, with no grains or counts.
- One Undo brings back exactly the floor from before the last step, under the right name.
- Opening a file gives just the tiles, grains, springs and record that are in it. They keep all these rules from then on, even if the file was forged. Reading a file can't crash, except that one sum in finding the enclosures is checked at run time.
- A name is accepted just when it isn't blank, too long or built in, and one that the page numbers is never one that it found in use. A download's name fits in 238 bytes, and keeps its ending.
- The code that adds a floor stores it only under a name that the browser has just said is free. A renamed floor leaves its old name only once it has been added that way.

That a kept floor's file holds exactly that floor is checked on every Keep, by reading the file back before it's stored.

Apart from the last two in that list, the proofs are about the engine, up to the figures and tiles that it hands to the page. They don't rule out a crash, since an index or a sum that isn't proved safe is checked at run time, as is the rule that a new spring hasn't poured yet. The compiler refuses any use of random numbers or HTTP requests, and of the browser's storage outside shelf.stet.

## What's only tested

Everything else is only tested. These are the parts that matter most:

- **Pouring matches a plain model,** which shares no logic with the engine, on floors of up to 174 open tiles. That covers the seven orders, the springs' turns and holding back, the counts on wide, tall and falling tiles, when such a tile's round ends after an aim, and whether a beat is fruitless when a tile takes up new paint during it.
- **Mosaics are round,** and are the same at any pace. Grains that travel together fill the same tiles, with the same counts, as grains that go singly. A floor that's aimed east all over grows the unaimed mosaic, turned a quarter clockwise.
- **Floors stop,** and get stuck at the limit of 100,000. Each built-in floor comes to rest as the mosaic that it has always been, and fits in a file of under 2 MB.
- **Following the record grows the same tiles,** even after a stir, and pours as the model does whatever is done meanwhile.
- **Undo takes back ten steps,** and the right things count as steps.
- **A floor that's opened goes on as the kept one would have,** under its name and coloring. Renaming and importing change only the name. Older files still open, and are written again byte for byte.
- **A file that's cut short or has a byte changed is refused.** A forged one that gets through runs without a crash, and the heaviest that we could make holds up the page for a few seconds.
- **No kept floor is lost** to a failed save, an import or a second tab, even if two tabs keep at the same moment. Keep, Import and Rename never go round the code that adds a floor, and replacing and removing ask first.
- **Names** are limited to 40 characters, take the lowest free number, and are shortened no more than they have to be.
- **The page does what it should.** That covers which tiles a stroke covers, each click and key, the browser's promise, and all that's shown. The tests draw on a software GPU, so the frame rate on a real one hasn't been measured.

## The other rules

### Grains and tiles

Time passes in **beats**. In each, every traveling grain takes one step. An occupied tile turns its arrow one notch, and sends the grain that way with its glaze unchanged. A grain that's sent at a wall bounces back, and counts as sent. One with no vacant tile left in its enclosure is walled in, and waits for a wall to come down. The ledger says how many are.

A tile turns in one of seven **orders**. Clockwise, counterclockwise, zigzag and shuttle are **ordinary**. Wide, tall and falling tiles favor some sides, and count from zero when they take up another order. A **round** ends when the arrow is back where that round began, which is north until the tile takes an aim between two rounds.

Each grain wins one tile for its glaze's **territory**, which is the first that it finds outside that territory. If it goes on, the tile where it settles joins the territory that it came out of. That makes clean seams, and never changes where a grain goes. The Grains coloring shows where each spring's grains really lie.

### Springs

A spring pours its measure in one of six glazes. A tile has one spring at most, so a new one replaces the old, and a wall has none. A **top-up** of +1, +1,000 or +10,000 adds to every spring's measure. The ledger calls a spring by the first of these that fits:

- It's **out of room** if its enclosure would take no new grain.
- It has **run dry** if it has poured its measure. Like one that's out of room, it wears a broad gold collar in a dark band.
- It's **waiting** if a built-in floor opens it only once more grains have been poured, and it isn't drawn in full till then. A top-up opens it if the floor is at rest.
- Otherwise it's **pouring**, or **stuck** if the floor is.

The springs take turns, and one holds back while 48 grains are traveling in its enclosure. A grain that has taken 100,000 steps is a **straggler**, and counts only against its own spring. The floor is **at rest** when no traveling grain could reach a vacant tile, and nor could any spring that has opened and has grains left.

### Walls, paint and aims

**Wall** and **Ring** build walls, and the floor's rim is always one. A wall covers a settled grain without removing it, and takes away a spring. **Paint** gives tiles another order, which each takes up once it's between rounds. **Erase** takes away springs and walls, and paints clockwise. While Wall, Ring or Erase is in hand, springs that are waiting or have yet to come again are drawn faintly, so that you can see what you'd strike out.

**Aim** points arrows north, east, south or west, even under a wall, and is set to east at first. It changes no wall, paint or spring, and only another aim changes an aim. So to take one away, aim north.

- An aimed tile turns on in its own order, from the first place that has that side in the Paint list. Before its first grain, it makes no difference whether you paint or aim first.
- An ordinary tile whose counts aren't level finishes its round first, which takes three more grains at most. Its arrow then swings to the aim, unless it was pointing that way as you aimed it. So most arrows of a mosaic at rest turn only when you pour on or start over.
- Any other tile turns at once. If that brings a wide, tall or falling tile back to where its round began, the round is over.
- While an aim waits, the tile's card says "Turns east when its round ends", or whichever side it is. Otherwise it says "Aimed east", even on a vacant tile, or nothing for north.
- While Aim is in hand, each tile that's aimed east, south or west shows that side's color, even if it's still waiting, and the rest of the mosaic is dimmed. From far away, large arrows are drawn over the color. Walls hide all this, and My floors doesn't show it.

### Stuck floors

Grains on falling tiles hardly ever climb, so a deep basin of that paint stops filling a little above its spring. A beat is **fruitless** if no grain is poured or settled, and every step is from a tile that's turning in the falling order. After 100,000 of those in a row, the floor is **stuck**. It stops on that very beat, the page goes idle, and the ledger says why, and that repainting frees the grains. They still count as traveling. A stuck floor isn't at rest, but the tour goes on from it.

A new spring, a top-up or any stroke starts the count afresh. That includes a **stir**, which is a stroke that changes nothing, or only what a card says. Turning an arrow is a change, even toward the aim that it already had.

### Start over

Start over sweeps up the grains, and pours again from the floor's **record** of your springs and top-ups. Each comes again after as many beats as before, even if grains are traveling then, and so does a spring that you replaced. Time spent paused or at rest isn't repeated. Your last stir is repeated too, and the floor can't get stuck until that and the whole record have come again.

It ends with the same grain, territory, arrow and counts on every tile, however often you press it, unless you've done one of these since the first grain:

- You changed walls, paint or aims. They hold from the first grain as they now stand, and each arrow begins at its aim.
- You erased a spring or walled it over. It stays gone, with any that it replaced.

If the floor then comes to rest early, the next thing in the record follows at once. What you do while it's regrowing takes effect at once and joins the record, and the rest still follows. A spring that has yet to come again isn't counted or topped up, but can be struck out.

### Undo

Undo is a button, and the keys Z, Ctrl+Z and Cmd+Z. Without asking, it puts the whole floor back as it was just before the last **step**, so whatever was poured since goes too, and it goes on as if you'd never taken that step. It reaches back ten steps, and there's no redo. With none left, as after a reload, the button is disabled and the keys do nothing.

- A step is a placed spring, a top-up, Start over, or one use of Wall, Ring, Paint, Aim or Erase, however long the drag. A spring on a wall is no step, and nor is a top-up with no springs.
- Leaving a floor that you've worked on is a step too, however you leave. Leaving an untouched one isn't, so touring never pushes your work out of reach.
- A floor that you'd left comes back under the name that it had then, in its opening view, widened to take in all of its mosaic. Otherwise Undo leaves the name and the view alone. It never changes the pause, pace, tool, coloring or My floors.
- Undo drops a stroke or ring in progress. A spring that's undone gives back its glaze, if the springs are still taking the glazes in turn.

### Choosing a floor, and the tour

A floor that you choose is shown as it begins, with a record of its own, and the pause stays as it was. N and the tour go through the floors in the menu's order, leaving out Empty floor. From that one, or from one of yours, they go to Four springs.

Working on the floor turns the tour off, and so do Undo, Keep and choosing a floor. A reload turns it on again. The tour waits while the floor is paused or pressed, and once you've moved or zoomed it, until you press Show all.

### Keeping floors

**Keep** is a button, and the keys Ctrl+S and Cmd+S. It drops a stroke or ring in progress, and holds the floor still while it asks for a name. It keeps the floor as it stands, even in mid-pour, with its record and coloring. The floor then goes by that name, but later work isn't kept until you keep again.

- A name has 1 to 40 characters, as a reader would count them, once spaces are trimmed from its ends. Names that differ only in case are the same, and the ten built-in names are refused.
- Keep offers the floor's own name if you gave it one, and otherwise "My floor" with the lowest free number. It asks before it replaces any floor, even the one that you opened.
- If the browser has no room or refuses, the page says so, and offers the floor as a file.

**My floors** lists them alphabetically, ignoring case and accents, each with a picture of its whole mosaic and its count of settled grains. The arrow keys, or a name's first letters, find one. A floor that can't be read is listed as damaged, and can only be removed or replaced.

- **Opening** one is like choosing a floor. It shows everything that's on it, in the coloring that it was kept in.
- **Renaming** to another floor's name is refused. If the floor on the screen has the old name, it takes the new one.
- **Removing** asks first, and leaves the floor on the screen alone, name and all.
- **Export** downloads a floor as a file.
- **Import** adds a file's floor under the name that's inside it, and opens it. A name in use gets " 2", or the lowest free number after that, and is shortened to fit. If the browser won't store the floor, the page says so, and opens it all the same. A file that's damaged, isn't a floor or breaks the rules is refused with the reason, and nothing changes.

The page stores nothing else, and sends nothing anywhere. It changes a kept floor only when you replace, rename or remove it. But the browser may clear them all, as when its disk runs low, unless it has promised to hold them for good. Even then they go if you clear the site's data, so **only an exported file is a safe copy.** Until it has that promise, the page asks for it after each floor that Keep or Import stores, and at no other time. Storing never waits on the answer. While you have floors and no promise, My floors says so.

### Pictures and downloads

Fast arrows would flicker, so at speed the screen takes them less than twice a second, and fades from one pattern to the next. A saved picture shows the whole mosaic as it stands, in the chosen coloring, with no springs, traveling grains or guides for the brush.

Each download is named for its floor. A long name is shortened between whole characters, until it has at most 238 bytes with its ending. If nothing is left, or only dots, the file is called "Floor". The name inside an exported file stays whole.

### Held keys and double clicks

One press of a key makes or undoes one step at most, however long it's held. So O, M and Z act once, and N goes on through the floors only until you work on one or undo. The keys that move over the floor repeat. While the Floor menu is closed, every shortcut works, even if the menu has the focus.

When a click or a tap closes a dialog or a menu, the rest of a double click reaches nothing that lay behind it. That means a press within half a second of the last one's end, and within 10 pixels of it, or 40 for a finger or a pen. Any other press works as usual, however quick.

## Limits

- A floor can't be kept or imported if its springs, its traveling grains and the entries in its record come to more than 50,000. The built-in floors stay under 2,000, and a spring or a top-up adds one or two.
- Names that begin with Ø, Ł, Đ or Æ are listed after Z, and "10" comes before "9".
- A picture can be lost without a word if the GPU goes just then. One that's asked for with no GPU is taken later, of whichever floor is showing.
- A dab of other paint in a stuck basin can leave it "pouring" for millions of beats.
- Nothing checks that a file was really poured, so a forged one can have counts, arrows and territories that no pouring made. Its counts are refused as too large only above 10^15.
- A page from before Aim calls an aimed file damaged.
- An older file doesn't record that an aim is waiting, if the tile's round was going to end on that side anyway. There the card says so only once you aim again.
- A double click on a toast's close button reaches the floor.

## The code

    stet prove             # proves the claims
    stet test              # runs the tests, many of them in Chromium, in ten minutes or more
    stet test --scripts    # also runs test/, which has floors at their full size, and a real browser
    stet run slow/stuck_waterfall.stet --release    # gets Waterfall stuck twice, in about a minute

The program is in site/src, and most files have their tests beside them.

| Files | What they hold |
|-|-|
| turnstile, enclosures, seats, floor | The rules and their claims, in whole numbers. Start with floor.stet |
| mosaic, diary, scenes, shapes | Springs, getting stuck, the record, the built-in floors, and the shapes of strokes |
| floor_file, breach, names | A floor as a file, the reasons for refusing one, and the rules for its name |
| engine, exhibit, tile_code, preview | The way in to the rules, which run as Wasm, the steps to undo, and what comes out for the page |
| picture, faces, tilework, markers, palette | The shaders |
| studio, pace, viewer, camera, toolbox | The page's state |
| hand, shortcut_keys, double_clicks | What the pointer and the keys do |
| shelf, persistence, keeping, my_floors | The browser's storage, its promise to hold that, and what's done with the floors in it |
| album, downloads, file_names | Saved pictures, the one way in which a file leaves the page, and what it's called |
| app, stage, panel, tool_panel, inspector, help, gallery, name_form | The views |
| plain.tests, collector.tests | The plain models of pouring and of Start over, which must never share code with what they check |
| moves.tests, visitor.tests, test/support | What tests share, to drive a Mosaic, the page, and a full-size floor or a browser |

Each step that can be undone keeps a whole copy of the floor, which is about 11 MB. A finished built-in floor's file is under 0.8 MB. Its types are recorded in saved/, but its tiles hold each order and glaze by number, so add new ones at the ends of those tables.

The page uses Stet's look, icons, menus, tooltips, dialog, toasts, shortcuts, list_keys, gestures and undo, zoomable's buttons, and uploads' file button. It leaves out five parts that might have fitted. `Zoomable` scales a finished picture, whereas this one is drawn afresh at each zoom and has to be painted on. Tabs switch between panels, and the tools are modes of the pointer. `data_table` is for rows and columns, and My floors is a wall of pictures in one order. `storage.records` reads everything as the page opens, and lets the later of two tabs' saves win. `gestures.Taps` knows a double click only once it's over, and not if its halves are 400 ms apart.
