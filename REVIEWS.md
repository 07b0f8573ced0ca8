# Reviews

## 2027-01-09, at 36394bb

I found no lost work, no panic and no wrong mosaic, and three small bugs.

**Tried,** on the built page in Chromium with a software GPU:

- Two sessions of random aims, paint, erasing and a wall. Every tile's counts and arrow matched a model written for this review. Start over, Undo across two other floors, and a floor imported after a reload (once in mid-pour) each gave the same file, byte for byte. Ordinary counts stayed within one, and aiming changed no grain, wall, paint or territory.
- One unaimed session, on this build and on the one before Aim, which gave the same file.
- The ticket's case 7, a top-up in mid-drag, shortcuts with the focus on sliders or lost, and aims seen from afar in a wide window and a phone's.
- About thirty odd names, importing one file twice, Escape while a Keep was being stored, and three forged files.

I didn't try Firefox, Safari, a real GPU, touch, or a browser that has run out of room.

### Bugs

1. **A tile's card doesn't always say that it has yet to take its aim.** On Empty floor, aim east over the middle, place a spring of 1,000 there and let it rest. Aim east over it again, and point at the tile just east of the middle. Its arrow hasn't turned, so the card should say "Turns east when its round ends", since README.md has it say "if it has yet to take its aim". It shows ↑ and "Aimed east". Aim south instead, and it does say that it's waiting. Likewise, aim north over all of an unaimed mosaic of 1,000: 709 arrows don't turn, and none is marked as waiting, so the tool seems to do nothing.
2. **Names that begin with Ø or Ł are listed after Z.** Keep floors called Łódź, Lyon, Øresund, Örebro, Oslo and Zebra. README.md lists them "alphabetically, ignoring case and accents", which gives Łódź, Lyon, Örebro, Øresund, Oslo, Zebra. My floors shows Lyon, Örebro, Oslo, Zebra, Øresund, Łódź.
3. **Export gives no file for an allowed name that takes many bytes.** Keep a floor whose name is 🇬🇧 32 times, which is 32 characters and 256 bytes, and press Export. It should download, as any kept floor does. No file arrives, and the page says nothing. That was headless Chromium on Linux, where a Hindi name of 160 bytes was exported.

### For the owner to decide

README.md names each of these gaps.

- **Aim leaves many arrows of a finished mosaic unturned.** Aim east over a spring of 1,000 at rest, and 451 of its tiles still point elsewhere, though the ticket has every arrow turn. All had taken the aim after +1,000. This is README.md's open question.
- **One repainted tile can keep a stuck floor pouring almost for ever.** A spring of 1,000 at the bottom of a falling shaft, 9 tiles wide and 100 deep, is stuck with 225 grains settled. The ledger says that repainting frees them. Paint one tile near the spring clockwise, and 50 million beats later it has 342 and is still "pouring", so it never goes idle or says why. I ran this one on the engine alone.
- **A page from before Aim calls a sound aimed file "damaged".** Someone who has that page still open could throw a good floor away.
- **A forged file can hold a mosaic that no pouring made.** One with a single grain, whose tile has sent 900,000,000,000,000 each way, is imported and shown. README.md says that "a count that no pouring could reach" is refused, which is so only above 10^15.

## 2027-01-09, at 15aa003

This second review of the same code looked where the first didn't. I found no panic, no wrong mosaic and no lost kept floor, and three bugs. The first can lose work that hasn't been kept.

**Tried,** on the built page in Chromium with a software GPU:

- Held keys and double clicks. Enter held on Undo takes back one step, and a double click on a floor's bin doesn't answer the question that opens under it.
- A browser that's really out of room. Keep, Replace, Rename and Import each said so, the file that was offered opened, and the kept floors outlasted a reload. Keep also works after the site's data is cleared under an open page.
- Emulated touch at a phone's size: taps, a long press, pinches with Erase in hand, a ring, and a stroke that's cancelled or leaves the floor.
- Shortcuts under each dialog, Help opened in mid-drag, two mouse buttons at once, and windows from 1 to 9,000 pixels wide.
- A crashed GPU, and keeping a floor while there's none.
- The whole tour, and round to its start. Every floor came to rest, and the engine's memory stayed at 31 MB.
- A saved picture of 10,000 tiles in a corner, with a wall and paint. Each tile's color matched its arrow in the exported file.

I didn't try Firefox, Safari, a real GPU or a real touch screen.

### Bugs

1. **Holding O for a second uses up all of Undo, so the mosaic that it swept is gone.** On Empty floor, let a spring of 1,000 rest, build a wall through one side of it, press M and let that rest. Start over now grows another mosaic, so only Undo can bring this one back, as it does after a tap of O. Hold O instead, for twelve repeats of the key. That's one press, and should be one step, as a held Z is because "there's no redo". Each repeat is a step. Ten Undos show only the first moments of the new mosaic, and then the button is disabled, with the old one and every step before it out of reach. A held M fills Undo in the same way.
2. **Double-clicking a floor in My floors pours a new spring onto it.** Keep three floors of 1,000 grains, reload, open My floors, and double-click the third picture. It should open as it was kept, with 1,000 grains and one spring. The second click lands on the floor, where Spring is in hand from the start, so it comes to rest with 6,000 grains and two springs. It did so with the clicks from 60 to 250 ms apart. Undo takes the spring away, but keeping again without noticing would store it. A double click on "Keep it" also places a spring, on the floor that has just been kept.
3. **Save a picture fails without a word if the GPU is lost, and may save another floor later.** Press D, and have the GPU crash or be taken away on the next frame. The page should save the picture once it has a GPU again, or say that it couldn't. No file arrives, and nothing is said of it. Or press Save a picture on a floor of your own while there's no GPU, choose Peacock, and let the GPU come back. What downloads is "Peacock, 35 grains.png", which nobody asked for.

### For the owner to decide

- **The page never asks the browser to keep its storage for good.** README.md says that a kept floor is lost "only when you replace, rename or remove it". After a Keep, `navigator.storage.persist()` hadn't been called and `persisted()` was false, so the browser is free to drop every kept floor, as when its disk runs low. I didn't see that happen. Nothing on the page warns of it, or says that Export is the safe copy.
