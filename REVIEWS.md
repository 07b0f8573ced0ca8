# Reviews

## 2027-01-09, at 36394bb

I found no lost work, no panic and no wrong mosaic, and three small bugs.

**Tried,** on the built page in Chromium with a software GPU:

- Two sessions of random aims, paint, erasing and a wall. Every tile's counts and arrow matched a model written for this review. Start over, Undo across two other floors, and a floor imported after a reload (once in mid-pour) each gave the same file, byte for byte. Ordinary counts stayed within one, and aiming changed no grain, wall, paint or territory.
- One unaimed session, on this build and on the one before Aim, which gave the same file.
- The ticket's case 7, a top-up in mid-drag, shortcuts with the focus on sliders or lost, and aims seen from afar in a wide window and a phone's.
- About thirty odd names, importing one file twice, Escape while a Keep was being stored, and three forged files.

I didn't try Firefox, Safari, a real GPU, touch, or a browser that has run out of room.

### Bugs

1. **A tile's card doesn't always say that it has yet to take its aim.** On Empty floor, aim east over the middle, place a spring of 1,000 there and let it rest. Aim east over it again, and point at the tile just east of the middle. Its arrow hasn't turned, so the card should say "Turns east when its round ends", since README.md has it say "if it has yet to take its aim". It shows ↑ and "Aimed east". Aim south instead, and it does say that it's waiting. Likewise, aim north over all of an unaimed mosaic of 1,000: 709 arrows don't turn, and none is marked as waiting, so the tool seems to do nothing.
2. **Names that begin with Ø or Ł are listed after Z.** Keep floors called Łódź, Lyon, Øresund, Örebro, Oslo and Zebra. README.md lists them "alphabetically, ignoring case and accents", which gives Łódź, Lyon, Örebro, Øresund, Oslo, Zebra. My floors shows Lyon, Örebro, Oslo, Zebra, Øresund, Łódź.
3. **Export gives no file for an allowed name that takes many bytes.** Keep a floor whose name is 🇬🇧 32 times, which is 32 characters and 256 bytes, and press Export. It should download, as any kept floor does. No file arrives, and the page says nothing. That was headless Chromium on Linux, where a Hindi name of 160 bytes was exported.

### For the owner to decide

README.md names each of these gaps.

- **Aim leaves many arrows of a finished mosaic unturned.** Aim east over a spring of 1,000 at rest, and 451 of its tiles still point elsewhere, though the ticket has every arrow turn. All had taken the aim after +1,000. This is README.md's open question.
- **One repainted tile can keep a stuck floor pouring almost for ever.** A spring of 1,000 at the bottom of a falling shaft, 9 tiles wide and 100 deep, is stuck with 225 grains settled. The ledger says that repainting frees them. Paint one tile near the spring clockwise, and 50 million beats later it has 342 and is still "pouring", so it never goes idle or says why. I ran this one on the engine alone.
- **A page from before Aim calls a sound aimed file "damaged".** Someone who has that page still open could throw a good floor away.
- **A forged file can hold a mosaic that no pouring made.** One with a single grain, whose tile has sent 900,000,000,000,000 each way, is imported and shown. README.md says that "a count that no pouring could reach" is refused, which is so only above 10^15.
