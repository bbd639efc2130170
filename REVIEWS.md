# Reviews

## 2027-01-09, of f75a879

### What was tried

All of it was in Chromium, on the built page.

- **Random games on all six bridges,** Guided and Solo: 36 with a mouse and 18 by touch at 390 by 800, of 70 steps each. They mixed coins, drags, Escape, spares, marks, readings, Undo and reloads. A separate solver and a plain model agreed with the page on every position, reading, color, count of suspects, star and medal, and found every dealt fault fair. By touch, the only moves that went astray were a tap under a toast, quick taps that Stet drops as half of a double tap, and bug 2.
- **Undo** 101 moves back, pressed fast, in the middle of a drag, in two tabs, under dialogs, with the focus lost, and with Russian and German keyboards.
- **Saving,** with eight kinds of damaged round, a full storage, deals at both ends of 64 bits, two tabs, and leaving while the cart rolls.

### Bugs

**1. A joint sags out from under the mouse, so a click that should hang a coin moves the spare.**

- Input: in a 1280 by 800 window, open `?bridge=arch&deal=0`, and replace FH, which is the soft strut. Point at the very middle of G, and click six times without moving the mouse. It's the same at 0.2, 0.4 and 0.8 s a click, and with reduced motion.
- Right answer: six coins on G, and the spare still in FH. "Click a dark joint to add one" is the only way to hang coins with a mouse, the player never pointed at anything else, and a spare that jumps is the very slip that the Undo ticket complains of.
- What it did: it hung five coins, and the sixth click moved the spare from FH to GH. Send the cart then asked nothing, and the bridge fell. Undo does take the click back, if it's noticed.
- Elsewhere: the sixth click also fits a spare on the arch's E in deal 2, and the fish belly's F in deal 2 and D in deal 4. From 6 px above a joint's middle, which is still on its dark head, it did so in 20 of 24 deals of the camelback, arch, fish belly and viaduct. Other clicks just do nothing. On `?bridge=viaduct&deal=1`, six clicks on I, where gauge 2 starts, hang three coins, and six taps on a phone hang four.

**2. On a phone, a gauge on the viaduct's F is mostly outside the picture.**

- Input: at 390 by 800, open `?bridge=viaduct&deal=1`, and put gauge 1 on F.
- Right answer: the gauge can be seen and dragged, as on every other joint of every bridge.
- What it did: the picture's top edge cut off 13 of the dial's 20 px, with nearly all of its number. A drag from where the dial's middle would be didn't pick it up, though one from the sliver that's left did.

### For the owner to decide

- **With a full storage, a cart can be sent twice.** On the footbridge's deal 3, replace AB and send the cart. The page says that BC was soft, and that changes couldn't be saved. After a reload the round is open again, and replacing BC earns three stars. Stars that are won with a full storage are gone after a reload too. README.md's limits name neither, and it says that the cart is sent once and that the best stars are kept.
- **A slip on the header loses a round that has no reading, hint or theory yet.** Pick Solo, hang coins and mark a strut, then click Arch and Footbridge. That deals afresh, without asking, and Undo is disabled. The round is still kept, but only its old address leads to it.
- **A second tab can wipe out pencil marks.** Open a solo puzzle in two tabs, mark BC in the first, hang a coin in the second, and reload the first. The mark is gone, as README.md says it will be.
- **Two tabs that save at the same instant can lose one save, even on different puzzles.** A script sent both carts at once, and one round was open again after a reload. At 0.1 s apart both were kept, so a person is unlikely to meet it.
