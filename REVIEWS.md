# Reviews

## 2027-01-09, of f75a879

### What was tried

All of it was in Chromium, on the built page.

- **Random games on all six bridges,** Guided and Solo: 36 with a mouse and 18 by touch at 390 by 800, of 70 steps each. They mixed coins, drags, Escape, spares, marks, readings, Undo and reloads. A separate solver and a plain model agreed with the page on every position, reading, color, count of suspects, star and medal, and found every dealt fault fair. By touch, the only moves that went astray were a tap under a toast, quick taps that Stet drops as half of a double tap, and bug 2.
- **Undo** 101 moves back, pressed fast, in the middle of a drag, in two tabs, under dialogs, with the focus lost, and with Russian and German keyboards.
- **Saving,** with eight kinds of damaged round, a full storage, deals at both ends of 64 bits, two tabs, and leaving while the cart rolls.

### Bugs

**1. A joint sags out from under the mouse, so a click that should hang a coin moves the spare.**

- Input: in a 1280 by 800 window, open `?bridge=arch&deal=0`, and replace FH, which is the soft strut. Point at the very middle of G, and click six times without moving the mouse. It's the same at 0.2, 0.4 and 0.8 s a click, and with reduced motion.
- Right answer: six coins on G, and the spare still in FH. "Click a dark joint to add one" is the only way to hang coins with a mouse, the player never pointed at anything else, and a spare that jumps is the very slip that the Undo ticket complains of.
- What it did: it hung five coins, and the sixth click moved the spare from FH to GH. Send the cart then asked nothing, and the bridge fell. Undo does take the click back, if it's noticed.
- Elsewhere: the sixth click also fits a spare on the arch's E in deal 2, and the fish belly's F in deal 2 and D in deal 4. From 6 px above a joint's middle, which is still on its dark head, it did so in 20 of 24 deals of the camelback, arch, fish belly and viaduct. Other clicks just do nothing. On `?bridge=viaduct&deal=1`, six clicks on I, where gauge 2 starts, hang three coins, and six taps on a phone hang four.

**2. On a phone, a gauge on the viaduct's F is mostly outside the picture.**

- Input: at 390 by 800, open `?bridge=viaduct&deal=1`, and put gauge 1 on F.
- Right answer: the gauge can be seen and dragged, as on every other joint of every bridge.
- What it did: the picture's top edge cut off 13 of the dial's 20 px, with nearly all of its number. A drag from where the dial's middle would be didn't pick it up, though one from the sliver that's left did.

### For the owner to decide

- **With a full storage, a cart can be sent twice.** On the footbridge's deal 3, replace AB and send the cart. The page says that BC was soft, and that changes couldn't be saved. After a reload the round is open again, and replacing BC earns three stars. Stars that are won with a full storage are gone after a reload too. README.md's limits name neither, and it says that the cart is sent once and that the best stars are kept.
- **A slip on the header loses a round that has no reading, hint or theory yet.** Pick Solo, hang coins and mark a strut, then click Arch and Footbridge. That deals afresh, without asking, and Undo is disabled. The round is still kept, but only its old address leads to it.
- **A second tab can wipe out pencil marks.** Open a solo puzzle in two tabs, mark BC in the first, hang a coin in the second, and reload the first. The mark is gone, as README.md says it will be.
- **Two tabs that save at the same instant can lose one save, even on different puzzles.** A script sent both carts at once, and one round was open again after a reload. At 0.1 s apart both were kept, so a person is unlikely to meet it.

## 2027-01-09, of f97385e

The code is the same as in the review above, so its bugs stand. This one looked elsewhere.

### What was tried

All of it was in Chromium, on the built page. Touch and high contrast were emulated.

- **Leaving in other ways:** killing the browser and opening the same profile again, Back to a page that another tab had overtaken, storage that's blocked, and odd addresses. Only the killing lost saved work.
- **Other screens:** phones on their side, high contrast, and 13 widths from 320 to 1920 px, at none of which the first coin made the picture jump. With the processor slowed four times, the viaduct opened within a second, and a hint or a reading took under 0.3 s.
- **Drags on a bent bridge.** With six coins on each joint of every bridge, the stack and gauge 1 were dragged to every other joint, by mouse and by touch. All 1,152 landed where they were aimed.
- **The cart's fall,** in 40 deals of each bridge. By a separate solver, the cart loads every strut, and no reading can be off the dial.
- **Doing it twice, and backing out:** double clicks on Send the cart, Cancel and Next bridge, and canceling the turn to Guided, by mouse and by keyboard.

### Bugs

**1. A browser that's killed soon after a win loses the stars and the medal.**

- Input: in a fresh profile, open `?bridge=footbridge&deal=3`, and pick Solo. Hang six coins on C, read the gauges, replace BC and send the cart. The header shows three stars and the medal. Press Next bridge, hang three coins on C, and read the gauges. Ten seconds later, kill the browser with SIGKILL. Start it again, and open the camelback's address.
- Right answer: the footbridge has its three stars and the medal. README.md says that the best stars are kept "however and whenever the player leaves after sending the cart", and that a killed browser may forget only "coins, gauges, spares and marks".
- What it did: the footbridge had no stars and no medal, and nothing said so, though the camelback's later reading was kept. Clicking Footbridge dealt a new puzzle, still with no stars. They came back only at the won deal's own address, which a player who was dealt it at random wouldn't know.
- How often: they were lost in all four runs that were killed 2 to 30 s after the last move, and reopened at the camelback. They were kept when the browser was closed properly, when it was killed two minutes later, and when the page had been idle for two minutes before the repair. Once, opening the page with no deal went back to the won one, which restored them.

**2. On a phone that's on its side, the picture fills the screen, and a swipe won't scroll past it.**

- Input: at 844 by 390, by touch, open `?bridge=footbridge&deal=3`. Swipe up from the text above the picture until the whole bridge shows. Then swipe up or down on the sky, the river or the banks. It's the same at 915 by 412.
- Right answer: a swipe that starts on no coin or gauge scrolls the page. Undo, Read the gauges and Send the cart are all below the picture, so the round can't be played otherwise.
- What it did: the picture was 404 px high, no button was on the screen, and ten swipes in five places moved the page by 0 px. A swipe in the 18 px margin beside the picture did scroll, but nothing suggests that. On the first screen too, a swipe on the lower 40% does nothing.

**3. In high contrast, the header shows stars that weren't won, and the gauges' lists are blank.**

- Input: in a fresh browser at 1280 by 800, with `forced-colors: active`, which Windows' contrast themes set, open `?bridge=footbridge&deal=3`. It's the same in light and in dark.
- Right answer: no bridge has a star, and the lists read "Gauge 1 on B" and "Gauge 2 on E".
- What it did: the five other bridges each showed three solid stars, as if they'd been won. Both lists showed an arrow and no letter, whichever joint was chosen.

**4. "What you missed is lit up in yellow" is said when nothing in the picture is yellow.**

- Input: open `?bridge=camelback&deal=0`, replace AB, send the cart, and wait for the fall to end.
- Right answer: EG, which was soft, can be seen in yellow, as the line above the picture says.
- What it did: both halves of EG lay under the river, in the water's color, and the broken struts that could be seen were the sound DF and DG. The result's text does name EG. The strut also ends under water in the footbridge's deal 11, and the arch's 3, 8, 10 and 20.

### More on the first review's bug 1

It happens when lifting coins too, so a mend should cover both. At 1280 by 800, open `?bridge=camelback&deal=1`, replace FG, and hang six coins on D. Point at the stack's count, and click once a second without moving the mouse. Three coins come off, and the fourth click moves the spare to DG. On every bridge, six clicks on some stack's count left coins hanging.
