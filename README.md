# Find the Soft Strut

A model bridge looks perfect, but one or two of its struts are soft. Hang coins from its joints, read two sag gauges, and replace the struts that you suspect before a heavy cart crosses. There are six bridges, and each round hides its faults afresh.

It's a web page of HTML and SVG, written in Stet. Stet's pages are experimental, and this one has been tried only in Chromium.

    stet run --watch    # serves it at http://127.0.0.1:8080, and needs Node 22.15 or later
    stet test --scripts
    stet prove

## How to play

1. **Hang coins.** Click a dark joint to add one, click a stack to lift one, or drag a stack. Blue struts would be stretched in a sound bridge, red ones squeezed, and bare ones spared.
2. **Drag the two gauges** to any dark joints. The forecast has a square for what each suspect would read, and a good test spreads the squares apart.
3. **Read the gauges.** You get four readings, or five on the viaduct. Each crosses off the suspects that don't fit it.
4. **Click a strut to replace it,** and send the cart.

**Clicks or taps in one place** go on hanging coins on the joint that the first one hit, or lifting them from its stack until that's gone, however the bridge bends. With the purse empty, one more only says so. Once a stack is gone, the rest of a double or triple click does nothing, but a slower click goes to whatever is there, which may be a strut. Each click is a move of its own. One place is within 8 px of the first click, or 12 px for a finger, and a drag has to go further than that. Pointing anywhere else ends it at once, and so does scrolling.

**A swipe** that starts on no stack or gauge scrolls the page, and makes no move. One that starts on a stack or a gauge drags it, and doesn't scroll.

The struts can also be colored for either gauge, as six coins on its joint would color them. That's free, and moves nothing. A lone soft strut adds to a gauge's sag if it has the same color for the coins and for that gauge, takes from it if they differ, and hardly moves it if it's bare for either.

After a fall, each soft strut that was missed is yellow, and is drawn in front of the wreck and the river, with the letters at its ends.

Once the cart's trip is over, the result explains the round. For each spare in a strut that the readings had cleared, it gives the first reading that cleared it. If several suspects still fitted, it counts them, names up to six, and gives the test that a hint would have set up next.

With the keyboard, tab to a joint. Enter hangs a coin, Backspace lifts one, and 1 or 2 brings a gauge. In a gauge's list, the arrows skip the other gauge's joint. Choosing that joint in any other way, even with Enter in the opened list, changes the two over. In the forecast, the left and right arrows go from square to square, and a strut's button lights up its squares. The way, the colors and the pencil are radio buttons, which the arrows go through.

## Undo

Undo is beside Lift all. It takes back the last move, and puts every coin, gauge, spare and mark where it was. Pressing it again goes further back, as far as when the puzzle was opened, and there's no redo. Ctrl+Z or Cmd+Z does the same, unless a dialog is open. A screen reader hears what was taken back.

- **A move** is a click on a joint, a stack or a strut, or its key. So are Lift all, Set up again, a choice in a gauge's list, a whole drag, and the test that a hint sets up. One that changes nothing isn't counted, and neither is picking the colors or the pencil's tool.
- **Undo takes back a hint's test,** and the hint still costs its star.
- **Undo gives nothing back that was spent.** Readings, the hint's star, theories and the way stay as they are, and Undo goes past them to the move before. It's disabled once the cart is sent, and when there's nothing to take back.
- **During a drag,** Undo ends the drag, and takes it back if it had moved anything. Any other change to the coins or gauges ends a drag too, and then the two are separate moves.
- **A pencil mark is still a move after the round has turned guided.** Undo takes it back in its turn, and says so, since the mark can't be seen.
- **Each tab undoes its own moves.** Reloading, or going to another puzzle, forgets them. What Undo leaves is kept, as after any move.

## Guided and Solo

Those steps are the Guided way. Solo has the same puzzles, readings, par, spares and stars, but no Hint, and it doesn't count, name, tag or cross off suspects, or rate a test.

- **Switching is free** until the round's first reading or hint, and new rounds start the way that was last freely picked, at first Guided. After that a guided round stays guided, and a solo one can only turn guided, for good, after asking. Sending the cart settles the way too. Rounds that were kept before there was a choice are guided.
- **The pencil** marks a strut "suspect" or "sound", or rubs that out. Pick what a click does above the list of struts, and then click a strut there or on the bridge. A second click takes the same mark off. Marks are never corrected, and don't affect the spares.
- **A theory** is of one strut, and there are three to a round. The fish belly and the viaduct allow six, each of one strut or two. It costs no reading and can't be taken back, and naming it again spends nothing, in either order. A strut that's paired with itself is that strut alone. The forecast has squares for the theories alone. Each says that it fits, if it's within a mark of every reading, or else gives the first reading that it misses.
- **The medal** goes to a round that's solo when the cart is sent, if its spares would have mended every suspect that fits its readings. It's kept and shown like the best stars.
- A guided round doesn't show its marks or theories, but keeps them, so switching to and fro gives no theory back. A solo round keeps its own look after the cart, and only its result names the suspects.

## Choices that the brief left open

- The purse has six coins, and a soft strut gives three times as far as a sound one.
- A gauge is good to one mark, so a *readable amount* is two marks or more on either gauge.
- A strut is bare if it carries less than a twentieth of a coin. Nearly every strut of the viaduct carries a little of any load, so otherwise none would look spared. The limit is that with two soft struts on the viaduct, a bare one can now and then move a gauge by two marks: under three coins on F, one on I and two on J, AB is bare, yet B reads 1 if JK alone is soft, and −1 if AB is too. The forecast and the notebook allow for that.
- A test has been read once both of its joints have been, under the same coins. It doesn't matter which gauge read them, or whether that was in one reading or two.
- The first four bridges hide one soft strut, the fish belly two, and the viaduct one or two. Par is two readings, or three on the viaduct.
- There's a spare for each strut that might be soft. Spares go in when the cart is sent, so they don't change a reading.
- The stars are for getting the cart across, for keeping to par, and for taking no hint. The last two need the cart to cross. The browser keeps your best on each bridge, from the moment that the cart is sent. In the header, a star is solid if it's been won, and hollow if not.
- A gauge's colors and the pencil's tool aren't kept. A round opens with the coins' colors, and with a click fitting a spare.
- In the forecast, a label with no room beside its square goes further off, with a thin line to it. With more than 30 squares there are no labels.
- The address names only the puzzle, so a link shares its faults and nothing of your round.

## Leaving, and coming back

- **The browser keeps each puzzle's round,** and its address carries on from there: the way, the notebook, the hint, the theories, the coins, gauges, spares and marks, and the cart. A drag that wasn't finished is called off.
- **The cart is sent once,** within the limits below. After that the address shows how the round ended, without the trip. Play again deals a puzzle that has no kept round.
- **Two tabs on one puzzle** share its way, its readings, its hint, its theories and its cart. Each has its own coins, gauges, spares and marks, and a reload gets those that were saved last.
- **Going to a bridge** from the header, by Next bridge or by an address with no deal returns to its most recently played round that has a reading, a hint or a theory, and no cart yet. If there's none, it deals afresh.
- **Looking isn't playing.** A puzzle is played when a move changes its round, so browsing the bridges pushes no round out.
- **Leaving asks first** only if the cart hasn't been sent and there are readings or theories that couldn't be saved, as when the browser's storage is full. The next move tries to save them again, and until one does, a reload goes back to what was last saved.
- **The 50 most recently played puzzles are kept.** An older one starts over, and so does one whose saved round the rules couldn't have produced. The stars and medals stay.
- **The header shows all that's been won,** whichever puzzle is opened. If a kept round won more than is on record, that comes back a moment after the page opens.
- **A browser that's killed** keeps the stars, the medals, the way, the readings, the hint, the theories and the cart, but may forget its last minute of coins, gauges, spares and marks. What it keeps comes back a moment after the page opens. So if the first puzzle afterward has no kept round, it may be chosen and started as it would have been a minute before.
- **Someone who clears the browser's data can still start over,** as they can in another browser.

### Limits of the browser's storage

**Two tabs that save at the very same instant can lose one of the saves,** even on different puzzles.

When the storage is full or blocked:

- **The cart can still be sent,** and the page says that it couldn't save. A reload then reopens the round, so the cart can be sent again, and forgets what it won.
- **A theory is treated like a reading.** It's named, and leaving asks first until it's been saved. Someone who leaves anyway gets it back, and it's dropped if another tab has meanwhile saved all that the round allows.
- **A kept solo round refuses to turn guided,** since a reload would make it solo again, with the medal in reach.
- **A guided reading or hint that couldn't be saved is forgotten on a reload.** If it was the round's first, Solo can then be picked.

## A known limit

At 390 by 800, a gauge on the viaduct's F is mostly outside the picture. It has to be moved by its list, the keyboard or the sliver that shows.

## What's hidden, and what isn't

**The gauges' real figures are hidden** until their test has been paid for. That covers the needles, the measured and extra sag, and the forecast's cross hairs. With no coins on, looking is free. The suspects, the tags, the advice, the hints and whether a theory fits go only by readings that were paid for. The colors, the forecast's squares and what a sound bridge would read are always shown, and don't depend on the faults.

**A soft strut looks like any other.** Until the cart is sent, nothing on the page depends on the faults, except the bridge's bent shape and the readings that were paid for. Code outside rules/ doesn't compile if it names the faults.

**A solo round draws no conclusion** from the readings until the cart is sent, except whether the player's own theories fit. It still shows each reading's figures and its cross hairs, and the line above the bridge repeats the last one.

**The bridge's shape isn't hidden.** The picture always bends by the real faults, at 0.45 of its units for each mark, and it's 960 units wide. So a joint can be almost 11 units from where a sound bridge would have it, or almost 19 with two soft struts. Someone who measured the picture could work out any reading without paying.

Nor is anything kept from someone who cheats. The faults follow from the address.

## The rules, and how they're checked

### Proved

The proofs are about the rules in site/src/rules, and the page can change its game only through those. They all share three gaps:

- **The page itself is only tested.** That's which move each control makes, what's drawn, when it asks first, and writing to and reading from the browser's storage. So no proof says that a round, a star or a medal is really kept.
- **The solver is taken on trust,** wherever a rule mentions a sag or a force.
- **No proof rules out a panic.** A rule holds for every move that finishes.

#### Coins, gauges and readings

- **Coins are whole.** No joint has fewer than none, and no more than six hang at once. Hanging or lifting changes one joint by one coin, and dragging a stack moves just that stack, and keeps the total. The count of those left in the purse is only tested.
- **Removing coins restores the bridge exactly.** Lifting the coin that was just hung leaves the coins as they were. A reading depends only on where the coins and gauges are, and with no coins on, both gauges read zero.
- **No coin or gauge is ever on a support,** even during a drag. A player can get to every other arrangement of them, at no cost.
- **Readings are honest.** Each is the sag of the bridge with its hidden faults, under all the coins that hang, to the nearest mark.
- **No reading is wasted** on an empty bridge, or on two figures that are already in the notebook. Any other is allowed until the cart is sent or four are spent, or five on the viaduct.
- **The colors follow the forces in a sound bridge.** A strut that carries a twentieth of a coin or more is stretched or squeezed, and any other is spared. A gauge's colors are for six coins on its joint, and none elsewhere.

#### Faults and suspects

- **A puzzle has one or two soft struts,** as many as its bridge says.
- **Faults are fair.** For each soft strut, a player can set up a test in which that strut, if it alone were soft, would read at least two marks from every other single strut, and from a sound bridge. This says nothing of telling one pair from another.
- **Only readings tell.** The rules give out a test's figures just when it's been read or has no coins on. Until the cart is sent, two rounds with the same notebook get the same figures, suspects, cleared struts, hints and fitting theories, whatever their faults. The answer itself is given out only after the cart, though the picture always bends by the real faults.
- **The notebook never misleads.** It keeps just the suspects that are within a mark of every reading, and the true one is always among them. It clears a strut just when none of those has it, and calls it guilty just when all do. So it never clears a soft strut, or calls a sound one guilty.
- **The forecast** has each suspect's extra sag, and how many of the suspects would be within a mark of its reading.
- **A hint is never a test that's been read.** No proof says that it's the best test.

#### The cart

- **A spare that isn't in use can be fitted** until the cart is sent, and doesn't take another one out.
- **The cart crosses just when every soft strut has been replaced,** and only a soft strut that was missed can snap.
- **The stars** are one for crossing, a second for doing so within the bridge's par, and a third for doing so with no hint.
- **The medal is never luck.** A round earns it just when it's solo as the cart is sent, and its spares would have mended every suspect that fits its readings.
- **The explanation** comes only once the cart is sent. It has the first reading that cleared each spare's strut, if any did, and the suspects that still fit. If there are several, it has the next hint.

#### Guided and Solo

- **Switching is free until a reading, a hint or the cart.** After that, the only switch is from Solo to Guided, before the cart is sent. No move makes a guided round solo again once it has a reading or a hint. Nor does another tab, unless that tab has sent the cart.
- **A solo round has had no hint,** and until the cart is sent, the rules give the page no suspects or cleared struts. That the page doesn't work them out for itself is only tested.
- **A round has at most three theories,** or six on the last two bridges, which alone allow pairs. They're all different, a pair is the same in either order, and no move takes one back. A new one is allowed just when the round is solo, the cart hasn't been sent, and there's room.
- **A theory fits** just when it's within a mark of every reading, and otherwise gives the first that it misses. The true one always fits.
- **Only the pencil and Undo change a mark.** The pencil changes one strut's mark, and nothing else in the round or on the bridge.

#### Undo

- **A move and then Undo leaves every coin, gauge, spare and mark exactly where it was,** until the cart is sent. All the earlier moves can still be taken back. A whole drag is one move, and a move that changes nothing isn't counted. If a move is made in the middle of a drag, no earlier move is lost, but how many Undos the two take is only tested.
- **No mix of moves and Undo makes or loses a coin, or puts a coin or gauge on a support.** Undo goes back only to where things once were, so the rules above on coins and gauges still hold.
- **Undo never changes** the readings, the hint, the theories, the way or the cart.
- **A puzzle opens with nothing to undo,** even if its round was kept. Another tab adds no move to take back, and removes none unless it sends the cart.

#### Leaving, and other tabs

- **A saved round comes back as the very same round,** with the same way, readings, hint, theories, spares and marks, and so the same suspects and stars. The coins and gauges are where they were before any unfinished drag.
- **A saved round is accepted just when it's within the rules,** in its readings, hint, theories, spares, marks, coins and gauges.
- **Two tabs on one puzzle pool what they've spent,** until either sends the cart. A tab keeps its own readings and hint, gains the other's hint, and gains the other's readings while the notebook has room. It gains no reading that neither took. It has all of the saved theories, and keeps its own while there's room.
- **The first cart ends the round in both tabs.** A tab that hears of the other's cart takes on that whole round, spares and readings included, and keeps only its own marks. Once a tab has sent its own cart, no other tab changes its round.
- **Saving a puzzle puts it first in the list of kept rounds,** and leaves the 49 most recent others as they were.

### Checked at run time

- **A puzzle can be solved within par.** On every deal, the dealer follows the hints, and passes over faults that they don't find in time. That's also all that keeps one pair of struts from being mistaken for another, since the proof of fairness is about single struts.
- **A bridge is rigid, and has a puzzle to deal.** The solver or the dealer would panic if not, and the tests deal on all six.

### Only tested

- **The solver is right.** It uses the direct stiffness method, in floating point. It's compared with trusses that were worked out by hand, and on all six bridges, under generated loads and faults, every joint balances and every strut obeys Hooke's law. A reading is that sag to the nearest mark.
- **A bare strut stays out of a reading, if it alone is soft.** Then no gauge would read two marks from a sound bridge's. That's tried for every way to hang the coins on every bridge.
- **A gauge's colors tell what a lone soft strut does,** as How to play says. That's tried for every way to hang all six coins on every bridge. Rounding can hide a small share of the sag, but never turns it round.
- **The suspects are complete,** with each strut or pair that a bridge could hide listed once. The dealer's check of par agrees with playing the hints, for every fair suspect.
- **The picture is the surveyed truss.** On all six bridges, each joint and strut is read back at rest, under coins, and once they're off again. Coins and gauges are offered every joint but the supports, and on a phone no gauge covers a stack.
- **Clicks in one place change nothing else.** test/clicks.mjs hangs and lifts six coins on every dark joint of every bridge, with a still mouse, a shaky one and a shaky finger.
- **A finger can scroll from anywhere but a stack or a gauge.** test/swipes.mjs swipes on each kind of element, at three sizes. The touch is emulated.
- **A missed strut can be seen.** test/wreck.mjs looks at the screen after twelve falls of each bridge, in the light and the dark. At least half of each missed strut is yellow, and nothing else is.
- **High contrast.** test/contrast.mjs looks at the screen with forced colors and without, in the light and the dark. Just the stars that were won are solid, no list is cut off, and the purse and the key keep their colors. The forcing is emulated.
- **The page shows** the colors, figures and stars that the rules give it, and copes with drags that are interrupted. Blue and red are looked up in the style sheets, and not on the screen.
- **The forecast's labels.** Every square of the footbridge has one, for every test, and so do six theories in generated places. No line runs through a label. On a 390 by 800 phone, the first screen has the bridge, Undo and Read the gauges.
- **Undo on the page.** The button and the keys take back each kind of move, say which it was, and keep what's left. The keys do nothing while a dialog is open. Generated games are compared with a plain pile of earlier positions.
- **A stack's count** is on a disk of its own. On a phone no tag or mark covers it, which is tried with a coin on each joint of every bridge.
- **The keyboard** reaches every square of the forecast, and lights up what the pointer does. An arrow in one gauge's list never moves the other.
- **The page says what a star costs** beside the Hint button on any screen, and why each star wasn't earned.
- **The page hides what it should.** test/secrets.mjs plays deals with different faults side by side, on all six bridges and with every strut of the footbridge. Their whole documents have to agree, but for where the joints are, until a reading differs. That covers the moves that it makes, and not a difference that's gone in a few seconds. How far the shape can give a fault away is worked out for every suspect.
- **A solo page draws no conclusion.** test/solo.mjs plays deals that read differently side by side, on four bridges. Their whole documents have to agree, but for the bridge's shape, the readings' figures and whether each theory fits. The chart is left out while it has cross hairs.
- **Screen readers** get a name and a state for each new control, which the tests read back. None has been listened to.
- **The best stars are kept,** within the storage's limits, however and whenever the player leaves after sending the cart, and a link names the puzzle that was played. A medal is kept too, and is hidden while the cart rolls. Leaving asks first just when it would lose readings or theories.
- **The page keeps its rounds.** Drawn moves give the same page with and without reloads, closed tabs and visits elsewhere, except that those disable Undo. Two tabs share a round even if one slept through the other's moves, a bridge goes back to the right round, and a damaged round costs only its own puzzle.
- **A killed browser keeps what was won.** test/killed.mjs kills Chromium after a win, and opens another puzzle. The compiler checks that only three functions save anything, and a test checks that they use the storage that outlasts a kill. Stars, medals and the way that earlier versions saved are still read.

The sag is drawn magnified. A soft strut snaps where the cart works it hardest, and the collapse that follows is only an animation.

## The code

| In site/src | What it has |
|-|-|
| rules/ | The trusses, the solver, the gauges, the dealer, a round, the player's moves, and what's saved and can be undone of them. It has no vars or views |
| play.stet, saves.stet, progress.stet, preference.stet | The game that's being played, the kept rounds, the saved stars and medals, and the way that new rounds start |
| scene/ | The picture, clicking, dragging, and the cart's trip |
| panels/ | The dials, the forecast, the notebook and the other panels |

The page uses Stet's look, icons, dialog, toasts, tooltips, shortcuts, list keys and data table. It leaves out these parts:

- **tabs,** whose arrow keys select at once, which here would throw a round away.
- **combobox,** since a theory is one or two of at most 21 struts, which plain lists hold, and which a phone can pick from with no keyboard over the forecast.
- **undo,** since its steps are private, so no claim could say that each of them is within the rules. It also has a redo, which isn't wanted here.
- **zoomable,** since a drag in the picture moves coins and gauges, and can't also pan.
