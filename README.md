# Find the Soft Strut

This is a puzzle game about finding a hidden fault with as few measurements as you can. A model bridge looks perfect, but one or two of its struts are soft. You hang coins from its joints, read two gauges that measure the sag, and replace the struts that you suspect. Then a heavy cart crosses, and the bridge holds or falls.

The game is a web page of HTML and SVG, written in Stet. To run it, you need Stet and Node 22.15 or later. Run this in the project's folder, and open http://127.0.0.1:8080.

    stet run --watch

## Play a round

This round plays as shown in a browser that hasn't played before. The joints have letters, and each strut is named for the joints at its ends.

1. **Open http://127.0.0.1:8080/?bridge=footbridge&deal=3.** The line above the bridge begins "One strut is soft." Any of the 11 could be, and the gauges start on B and E.
2. **Click the dark joint C six times,** to hang all six coins there. The struts turn blue where they'd be stretched, and red where they'd be squeezed.
3. **Drag gauge 1 from B to C.** The forecast has a square for what each suspect would read, and a good test spreads the squares apart. It says "At worst, this test leaves 2 of 11 suspects."
4. **Press Read the gauges.** The notebook shows "36 at C (+8)" and "23 at E (+4)", so C has sagged 8 marks more than in a sound bridge, and E 4 more. The Repair panel says "Still possible: AB, BC."
5. **Drag gauge 1 back to B.** The two squares that are left move apart, and the forecast says "This test is sure to find the answer."
6. **Press Read the gauges again.** The notebook shows "13 at B (−2)", and the line above the bridge says "It must be BC."
7. **Click the strut BC to replace it, and press Send the cart.** The result says "The cart is safely across" and "BC was soft. You took 2 readings." You've won all three stars.

## The rules

A rule that's marked *Proved* holds for every game, within the three gaps given under [How the rules are checked](#how-the-rules-are-checked). Anything with no mark is only tested.

### Bridges and faults

| Bridge | Soft struts | Spares | Readings | Par | Theories, in Solo |
|-|-|-|-|-|-|
| Footbridge, camelback, cantilever and arch | 1 | 1 | 4 | 2 | 3, of one strut each |
| Fish belly | 2 | 2 | 4 | 2 | 6, of one strut or two |
| Viaduct | 1 or 2 | 2 | 5 | 3 | 6, of one strut or two |

- **Every round keeps to this table.** *Proved.*
- **A soft strut gives three times as far** as a sound one. Each deal hides its faults afresh, and its address names only the puzzle, so a link shares the faults and nothing of your round.
- **Faults are fair.** A gauge is good to one mark, so it takes two marks on either gauge to tell two readings apart. For each soft strut, you can set up a test in which that strut, if it alone were soft, would read that far from every other single strut, and from a sound bridge. *Proved, but this says nothing of telling one pair from another.*
- **A puzzle can be solved within par.** The dealer follows the hints, and passes over faults that they don't find in time. *This is checked on every deal, and is all that keeps one pair from being mistaken for another.*

### Coins, gauges and readings

- **Coins are whole.** No joint has fewer than none, and no more than six hang at once. Hanging or lifting changes one joint by one coin, and dragging a stack moves just that stack, and keeps the total. *Proved, but the count of coins left in the purse is only tested.*
- **No coin or gauge is ever on a support,** even during a drag. You can get to every other arrangement of them, at no cost. *Proved.*
- **Removing coins restores the bridge exactly.** Lifting the coin that was just hung leaves the coins as they were. A reading depends only on where the coins and gauges are, since spares only go in when the cart is sent. With no coins on, both gauges read zero. *Proved.*
- **Readings are honest.** Each is the sag of the bridge with its hidden faults, under all the coins that hang, to the nearest mark. *Proved.*
- **No reading is wasted** on an empty bridge, or on a test that's been read. A test has been read once both of its joints have been, under the same coins, by either gauge, and in one reading or two. Any other is allowed until the cart is sent or the readings run out. *Proved.*
- **The notebook never misleads.** It keeps just the suspects that are within a mark of every reading, and the true one is always among them. It clears a strut just when none of those has it, and calls it guilty just when all do. So it never clears a soft strut, or calls a sound one guilty. *Proved.*

### Colors, the forecast and hints

- **The colors follow the forces in a sound bridge.** A strut that carries a twentieth of a coin or more is stretched (blue) or squeezed (red), and any other is spared (bare). You can color the struts for either gauge, as six coins on its joint would, with none elsewhere. *Proved.*
- **A gauge's colors tell what a lone soft strut does.** It adds to that gauge's sag if it has the same color for the coins and for the gauge, takes from it if they differ, and hardly moves it if it's bare for either. If it's bare for the coins, no gauge reads two marks from a sound bridge's. Picking the colors is free, and moves nothing.
- **The forecast** has each suspect's extra sag, and how many of the suspects would be within a mark of its reading. *Proved.*
- **A label in the forecast** goes further off, with a thin line, if there's no room beside its square. With more than 30 squares there are no labels.
- **A hint** sets up a test that hasn't been read, and costs a star. *Proved, but no proof says that it's the best test.*

### The cart

- **A spare that isn't in use can be fitted** until the cart is sent, and doesn't take another one out. *Proved.*
- **The cart crosses just when every soft strut has been replaced,** and only a soft strut that was missed can snap. *Proved.*
- **A strut snaps where the cart works it hardest,** and the collapse is only an animation. Each soft strut that was missed is then yellow, and is drawn in front of the wreck and the river, with the letters at its ends.
- **The stars** are one for crossing, one for crossing within par, and one for crossing with no hint. *Proved.*
- **The result explains the round,** and not before the cart is sent. For each spare, it has the first reading that cleared its strut, if any did. If several suspects still fitted, it has those, and the test that a hint would have set up next. *Proved.*
- **The result shows** once the cart's trip is over. It counts those suspects, names up to six, and says why each star wasn't earned.

### Guided and Solo

The round above was Guided. Solo has the same puzzles, readings, par, spares and stars, but you work out the suspects yourself. New rounds start the way that was last freely picked, at first Guided.

- **Switching is free until a reading, a hint or the cart.** After that, the only switch is from Solo to Guided, before the cart is sent. No move makes a guided round solo again once it has a reading or a hint, and nor does another tab, unless that tab has sent the cart. *Proved, but that the page asks before it switches is only tested.*
- **Solo has no hint, and no conclusions.** Until the cart is sent, the rules give the page no suspects or cleared struts. *Proved, but that the page doesn't work them out for itself is only tested.*
- **So a solo page** doesn't count, name, tag or cross off suspects, or rate a test, and its forecast has squares for your theories alone. It still shows each reading's figures and cross hairs, and the line above the bridge repeats the last one. It keeps that look after the cart, when only the result names the suspects.
- **A theory** can be named just when the round is solo, the cart hasn't been sent, and there's room. It costs no reading, and no move takes it back. Naming it again spends nothing, in either order, and a strut that's paired with itself is that strut alone. *Proved.*
- **A theory fits** just when it's within a mark of every reading, and otherwise gives the first that it misses. The true one always fits. *Proved.*
- **The pencil** marks one strut "suspect" or "sound", or rubs that out, and changes nothing else. Only it and Undo change a mark, so marks are never corrected. *Proved.*
- **To use the pencil,** pick what a click does above the list of struts, and then click a strut there or on the bridge. A second click takes the same mark off.
- **A guided round keeps its marks and theories,** but doesn't show them, so switching to and fro gives no theory back.
- **The medal is never luck.** A round earns it just when it's solo as the cart is sent, and its spares would have mended every suspect that fits its readings. *Proved.*

### Undo

Undo is beside Lift all. Ctrl+Z or Cmd+Z does the same, unless a dialog is open, and a screen reader hears what was taken back. It's disabled once the cart is sent, and when there's nothing to take back. There's no redo.

- **A move** is a click on a joint, a stack or a strut, or its key. So are Lift all, Set up again, a choice in a gauge's list, a whole drag, and the test that a hint sets up. Picking the colors or the pencil's tool isn't one.
- **Undo puts every coin, gauge, spare and mark exactly where it was** before the last move or whole drag that changed something. Until the cart is sent, it can go on back to when the puzzle was opened. No mix of moves and Undo breaks the rules on coins and gauges. *Proved.*
- **Undo gives back nothing that was spent.** It never changes the readings, the theories, the way or the cart, and goes past them to the move before. It takes back a hint's test, and the hint still costs its star. *Proved.*
- **During a drag,** Undo ends the drag, and takes it back if it had moved anything. Any other change to the coins or gauges ends a drag too, and then the two are separate moves. *It's proved that no earlier move is lost, but how many Undos the two take is only tested.*
- **A pencil mark is still a move after the round has turned guided.** Undo takes it back in its turn, and says so, since the mark can't be seen.
- **Each tab undoes its own moves.** A puzzle opens with nothing to undo, even after a reload. Another tab adds no move to take back, and removes none unless it sends the cart. *Proved.*

### Mouse, touch and keyboard

- **Click** a dark joint to hang a coin, a stack to lift one, or a strut to replace it. **Drag** a stack or a gauge to any dark joint.
- **Clicks or taps in one place** go on hanging coins on the joint that the first one hit, or lifting them from its stack, however the bridge bends. Each is a move of its own, and with the purse empty, one more only says so. One place is within 8 px of the first click, or 12 px for a finger, and a drag has to go further than that. Pointing anywhere else ends it at once, and so does scrolling.
- **One click too many on a stack** does nothing if it's the rest of a double or triple click. A slower one goes to whatever is there, which may be a strut.
- **A swipe** that starts on a stack or a gauge drags it, and doesn't scroll. Any other scrolls the page, and makes no move.
- **With the keyboard,** tab to a joint. Enter hangs a coin, Backspace or Delete lifts one, and 1 or 2 brings a gauge. In the forecast, the left and right arrows go from square to square, and a strut's button lights up its squares. The way, the colors and the pencil are radio buttons, which the arrows go through.
- **In a gauge's list,** the arrows skip the other gauge's joint. Choosing that joint in any other way, even with Enter in the opened list, changes the two over.

### Leaving, and coming back

- **The browser keeps each puzzle's round,** with whatever Undo has left, and its address carries on from there. A gauge's colors and the pencil's tool aren't kept, so a round opens with the coins' colors, and with a click fitting a spare.
- **A saved round comes back as the very same round,** with its way, readings, hint, theories, spares, marks and cart, and so the same suspects and stars. The coins and gauges are where they were before any unfinished drag. It's accepted just when all of it is within the rules. *Proved.*
- **The list of kept rounds has room for 50.** Saving a puzzle puts it first, and leaves the 49 most recent others as they were. *Proved.*
- **A puzzle that has dropped off the list starts over,** and so does one whose saved round isn't accepted. A puzzle is only played when a move changes its round, so browsing the bridges pushes no round out. A saved round that names no way is guided.
- **The cart is sent once,** within the known limits below. After that the address shows how the round ended, without the trip. Play again deals a puzzle that has no kept round.
- **Going to a bridge** from the header, by Next bridge or by an address with no deal returns to its most recently played round that has a reading, a hint or a theory, and no cart yet. If there's none, it deals afresh. An address with no bridge opens the first that has no star, or else the footbridge.
- **Your best stars and the medal on each bridge are kept** from the moment that the cart is sent, even when their round no longer is. The header shows them all, though new ones wait for the cart to stop. A star is solid if it's been won, and hollow if not. If a kept round won more than is on record, that comes back a moment after the page opens, whichever puzzle is opened.
- **Two tabs on one puzzle pool what they've spent,** and share the way, until either sends the cart. A tab keeps its own readings and hint, gains the other's hint, and gains the other's readings while the notebook has room, but none that neither took. It has all of the saved theories, and keeps its own while there's room. Each has its own coins, gauges, spares and marks. *Proved, but that a reload gets the ones that were saved last is only tested.*
- **The first cart ends the round in both tabs.** A tab that hears of the other's cart takes on that whole round, spares and readings included, and keeps only its own marks. Once a tab has sent its own cart, no other tab changes its round. *Proved.*
- **Leaving asks first** only if the cart hasn't been sent, and there are readings or theories that couldn't be saved, as when the browser's storage is full.

### What's hidden

- **Only readings tell.** The rules give out a test's figures just when it's been read or has no coins on. Until the cart is sent, two rounds with the same notebook get the same figures, suspects, cleared struts and hints, and the same theories fit, whatever their faults. The answer itself is given out only after the cart. *Proved.*
- **A soft strut looks like any other.** Until the cart is sent, nothing on the page depends on the faults, except the bridge's bent shape and the readings that were paid for. That covers the needles, the measured and extra sag, the cross hairs, the tags and the advice. The colors, the forecast's squares and what a sound bridge would read are always shown, and don't depend on the faults. Code outside rules/ doesn't compile if it names the faults.

## Known limits

- **Stet's pages are experimental,** and this one has been tried only in Chromium.
- **At 390 by 800, a gauge on the viaduct's F is mostly outside the picture.** It has to be moved by its list, the keyboard or the sliver that shows.
- **With two soft struts on the viaduct, a bare one can now and then move a gauge by two marks.** Under three coins on F, one on I and two on J, AB is bare, yet B reads 1 if JK alone is soft, and −1 if AB is too. The forecast and the notebook allow for that. Nearly every strut there carries a little of any load, so none would look spared if bare meant no force at all.
- **The bridge's shape isn't hidden.** The picture magnifies the real sag, at 0.45 of its units for each mark, and it's 960 units wide. So a joint can be almost 11 units from where a sound bridge would have it, or almost 19 with two soft struts, and someone who measured the picture could work out any reading without paying.
- **Nothing stops a cheat.** The faults follow from the address, and clearing the browser's data or using another browser starts any puzzle over.
- **Two tabs that save at the very same instant can lose one of the saves,** even on different puzzles.
- **A browser that's killed** keeps the stars, the medals, the way, the readings, the hint, the theories and the cart, but may forget its last minute of coins, gauges, spares and marks. What it keeps comes back a moment after the page opens. So if the first puzzle afterward has no kept round, it may be chosen and started as it would have been a minute before.

When the browser's storage is full or blocked, each move tries to save again, and until one does, a reload goes back to what was last saved. So:

- **The cart can still be sent,** and the page says that it couldn't save. A reload then reopens the round, so the cart can be sent again, and forgets what it won.
- **A theory is still named.** Someone who leaves before it's saved gets it back, and it's dropped if another tab has meanwhile saved all that the round allows.
- **A guided reading or hint is forgotten on a reload.** If it was the round's first, Solo can then be picked.
- **A kept solo round refuses to turn guided,** since a reload would make it solo again, with the medal in reach.

## How the rules are checked

    stet prove
    stet test --scripts

The proofs are about the rules in site/src/rules, and the page can change its game only through those. They all share three gaps:

- **The page itself is only tested.** That's which move each control makes, what's drawn, when it asks first, and writing to and reading from the browser's storage. So no proof says that a round, a star or a medal is really kept.
- **The solver is taken on trust,** wherever a rule mentions a sag or a force.
- **No proof rules out a panic.** A rule holds for every move that finishes. The solver would panic if a bridge weren't rigid, and the dealer if it had no puzzle to deal, so the tests deal on all six.

These are only tested, and this is how far the tests go:

| What | How it's tested |
|-|-|
| The solver | It uses the direct stiffness method, in floating point, and is compared with trusses that were worked out by hand. On all six bridges, under generated loads and faults, every joint balances and every strut obeys Hooke's law. |
| The suspects | Each strut or pair that a bridge could hide is listed once. The dealer's check of par agrees with playing the hints, for every fair suspect. |
| The colors | Bare struts are tried for every way to hang the coins on every bridge, and a gauge's colors for every way to hang all six. Rounding can hide a small share of the sag, but never turns it round. Blue and red are looked up in the style sheets, and not on the screen. |
| The picture | On all six bridges, each joint and strut is read back at rest, under coins, and once they're off again, and every joint but the supports is offered. On a phone no gauge covers a stack, and no tag or mark covers the disk with a stack's count, which is tried with a coin on each joint. |
| The panels | Their figures are read back. The Hint button has its cost beside it on any screen. On a 390 by 800 phone, the first screen has the bridge, Undo and Read the gauges. |
| The forecast's labels | Every square of the footbridge has one, for every test, and so do six theories in generated places. No line runs through a label. |
| Clicks, drags and swipes | test/clicks.mjs hangs and lifts six coins on every dark joint of every bridge, with a still mouse, a shaky one and a shaky finger. test/swipes.mjs swipes on each kind of element, at three sizes. Drags are interrupted in several ways. The touch is emulated. |
| The keyboard and screen readers | The keyboard reaches every square of the forecast, and lights up what the pointer does. The controls' names and states are read back, but none has been listened to. |
| Undo | Each kind of move is taken back, and generated games are compared with a plain pile of earlier positions. |
| Missed struts | test/wreck.mjs looks at the screen after twelve falls of each bridge, in the light and the dark. At least half of each missed strut is yellow, and nothing else is. |
| High contrast | test/contrast.mjs looks at the screen with forced colors and without, in the light and the dark. Just the stars that were won are solid, no list is cut off, and the purse and the key keep their colors. The forcing is emulated. |
| What's hidden | test/secrets.mjs plays deals with different faults side by side, on all six bridges and with every strut of the footbridge. Their whole documents have to agree, but for where the joints are, until a reading differs. That covers the moves that it makes, and not a difference that's gone in a few seconds. How far the shape can give a fault away is worked out for every suspect. |
| Solo | test/solo.mjs plays deals that read differently side by side, on four bridges. Their whole documents have to agree, but for the bridge's shape, the readings' figures and whether each theory fits. The chart is left out while it has cross hairs. |
| Leaving | Drawn moves give the same page with and without reloads, closed tabs and visits elsewhere, but for Undo. The tests also have a player who leaves while the cart rolls, a tab that slept through another's moves, and what earlier versions saved. A damaged round costs only its own puzzle. |
| A killed browser | test/killed.mjs kills Chromium after a win, and opens another puzzle. The compiler checks that only three functions save anything, and a test checks that they use the storage that outlasts a kill. |

## The code

| In site/src | What it has |
|-|-|
| rules/ | The trusses, the solver, the gauges and the dealer, with no vars or views. round.stet is one attempt at a puzzle, and game.stet adds the player's moves. Each begins with a list of its parts |
| play.stet | What the views show of the game, and the moves that they make |
| session.stet | The puzzle that's open, saving it after each move, and hearing other tabs |
| deals.stet | Which puzzle to open |
| selection.stet | The tool, whose colors show, and what's lit |
| saves.stet, honors.stet, preference.stet | What the browser keeps: the rounds, the stars and medals, and the way that new rounds start |
| scene/ | The picture. pointer.stet has every click and drag in it, and trip.stet times the cart |
| panels/ | The dials, the forecast, the notebook and the other panels |

Each file's tests are beside it, and share helpers.tests. The scripts in test/ drive Chromium for what those can't do, and share test/support.

The page uses Stet's look, icons, dialog, toasts, tooltips, shortcuts, list keys and data table. It leaves out these parts:

- **tabs,** whose arrow keys select at once, which here would throw a round away.
- **combobox,** since a theory is one or two of at most 21 struts, which plain lists hold, and which a phone can pick from with no keyboard over the forecast.
- **undo,** since its steps are private, so no claim could say that each of them is within the rules. It also has a redo, which isn't wanted here.
- **zoomable,** since a drag in the picture moves coins and gauges, and can't also pan.
