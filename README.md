# Find the Soft Strut

A model bridge looks perfect, but one or two of its struts are soft. Hang coins from its joints, read two sag gauges, and replace the struts that you suspect before a heavy cart crosses. There are six bridges, and each round hides its faults afresh.

It's a web page of HTML and SVG, written in Stet. Stet's pages are experimental, and this one has been tried only in Chromium.

    stet run --watch    # serves it at http://127.0.0.1:8080, and needs Node 22.15 or later
    stet test
    stet prove

## How to play

1. **Hang coins.** Click a dark joint to add one, click a stack to lift one, or drag a stack. Blue struts would be stretched in a sound bridge, red ones squeezed, and bare ones spared.
2. **Drag the two gauges** to any dark joints. The forecast has a square for what each suspect would read, and a good test spreads the squares apart.
3. **Read the gauges.** You get four readings, or five on the viaduct. Each crosses off the suspects that don't fit it.
4. **Click a strut to replace it,** and send the cart.

With the keyboard, tab to a joint. Enter hangs a coin, Backspace lifts one, and 1 or 2 brings a gauge.

## Choices that the brief left open

- The purse has six coins, and a soft strut gives three times as far as a sound one.
- A gauge is good to one mark, so a *readable amount* is two marks or more on either gauge.
- A gauge shows what a sound bridge would read at all times, and its real reading only once that's been paid for. With no coins on, looking is free.
- There's a spare for each strut that might be soft. Spares go in when the cart is sent, so they don't change a reading.
- The stars are for getting the cart across, for keeping to par, and for taking no hint. The browser keeps your best on each bridge.
- The address names the puzzle, so a link shares it. A reload starts the same puzzle over.

## The rules, and how they're checked

These are proved, for every call that returns. The proofs are about site/src/rules, and not about what the views draw.

- **Coins are whole.** No joint has fewer than none, and no more than six hang at once. Hanging or lifting changes one joint by one coin, and dragging a stack keeps the total.
- **Removing coins restores the bridge exactly.** Lifting the coin that was just hung leaves the coins as they were, a reading depends only on where the coins and gauges are, and with no coins on both gauges read zero.
- **Faults are fair.** For each soft strut there's a test that a player can set up in which that strut, if it alone were soft, would read at least two marks from every other single strut, and from a sound bridge.
- **Readings are honest.** Each one comes from the solver's answer for the bridge with the hidden faults in it. None is spent on an empty bridge or on a setup that's been read, and there are never more than the bridge allows.
- **The notebook never misleads.** It keeps just the suspects that are within a mark of every reading, and the true one is always among them. It never clears a soft strut, or calls a sound one guilty.
- **The cart crosses just when every soft strut has been replaced,** and only a soft strut that was missed can be the one to snap.

These are only tested.

- **The solver is right.** It uses the direct stiffness method, in floating point. It's compared with trusses that were worked out by hand, and on all six bridges, under generated loads and faults, every joint balances and every strut obeys Hooke's law. A reading is that sag to the nearest mark.
- **Every bridge has puzzles to deal,** with as many faults as it says, and following the hints solves them within par. The dealer checks par on every deal.
- **The forecast** says how many suspects a reading will leave.
- **The page** shows those colors, figures and shapes, draws the bridge exactly as it was once the coins are off, and copes with drags that are interrupted.

The sag is drawn magnified. A soft strut snaps where the cart works it hardest, and the collapse that follows is only an animation.

## The code

| In site/src | What it has |
|-|-|
| rules/ | The trusses, the solver, the gauges, the dealer and a round. It has no vars or views |
| play.stet, progress.stet | The round that's being played, and the saved stars |
| scene/ | The picture, dragging, and the cart's trip |
| panels/ | The dials, the forecast, the notebook and the other panels |

The page uses Stet's look, icons, dialog, toasts, tooltips and data table. It leaves out these parts:

- **tabs,** whose arrow keys select at once, which here would throw a round away.
- **shortcuts,** since the page's few keys act on the joint that has the focus, and not on the whole page.
- **zoomable,** since a drag in the picture moves coins and gauges, and can't also pan.
