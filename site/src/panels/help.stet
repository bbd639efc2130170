// How to play.
import widgets/dialog
import ../rules/framework { softness }

pub view Help(on.close) {
  <dialog.Dialog aria-labelledby="help-title" on.close={on.close()}>
    <div class="help">
      <h2 id="help-title" tabindex="-1" autofocus>"How to play"</h2>
      <p>
        "A soft strut looks like any other, but it gives {softness} times as far. It only adds to the sag while it's working, and that's how you catch it."
      </p>
      <ol>
        <li>
          <strong>"Hang coins."</strong>
          " Click a dark joint to add one, click a stack to lift one, or drag the stack to another joint. Blue struts are stretched, red ones are squeezed, and bare ones are spared."
        </li>
        <li>
          <strong>"Place the gauges."</strong>
          " Drag them to any two dark joints. The forecast shows what each suspect would read, and its square turns green when the test would single it out."
        </li>
        <li>
          <strong>"Read them."</strong>
          " Readings are few. A gauge is good to one mark, so a reading crosses off each suspect that's two or more marks away on either gauge."
        </li>
        <li>
          <strong>"Repair, and send the cart."</strong>
          " Click a strut to replace it. The cart crosses only if no soft strut is left."
        </li>
      </ol>
      <p class="stars">
        "A cart that crosses earns a star, a second if your readings kept to par, and a third if you took no hint. A hint costs a star, and sets up a good test."
      </p>
      <p>
        <strong>"Undo,"</strong>
        " under the bridge, takes back your last move of a coin, a gauge, a spare or a mark. Press it again to go further back. It doesn't give back a reading, a hint's star, a theory or the cart."
      </p>
      <h3>"Guided or Solo"</h3>
      <p>
        "Those steps are Guided. In Solo you work out the suspects yourself: there's no hint, and nothing is crossed off. You can switch until your first reading or hint. After that, a solo round can only turn guided, for good."
      </p>
      <ul>
        <li>
          <strong>"The pencil."</strong>
          " Under Repair, pick Suspect, Sound or Rub out, and click a strut. Marks are only your notes. Pick Replace again to fit a spare."
        </li>
        <li>
          <strong>"Theories."</strong>
          " Name up to three struts, or on the last two bridges, up to six struts or pairs. Each gets a square in the forecast, and says whether it fits your readings. None can be taken back."
        </li>
        <li>
          <strong>"The medal."</strong>
          " A solo round earns it if your spares would have mended every suspect that fits your readings. A lucky guess doesn't."
        </li>
      </ul>
      <h3>"A gauge's colors"</h3>
      <p>
        "Under the bridge, you can color the struts for a gauge, as six coins on its joint would. That's free. A lone soft strut adds to a gauge's sag if it has the same color for the coins and for that gauge, takes from it if they differ, and hardly moves it if it's bare for either."
      </p>
      <p>"On the footbridge, hang three coins on C and three on E, and put a gauge on B."</p>
      <ul class="example">
        <li>"AB is red for the coins and red for the gauge. If it's soft, B sags 8 marks more."</li>
        <li>
          "BC is blue for the coins and red for the gauge. If it's soft, B sags 2 marks less."
        </li>
        <li>"CD is bare for the coins. If it's soft, B sags just as in a sound bridge."</li>
      </ul>
      <p>
        "The game is fair. A strut is only ever soft if some test can tell it from every other single strut."
      </p>
      <p class="muted">
        "With the keyboard, tab to a joint. "
        <kbd>"Enter"</kbd> " hangs a coin, " <kbd>"Backspace"</kbd> " lifts one, and "
        <kbd>"1"</kbd> " or " <kbd>"2"</kbd> " brings a gauge. In the forecast, "
        <kbd>"←"</kbd> " and " <kbd>"→"</kbd> " go from square to square. "
        <kbd>"Ctrl+Z"</kbd> " or " <kbd>"Cmd+Z"</kbd> " is Undo."
      </p>
      <button class="primary" on.click={on.close()}>"Back to the bridge"</button>
    </div>
  </dialog.Dialog>
}
