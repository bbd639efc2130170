// The face of a gauge. A hollow pointer shows what a sound bridge would read, and the needle shows
// what this one does.
import ../words

const lowest_mark = -40
const highest_mark = 100
const degrees_per_mark = 2

// Clockwise from straight up.
fn angle_of(marks: Int) -> Int {
  (marks - (lowest_mark + highest_mark) / 2) * degrees_per_mark
}

pub view Dial(sound: Int, actual: Int?) {
  <svg viewBox="-72 -72 144 144" aria-hidden="true">
    <circle class="rim" r="68"/>
    for marks in lowest_mark..=highest_mark by 2 { <Tick marks={marks}/> }
    <path class="pointer" d="M0 -64l5 12h-10zM0 -34V0" style.rotate="{angle_of(sound)}deg"/>
    <path
      class="needle"
      class.unread={actual is none}
      d="M0 -61l3 61l-1 14h-4l-1 -14z"
      style.rotate="{angle_of(actual else 0)}deg"
    />
    <circle class="hub" r="5"/>
    <text class="unit" y="54">"marks"</text>
  </svg>
}

view Tick(marks: Int) {
  live angle = angle_of(marks)

  <g transform="rotate({@angle})">
    <path class="tick" d="M0 -63v{if marks % 10 == 0 { 9 } else { 4 }}"/>
    if marks % 20 == 0 {
      <text transform="translate(0 -43) rotate({-@angle})" dy="0.35em">{words.plain(marks)}</text>
    }
  </g>
}
