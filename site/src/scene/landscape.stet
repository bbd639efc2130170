// The paper landscape round the bridge, and the stonework that holds it up.
import ../rules/truss { Truss }
import ./stage

// The gap between each end of the bridge and its bank's wall.
const clearance = 24.0

pub view Backdrop() {
  <defs>
    <linearGradient id="sky" x2="0" y2="1">
      <stop class="sky-top" offset="0"/>
      <stop class="sky-bottom" offset="1"/>
    </linearGradient>
    <pattern id="stones" width="36" height="28" patternUnits="userSpaceOnUse">
      <rect class="stone" width="36" height="28"/>
      <path class="mortar" d="M0 1h36M0 15h36M9 1v14M27 15v14"/>
    </pattern>
  </defs>
  <rect width={stage.width} height={stage.height} fill="url(#sky)"/>
  <circle class="sun" cx="868" cy="64" r="30"/>
  <path class="cloud" d="M60 74a16 16 0 0 1 22-15a24 24 0 0 1 45-3a17 17 0 0 1 25 18z"/>
  <path class="cloud" d="M760 96a13 13 0 0 1 18-12a20 20 0 0 1 37-2a14 14 0 0 1 21 14z"/>
  <path class="far-hills" d="M0 330Q130 250 270 340T520 372T740 330T960 300V480H0z"/>
  <path class="near-hills" d="M0 372Q150 340 300 398T600 408T960 360V480H0z"/>
  <rect class="far-water" y={stage.water_level - 14.0} width={stage.width} height="80"/>
}

pub view River() {
  <g transform="translate(0 {stage.water_level})">
    <path class="water" d="M-80 4{"q20 -8 40 0t40 0".repeat(14)}V60H-80z"/>
  </g>
}

pub view Ground(truss: Truss) {
  live ends = stage.road_ends(truss)
  live places = stage.rest_places(truss)

  <g transform={stage.moved_to(@ends.0)}><Bank/></g>
  <g transform="{stage.moved_to(@ends.1)} scale(-1 1)"><Bank/></g>
  for i, joint in truss.joints if joint.support != :free key i {
    place = @places[i]
    <g transform={stage.moved_to(place)}>
      if place.x == @ends.0.x {
        <Ledge/>
      } else if place.x == @ends.1.x {
        <g transform="scale(-1 1)"><Ledge/></g>
      } else {
        <path class="masonry" fill="url(#stones)" d="M-34 28h68l10 300h-88z"/>
      }
    </g>
  }
}

// The left bank, with the end of the bridge at the origin.
view Bank() {
  <g transform="translate({-clearance} 0)">
    <path class="tree" d="M-40 -14l15 -44l15 44zM-92 -10l12 -34l12 34z"/>
    <path class="trunk" d="M-25 -14v10M-80 -10v8"/>
    <rect class="masonry" fill="url(#stones)" x="-140" width="140" height={stage.height}/>
    <rect class="grass" x="-140" y="-6" width="150" height="11" rx="4"/>
  </g>
}

view Ledge() {
  <path class="masonry" fill="url(#stones)" d="M{-clearance} 28H28v12L{-clearance} 76z"/>
}
