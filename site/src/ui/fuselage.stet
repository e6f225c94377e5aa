// The parts of the drawing that no refit changes. One unit of the drawing is an inch: x is the
// station, and y is the distance from the middle of the aisle, with the left side below it.
import ../aircraft { Exit, track_length }
import ../wording { describe_passage }

pub view Fuselage() {
  // The aircraft is symmetrical, so its left half is drawn twice.
  for flip in [1, -1] {
    <g transform="scale(1 {flip})">
      <path class="wing" d="M400 78 L456 112 H640 L630 78 Z"/>
      <path class="wing" d="M1140 70 L1212 116 H1244 L1226 24 Z"/>
    </g>
  }
  <path
    class="hull"
    d="M20 -79 H1090 C1160 -79 1200 -44 1250 -10 V10 C1200 44 1160 79 1090 79 H20 C-50 79 -112 34 -112 0 C-112 -34 -50 -79 20 -79 Z"
  />
  <path class="windshield" d="M-48 -40 Q-96 0 -48 40 L-38 30 Q-68 0 -38 -30 Z"/>
  for y in [-56, -24, 24, 56] {
    <line class="track" x1="0" x2={track_length} y1={y} y2={y}/>
  }
  for exit in Exit.all {
    <Passage exit={exit}/>
  }
}

view Passage(exit: Exit) {
  middle = (exit.start + exit.end) / 2

  <g class="exit">
    <title>{describe_passage(exit)}</title>
    <rect x={exit.start} y="-79" width={exit.end - exit.start} height="158"/>
    <path d="M{middle - 7} -83 h14 l-7 -9 Z M{middle - 7} 83 h14 l-7 9 Z"/>
    <text transform="translate({middle} 0) rotate(-90)">"EXIT"</text>
  </g>
}
