// Labels that point out what can be dragged, until the first nudge.

pub view Hints() {
  <g class="hints">
    <text x="-770" y="-330" text-anchor="end">"Pull the tail, and let go"</text>
    <path d="M-756 -340 Q-700 -330 -646 -364"/>
    <text x="-250" y="-196" text-anchor="end">"Slide the weights"</text>
    <path d="M-236 -206 Q-160 -186 -84 -198"/>
    <text x="370" y="-130">"Stretch the feet"</text>
    <path d="M356 -140 Q290 -146 250 -112"/>
    <text class="on-clay" x="-1090" y="10">"Tilt the ramp"</text>
    <path class="on-clay" d="M-1102 0 Q-1150 2 -1158 44"/>
  </g>
}
