// Shows a newcomer where to take hold of the ship.

pub view Hint() {
  <g class="hint" aria-hidden="true">
    <path d="M 96 -132 A 168 168 0 0 1 160 -52 m -9 -6 l 9 6 l 2 -11"/>
    <text x="140" y="-108">"Drag it over"</text>
  </g>
}
