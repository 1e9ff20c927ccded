// The sky and the sea. Both reach far past the scene's edges, to fill a frame of any shape.

pub view Sky() {
  <defs>
    <linearGradient id="sky" gradientUnits="userSpaceOnUse" x1="0" y1="-240" x2="0" y2="0">
      <stop class="zenith" offset="0"/>
      <stop class="horizon" offset="1"/>
    </linearGradient>
  </defs>
  <rect x="-2000" y="-1000" width="4000" height="1000" fill="url(#sky)"/>
  <path
    class="cloud"
    d="M 226 -158 a 13 13 0 0 1 17 -15 a 21 21 0 0 1 40 -4 a 15 15 0 0 1 23 19 Z"
  />
  <path
    class="cloud"
    d="M -330 -72 a 10 10 0 0 1 13 -11 a 16 16 0 0 1 30 -3 a 11 11 0 0 1 18 14 Z"
  />
  <path
    class="land"
    d="M -900 0 V -30 Q -600 -70 -420 -32 Q -380 -20 -330 -22 Q -270 -22 -230 0 Z"
  />
  <path
    class="land"
    d="M 230 0 q 22 -14 52 -15 l 3 -30 h -2 l 6 -8 l 6 8 h -2 l 3 29 Q 520 -44 900 -20 V 0 Z"
  />
}

pub view Sea() {
  <defs>
    <linearGradient id="sea" gradientUnits="userSpaceOnUse" x1="0" y1="0" x2="0" y2="200">
      <stop class="shallows" offset="0"/>
      <stop class="deeps" offset="1"/>
    </linearGradient>
    <pattern id="ripples" width="230" height="84" patternUnits="userSpaceOnUse">
      <path class="ripple" d="M 20 18 q 7 -5 14 0 t 14 0 t 14 0 M 150 58 q 6 -4 12 0 t 12 0"/>
    </pattern>
  </defs>
  <rect x="-2000" width="4000" height="1000" fill="url(#sea)"/>
  <rect x="-2000" width="4000" height="1000" fill="url(#ripples)"/>
}

pub view Bubbles() {
  for bubble in 0..9 {
    <circle
      class="bubble"
      cx={bubble * 27 - 108}
      cy="60"
      r={2 + bubble * 5 % 3}
      style.animation-delay="{bubble * 7 % 9 * 250}ms"
    />
  }
}
