.knob { cursor: move }
.reach { fill: transparent }
.knob:hover .reach { fill: #e2563b30 }
.face { fill: #d9482b; stroke: #fff; stroke-width: 1.5 }
path { fill: #fff }
