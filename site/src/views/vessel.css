.walls { fill: light-dark(#fff, #8495a8); stroke: light-dark(#9fb0bd, #5d6f84); stroke-linejoin: round }
.roof, .rigging { fill: none; stroke: light-dark(#6c8091, #9fb0c2); stroke-width: 2; stroke-linecap: round }
.roof { stroke-width: 3.5 }
.window { fill: light-dark(#a8cde0, #f4d88a) }
.funnel { fill: light-dark(#8ea2b1, #56687d) }
.pennant { fill: #e2563b }

.interior { fill: var(--interior, light-dark(#fffaf0, #222f40)) }
.plating { fill: none; stroke: var(--steel); stroke-width: 3.5; stroke-linejoin: round }
.floor { stroke: var(--steel); stroke-width: 1; opacity: 0.5 }

.pipe { stroke: var(--steel); stroke-width: 4 }
.mouth { fill: var(--halo); stroke: var(--steel); stroke-width: 2 }
.flooding .mouth { fill: var(--flooding); stroke: var(--halo) }
.alarm { fill: var(--halo); fill-opacity: 0.6; stroke: var(--flooding); stroke-width: 2.5 }

.ballast { fill: var(--ballast) }

.pool { fill: var(--tank); opacity: 0.9 }
.pool.ice { fill: light-dark(#f2fdff, #bfe3ee); stroke: light-dark(#7ccbd9, #fff); stroke-width: 2 }
.compartment { fill: none; stroke: var(--steel); stroke-width: 1.5; stroke-linejoin: round }

.scissors { fill: none; stroke: var(--steel); stroke-width: 1.5; stroke-linejoin: round; opacity: 0.35 }
.crate { fill: var(--cargo); stroke: #8a5a12 }
.rib { stroke: #8a5a12; opacity: 0.35 }
.platform { stroke: var(--steel); stroke-width: 2.5; stroke-linecap: round }

.plan { fill: none; stroke: var(--guess); stroke-width: 1.8; stroke-dasharray: 4 3 }

/* The change that a question makes is shown in passing, while the ship is pulled over. */
:global(.hauled) .cargo { transition: transform 0.6s }
:global(.hauled) .scissors { transition: d 0.6s }
