.gate { display: block; width: 100%; height: auto; background: var(--secondary); --steel: #59524b }
.heaps { fill: var(--input); opacity: .25 }
.road, .steel { fill: var(--steel) }
.rubble { fill: #a39d94 }
.bricks { fill: #b0563a }
.paint { fill: #f58220 }
.ribs { stroke: #c9620c; stroke-width: 3; stroke-linecap: round }
.glass { fill: #f3efe8 }

.arm { transform-origin: 267px 80.5px }
.arm rect { fill: #fff; stroke: var(--steel) }
.arm path { stroke: #d3302a; stroke-width: 6; stroke-dasharray: 10 }
.raised .arm { rotate: 58deg }
.raised .truck { translate: 44px }

.sign rect { fill: var(--card); stroke: var(--input) }
.sign text { fill: var(--muted-foreground); font-size: 11px; font-weight: 700; text-anchor: middle; text-transform: uppercase }
.lit rect { fill: var(--ink); stroke: var(--ink) }
.lit text { fill: var(--background) }

@media (prefers-reduced-motion: no-preference) {
  .arm { transition: rotate .5s }
  .truck { transition: translate .7s }
}
