.tray {
  aspect-ratio: 1;
  display: grid;
  place-items: center;
  border-radius: 7%;
  background: var(--tray);
  box-shadow: inset 0 0 0 2px var(--tray-rim), inset 0 3px 14px #0002;
}

.cells { position: relative; width: 90% }
svg { display: block; width: 100%; height: auto; overflow: visible; user-select: none }
path, line { fill: none; stroke-linecap: round; stroke-linejoin: round }

.track { stroke: var(--tray-rim); stroke-width: 4 }
.spot { fill: var(--tray-spot) }
.jam { stroke: var(--jam); stroke-width: 19 }
.shine { stroke: #fff5; stroke-width: 3; stroke-dasharray: 46 30 8 90; translate: -2px -3px }
.crust { stroke: #cf8c38; stroke-width: 110 }
.sponge { stroke: #fdeab9; stroke-width: 100 }
.sponge.golden { stroke: #f6cf82 }
.cream { stroke: #fffdf8; stroke-width: 62 }
.cut { stroke: var(--knife); stroke-width: 66; filter: drop-shadow(0 3px 4px #0006) }

.letter {
  font: 700 44px var(--font-heading);
  fill: #4a2812;
  text-anchor: middle;
  dominant-baseline: central;
}

.letter.sliced { fill: #fff }

@media (prefers-reduced-motion: no-preference) {
  .letter.fresh { transform-box: fill-box; transform-origin: center; animation: land 0.25s ease-out }
}

@keyframes land { from { transform: scale(1.6); opacity: 0 } }
