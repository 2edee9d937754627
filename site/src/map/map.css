.map { position: relative; width: 100cqw; overflow: hidden; user-select: none; --water: #93c5d6 }
svg { display: block; width: 100% }

.season-spring { --grass: #cfe0ac; --leaves-0: #8dba74; --leaves-1: #a5c77e; --leaves-2: #f0c3cb }
.season-summer { --grass: #c2d694; --leaves-0: #6a9f5f; --leaves-1: #7fae63; --leaves-2: #5b9162 }
.season-autumn { --grass: #ded5a0; --leaves-0: #d69a4c; --leaves-1: #c4744a; --leaves-2: #a9a55a }

.season-winter {
  --grass: #e2eaed; --leaves-0: #b7c9cc; --leaves-1: #93b1a8; --leaves-2: #c5d2dc;
  --water: #b3d7e6; --roof-edge: #fff;
}

.layer { position: absolute; inset: 0 }
.moving { will-change: transform }

/* Rain and snow are a repeating picture that slides down by its own height. */
.falling { top: -240px; pointer-events: none }
.sky-rain, .sky-downpour, .sky-thaw { --puddle: #22394d }
.sky-rain .falling { background: url(/rain.svg); opacity: 0.6; animation: fall 0.9s linear infinite }

.sky-downpour .falling {
  background: url(/rain.svg), url(/rain.svg) 110px 70px #2c405a1f;
  animation: fall 0.55s linear infinite;
}

.sky-frost .falling { background: url(/snow.svg) #dcecff24; animation: fall 7s linear infinite }

@keyframes fall { to { translate: 0 240px } }
@media (prefers-reduced-motion: reduce) { .map .falling { animation: none } }
