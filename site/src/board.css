#pillow {
  display: block;
  width: 100%;
  scroll-margin-top: 1.5rem;
  user-select: none;
  -webkit-user-select: none;
  border-radius: 5%;
  background: #1a2750;
  outline: 4px solid #1a2750;
  outline-offset: -1px;
  box-shadow: 0 0 0 5px #c9a45c, 0 18px 36px -8px #3a2a1680;
}

.route {
  fill: none;
  stroke: #b9c8f0;
  stroke-opacity: 0.2;
  stroke-width: 2;
  stroke-dasharray: 0 8;
  stroke-linecap: round;
}

.route.current { stroke: #fff; stroke-opacity: 0.75; stroke-width: 3.5; stroke-dasharray: 0 11; }
.pinhole { fill: #0d1630; }
.eyelets { fill: #0d1630; stroke-width: 2.5; }

.ring { fill: none; stroke: var(--under); stroke-width: 2; }
.ring.raised { fill: var(--over); fill-opacity: 0.45; stroke: var(--over); stroke-width: 3; }

/* Otherwise a piece that's brought back would ring its pins, or pull them, all over again. */
.still :global(*) {
  animation-duration: 0s !important;
  animation-delay: 0s !important;
  transition: none !important;
}

.steerable { touch-action: none; cursor: crosshair; }

#lift-pad {
  display: none;
  padding: 1.2rem;
  border: 2px solid #c9a45c;
  border-radius: 1.2rem;
  background: #fff1c9;
  font-weight: 600;
  text-align: center;
  touch-action: none;
  user-select: none;
  -webkit-user-select: none;
}

#lift-pad.raised { background: var(--over); }
@media (pointer: coarse) { #lift-pad.needed { display: block; } }
@media (max-width: 34rem) and (max-height: 34rem) { #lift-pad { order: -2; padding: 0.5rem; } }

.unpinned :global(.loose) { stroke-width: 3; stroke-opacity: 0.7; transition: 0.6s 1.1s; }
