.caption {
  pointer-events: none;
  paint-order: stroke;
  stroke: var(--halo);
  stroke-width: 2;
  stroke-linejoin: round;
}

/* The sizes are set in drawing/lettering.stet, which measures the labels by them. */
.name { font-size: var(--name-size); fill: var(--ink) }
.reading { font-size: var(--reading-size); fill: var(--muted-foreground) }

.carried { fill: var(--carried); font-weight: 700 }
.settled { fill: var(--settled); font-weight: 700 }
.change { fill: var(--ink); font-size: var(--change-size) }
.change.more { fill: var(--halted); font-weight: 700 }
.halted { fill: var(--halted); font-weight: 700 }
.gone { font-style: italic }

@media screen and (max-width: 40rem) {
  .name { font-size: var(--name-size-on-phone) }
  .reading { font-size: var(--reading-size-on-phone) }
  .change { font-size: var(--change-size-on-phone) }
}
