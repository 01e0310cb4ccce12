@import "stet/look";

@palette { color: #b0431c; gray: warm }

/* There's no green here on purpose, since it would read as approval. */
:root {
  --font-heading: "Iowan Old Style", "Palatino Linotype", Palatino, Georgia, "Liberation Serif", serif;

  --desk: light-dark(#f3eee4, #151311);
  --paper: light-dark(#fdfaf2, #201d19);
  --halo: light-dark(#fdfaf299, #201d1999);
  --earth: light-dark(#efe5d1, #2d261d);
  --ink: light-dark(#362d24, #ece3d4);
  --timber: light-dark(#e6c795, #8d7148);
  --timber-edge: light-dark(#7d6038, #c4a673);
  --heartwood: light-dark(#cfa564, #6f5532);
  --plaster: light-dark(#f4eddf, #4c4439);
  --stone: light-dark(#c5ccd2, #4a5661);
  --fresh: light-dark(#cfdefa, #2f4775);
  --chosen: light-dark(#2459c4, #8fb4ff);

  --traveling: #f4b63f;
  --on-traveling: #3a2703;
  --flow: light-dark(#d2551f, #f0793f);
  --carried: light-dark(#a63a12, #ffa274);
  --settled: light-dark(#38526a, #a4c1dc);
  --halted: light-dark(#b3123a, #ff8098);
}

@media print {
  :root { color-scheme: light }
}

@media screen {
  body { background: var(--desk) }
}

h2 { font-size: 1.4rem; line-height: 1.2 }
h3 { margin-top: 0.4rem; font-family: var(--font-sans); font-size: 0.9rem }
.stack { --gap: 0.7rem }

/* A list with a name on the left of each row, and a figure on the right. */
.figures { display: grid; gap: 0.35rem; margin: 0; padding: 0; list-style: none }
.figures > li { display: flex; align-items: center; justify-content: space-between; gap: 0.75rem; margin: 0 }
.figures b { font-variant-numeric: tabular-nums; white-space: nowrap }
