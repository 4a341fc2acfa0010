@import "stet/look";

@palette { color: #0d6b66; gray: warm }

:root {
  --radius: 8px;
  --font-heading: "Iowan Old Style", "Palatino Linotype", Charter, "Bitstream Charter", Georgia, serif;
  --desk: light-dark(#f6f4ee, #141413);
  --paper: light-dark(#ffffff, #1e1e1c);
  --band: light-dark(#0c3f3d, #0b2b2a);
}

body { background: var(--desk) }

.hint { margin: 0; font-size: 0.85rem; color: var(--muted-foreground) }

input:user-invalid { border-color: var(--destructive) }

/* A chemical's color. */
[data-tint="clear"] { --tint: #7fb8c9 }
[data-tint="blue"] { --tint: #3b78dd }
[data-tint="green"] { --tint: #3fa46a }
[data-tint="yellow"] { --tint: #dfc043 }
[data-tint="amber"] { --tint: #c97a26 }
[data-tint="red"] { --tint: #d2504a }
[data-tint="pink"] { --tint: #e483b0 }
[data-tint="violet"] { --tint: #9565cc }

.drop {
  display: inline-block;
  flex: none;
  width: 0.65em;
  height: 0.65em;
  margin-inline-end: 0.55em;
  border-radius: 0 50% 50%;
  rotate: 45deg;
  background: var(--tint);
  print-color-adjust: exact;
}

/* The line above a tab's content, with a sentence about it and its buttons. */
.lead { display: flex; flex-wrap: wrap; align-items: center; gap: 0.5rem; margin-bottom: 1rem }
.lead > p { flex: 1 1 18rem; margin: 0; color: var(--muted-foreground) }

.paper {
  background: var(--paper);
  border: 1px solid var(--border);
  border-radius: 12px;
}

.paper tr { --row-background: var(--paper) }
.paper th { background: var(--paper) }

@media print {
  :root { color-scheme: light; --desk: #fff; --paper: #fff }
  .screen-only, .lead { display: none !important }
  .paper { border: 0; border-radius: 0 }
}
