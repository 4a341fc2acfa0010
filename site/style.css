@import "stet/look";

@palette { color: #0d6b66; gray: warm }

:root {
  --radius: 8px;
  --font-heading: "Iowan Old Style", "Palatino Linotype", Charter, "Bitstream Charter", Georgia, serif;
  --desk: light-dark(#f6f4ee, #141413);
  --paper: light-dark(#ffffff, #1e1e1c);
  --band: light-dark(#0c3f3d, #0b2b2a);
}

body { background: var(--desk) }

.hint { margin: 0; font-size: 0.85rem; color: var(--muted-foreground) }

input:invalid { border-color: var(--destructive) }

@media print {
  body { background: none }
}
