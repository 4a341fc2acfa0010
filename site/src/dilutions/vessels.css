svg { flex: none; width: 2.5rem; height: 4rem }

.liquid { fill: var(--tint) }
.cap { fill: var(--muted-foreground) }
.label { fill: var(--paper) }

.glass {
  fill: none;
  stroke: var(--muted-foreground);
  stroke-width: 1.3;
  stroke-linecap: round;
  stroke-linejoin: round;
}
