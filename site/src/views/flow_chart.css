.chart { display: grid; grid-template-columns: auto minmax(0, 1fr); align-content: start; align-items: center; gap: 0 0.6rem; margin: 0 }

.side { grid-column: 1; color: var(--muted-foreground); font-size: 0.75rem; letter-spacing: 0.08em; text-transform: uppercase }

svg { grid-column: 2; display: block; width: 100%; height: 7rem }

.ribbon { fill: oklch(74% 0.12 var(--hue)); opacity: 0.68; transition: opacity 0.15s, d 0.5s }
.ribbon:hover { opacity: 1 }
.ribbon.dimmed { opacity: 0.08 }

.slots { display: flex }

.slot { flex: none; width: var(--slot); container-type: inline-size }
.slot.begins-cabinet { box-shadow: -1px 0 var(--foreground), inset 1px 0 var(--foreground) }

.box {
  display: grid;
  align-content: center;
  justify-content: stretch;
  gap: 0;
  width: 92%;
  min-width: 0;
  height: 2.5rem;
  margin-inline: 4%;
  padding: 0;
  overflow: hidden;
  border: 0;
  border-radius: 4px;
  background: var(--tint);
  color: var(--ink);
  line-height: 1.15;
  text-align: center;
  white-space: nowrap;
}

.box.new { background: var(--steel); color: white }
.box small { color: inherit; font-size: 0.7rem; opacity: 0.8 }
.box b { overflow: hidden; font: 700 0.95rem var(--font-heading); text-overflow: ellipsis }

@container (width < 44px) { .box b { display: none } }
@container (width < 16px) { .box small { display: none } }

@media (width < 44rem) {
  .side { font-size: 0.6rem; rotate: -90deg; width: 2.6rem; margin-inline: -1rem; text-align: center }
}
