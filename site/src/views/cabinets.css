.cabinet { display: grid; gap: 0.5rem; margin-bottom: 1.5rem; scroll-margin: 1rem }

h3 { margin: 0; font: 700 1.25rem var(--font-heading); overflow-wrap: anywhere }
h3 span { margin-left: 0.5rem; color: var(--muted-foreground); font-weight: normal }

.drawer {
  display: grid;
  grid-template-columns: 10.5rem minmax(0, 1fr);
  scroll-margin: 2rem 0 7rem;
  break-inside: avoid;
  print-color-adjust: exact;
}

.front {
  display: grid;
  align-content: center;
  gap: 0.45rem;
  padding: 0.75rem 1rem;
  border-radius: 6px 2px 2px 6px;
  background: linear-gradient(var(--steel), var(--steel-dark));
  color: #dcebed;
  font-size: 0.8rem;
  text-align: center;
}

.drawer-number { font-weight: 600; letter-spacing: 0.08em; text-transform: uppercase }

.plate {
  padding: 0.45rem 0.3rem;
  border: 4px solid var(--brass);
  border-radius: 3px;
  background: var(--label-card);
  box-shadow: 0 1px 3px #0008, inset 0 1px 3px #0003;
  color: var(--ink);
  font: 700 1.25rem/1.15 var(--font-heading);
  overflow-wrap: anywhere;
}

:is(.lettering-medium, .lettering-small) .front { gap: 0.3rem; padding: 0.5rem }
.lettering-medium .plate { padding-block: 0.3rem; font-size: 1rem }
.lettering-small .plate { padding-block: 0.3rem; font-size: 0.8rem }
.lettering-banner .plate { grid-column: 1 / -1; margin-block: 0.5rem 0.2rem; font-size: 1rem; text-align: center }

.load.tight { color: #ffd479; font-weight: 600 }

.tray {
  position: relative;
  display: flex;
  align-items: end;
  height: 8.25rem;
  margin-top: 1.9rem;
  margin-bottom: 0.35rem;
  background: var(--tray);
  box-shadow: 0 0.35rem var(--steel);
  user-select: none;
}

.growth {
  position: absolute;
  inset: 0 0 0 auto;
  background: repeating-linear-gradient(135deg, transparent 0 6px, var(--hatching) 6px 8px);
}

.free {
  flex: 1;
  align-self: center;
  position: relative;
  container-type: inline-size;
  overflow: hidden;
  color: var(--muted-foreground);
  font-size: 0.8rem;
  text-align: center;
  white-space: nowrap;
}

@container (width < 4.5rem) { .free span { visibility: hidden } }

.spine {
  position: relative;
  flex: none;
  display: flex;
  justify-content: center;
  align-items: start;
  min-width: 0;
  height: 96%;
  padding: 0;
  border: 0;
  container-type: inline-size;
  border-radius: 3px 3px 0 0;
  background: var(--tint);
  box-shadow: inset -1px 0 var(--tint-edge), inset 0 3px var(--tint-edge);
  color: var(--ink);
  font-weight: normal;
  cursor: pointer;
  transition: translate 0.15s;
}

.spine span {
  flex: none;
  text-align: start;
  height: calc(100% - 0.7rem);
  margin-top: 0.4rem;
  overflow: hidden;
  font-size: 0.78rem;
  line-height: 1.3;
  text-overflow: ellipsis;
  white-space: nowrap;
  writing-mode: vertical-rl;
  rotate: 180deg;
}

@container (width < 12px) { .spine span { visibility: hidden } }

.divider {
  --divider: var(--pressboard);
  position: absolute;
  top: -1.7rem;
  bottom: 0;
  border-left: 3px solid var(--divider);
  pointer-events: none;
}

.divider.begins-drawer { --divider: var(--primary-text) }

.tab {
  display: flex;
  align-items: center;
  gap: 0.15rem;
  width: fit-content;
  max-width: 100%;
  height: 1.55rem;
  min-height: 0;
  padding: 0 0.55rem 0 0.2rem;
  overflow: hidden;
  border: 0;
  border-radius: 0 7px 2px 0;
  background: var(--divider);
  color: var(--background);
  font: 700 0.95rem/1.55rem var(--font-heading);
  white-space: nowrap;
  pointer-events: auto;
  cursor: grab;
  touch-action: none;
}

.tab span { overflow: hidden; text-overflow: ellipsis }
.tab :global(svg) { flex: none; width: 0.85rem; height: 0.85rem; fill: currentColor }
.divider.pinned { --divider: var(--pin) }
.tab[aria-pressed="true"] { outline: 3px solid var(--foreground); outline-offset: 1px }

.spine:hover { translate: 0 -3px }
.spine.picked { z-index: 1; outline: 3px solid var(--foreground); outline-offset: -2px; font-weight: 700 }

.divider.lifted { opacity: 0.3 }
.cabinets.dragging, .cabinets.dragging * { cursor: grabbing }

.marker {
  --verdict: var(--foreground);
  position: absolute;
  z-index: 3;
  top: -1.7rem;
  bottom: 0;
  width: 4px;
  margin-left: -1px;
  background: var(--verdict);
  pointer-events: none;
}

.marker.refused { --verdict: var(--pin) }

.marker p {
  position: absolute;
  bottom: calc(100% - 1.55rem);
  left: 0;
  width: max-content;
  max-width: min(26rem, 45vw);
  margin: 0;
  padding: 0.15rem 0.6rem;
  border-radius: 4px;
  background: var(--verdict);
  color: var(--background);
  font-size: 0.85rem;
  font-weight: 600;
}

.marker.near-the-back p { left: auto; right: 0 }

@media (width < 44rem) {
  .drawer { grid-template-columns: minmax(0, 1fr) }
  .front { grid-template-columns: auto 1fr auto; align-items: center; gap: 0.75rem; padding: 0.4rem 0.75rem; border-radius: 6px }
  .plate { padding: 0.15rem; font-size: 1.05rem }
  .load { grid-column: -2 }
  :is(.lettering-medium, .lettering-small) .plate { grid-area: 2 / 1 / auto / -1 }
  .lettering-banner .plate { font-size: 0.8rem }
}
