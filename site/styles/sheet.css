.sheet { display: block; color: var(--foreground); background: white; font-size: 13px; print-color-adjust: exact }
.sheet > * + * { margin: 16px 0 0 }
.sheet h2 { margin: 0; font-size: 24px; overflow-wrap: anywhere }
.sheet h3 { margin: 0; font-size: 15px }
.sheet > header p { margin: 2px 0 0; color: var(--muted-foreground) }
.sheet .verdict { margin-top: 16px; border-radius: var(--radius) }
.sheet-findings { padding-left: 20px }
.sheet-findings li { margin: 3px 0 }

.sheet figure { break-inside: avoid }
.sheet figure > svg { display: block; width: 100%; border-radius: var(--radius); background: var(--paper) }
.sheet figcaption { margin: 0 0 6px; color: var(--foreground); text-align: left }
.sheet .key { padding: 8px 0 0; font-size: 11px }
.sheet-scale { font-size: 11px; fill: var(--ink) }
.sheet-scale text { stroke: var(--paper); stroke-width: 3px; paint-order: stroke }
.sheet-scale path { fill: none; stroke: var(--ink); stroke-width: 1.5 }

.sheet section { display: grid; grid-template-columns: minmax(0, 1fr); gap: 6px; margin-top: 24px }
.sheet section > p { margin: 0; color: var(--muted-foreground) }
.sheet :is(th, td) { height: auto; padding-block: 5px; font-size: 13px; white-space: normal }

.ledger, .method { break-inside: avoid }
.ledger header { display: flex; flex-wrap: wrap; align-items: baseline; gap: 2px 10px; color: var(--muted-foreground) }
.ledger h3 { color: var(--foreground) }
.ledger .badge { margin-left: auto; font-size: 13px; font-weight: 650 }
.ledger th:first-child { width: 22% }
.ledger th:nth-child(n + 3) { width: 19% }
.ledger tbody tr:last-child td { font-weight: 700 }
.schedule td:nth-child(3) { white-space: nowrap }

@media screen {
  .desk { flex: 1; min-height: 0; padding: 24px 0; overflow-y: auto; background: var(--muted) }
  .sheet { max-width: 800px; margin: 0 auto; padding: clamp(14px, 5vw, 48px); box-shadow: 0 1px 8px #0002 }
}

@media print {
  .top { display: none !important }
}

@page { size: A4; margin: 16mm }
