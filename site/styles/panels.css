:root {
  --good: light-dark(#17693a, #7fd6a0);
  --bad: light-dark(#b3162a, #ff9aa2);
}

.verdict { display: flex; align-items: center; gap: 9px; margin: 0; padding: 13px 14px; font-size: 16px; font-weight: 650; background: var(--muted) }
.verdict.fails { color: var(--bad); background: color-mix(in srgb, var(--bad) 10%, transparent) }
.verdict.passes { color: var(--good); background: color-mix(in srgb, var(--good) 12%, transparent) }

.account { flex: none; margin: 0; padding: 0; border: 1px solid var(--border); border-radius: var(--radius); background: var(--card) }
.account.short { border-color: color-mix(in srgb, var(--bad) 55%, transparent) }
.account summary { display: grid; grid-template-columns: minmax(0, 1fr) auto auto; align-items: center; gap: 4px 8px; margin: 0; padding: 10px 12px; font-weight: 400 }
.account summary::after { grid-area: 1 / 3 }
.account h3 { margin: 0 0 2px; font-size: 14px; overflow-wrap: anywhere }
.account > p { margin: 0; padding: 8px 12px 10px; font-size: 12.5px; color: var(--muted-foreground) }

.bar { grid-column: 1 / -1; display: grid; grid-template-columns: 58px 1fr minmax(76px, auto); align-items: center; gap: 6px; font-size: 12.5px; color: var(--muted-foreground) }
.bar .track { height: 8px; border-radius: 4px; background: var(--muted) }
.bar .track span { display: block; height: 100%; border-radius: 4px; background: #d9774e }
.bar.provided .track span { background: #2f8fd0 }
.bar .amount, .working dd { color: var(--foreground); text-align: right; font-variant-numeric: tabular-nums; white-space: nowrap }

.working { display: block; margin: 0 12px; font-size: 13px }
.working div { display: flex; justify-content: space-between; gap: 8px; padding: 5px 0; border-top: 1px solid var(--border) }
.working dt { color: var(--foreground) }
.working small { display: block; color: var(--muted-foreground) }
.working dd { margin: 0 }

.findings { display: grid; gap: 9px; margin: 4px 0 0; padding: 0; list-style: none; font-size: 13px; line-height: 1.4 }
.findings li { display: flex; gap: 8px; margin: 0; overflow-wrap: anywhere }
.findings svg { flex: none; margin-top: 2px; color: light-dark(#9a6700, #f0c35c) }
.findings .problem svg { color: var(--bad) }

.left [role=tablist] { position: sticky; top: 0; z-index: 1; margin: 0; padding: 4px 14px 0; background: var(--background) }
.toolbox { display: grid; grid-template-columns: minmax(0, 1fr); gap: 16px; margin: 0; padding: 12px 14px }
.toolbox h2 { margin: 0; font-size: 12px; font-weight: 650; letter-spacing: 0.04em; text-transform: uppercase; color: var(--muted-foreground) }
.tools { display: grid; grid-template-columns: 1fr 1fr; gap: 6px }
.tools button { justify-content: start; gap: 7px; height: auto; min-height: 38px; padding: 3px 9px; font-size: 13px; line-height: 1.15; text-align: left; white-space: normal }
.tools button[aria-pressed=true] { background: var(--primary); color: var(--primary-foreground) }

.shapes ul { margin: 6px -6px 0; padding: 0; list-style: none }
.shapes li { margin: 0 }
.shapes button { display: flex; align-items: center; justify-content: start; text-align: left; gap: 9px; width: 100%; padding: 5px 6px; border-radius: var(--radius); overflow-wrap: anywhere; white-space: normal }
.shapes button:hover { background: var(--muted) }

.inspector { display: grid; grid-template-columns: minmax(0, 1fr); gap: 10px }
.inspector header { display: flex; align-items: center; gap: 8px; margin-bottom: -6px }
.inspector header button { margin-left: auto }
.inspector > input { font-weight: 600 }
.inspector .working { margin: 0 }
.inspector .working div:first-child { border: 0 }
.inspector .total { font-weight: 650 }
.actions { display: flex; justify-content: space-between }
.fields { display: grid; grid-template-columns: repeat(auto-fit, minmax(var(--field-width, 100px), 1fr)); gap: 8px }
.fields label { margin: 0; gap: 2px; font-size: 12.5px; font-weight: 400 }
.fields :is(input, select) { width: 100%; min-width: 0 }
.findings button { flex: 1; height: auto; font: inherit; text-align: left; white-space: normal }
.findings button:hover { text-decoration: underline }

.fields.three { grid-template-columns: repeat(3, minmax(0, 1fr)); align-items: end }
.group { display: grid; gap: 6px }
.toolbox p { margin: 0; font-size: 12.5px }
.group > p:not(.warning) { color: var(--muted-foreground) }
.cross-section { width: 100%; margin-top: 2px; font-size: 9.5px; fill: var(--muted-foreground) }
.cross-section .soil { fill: #d9c9a8; fill-rule: evenodd }
.cross-section .water { fill: #93c9e8 }
.cross-section .storage { fill: #2f8fd0 }
.cross-section .strips { stroke: #e5bf14; stroke-width: 3px }
.cross-section .slope { fill: #4a3c1e }

/* Only the lists scroll, so that a refusal and the buttons stay in view. */
.import[open] { display: flex; flex-direction: column; gap: 12px; width: min(560px, 100vw - 24px); max-width: none }
.import > * { flex: none; margin: 0; overflow-wrap: anywhere }
.import fieldset { display: flex; flex-flow: row wrap; gap: 6px 18px; padding: 0; border: 0 }
.import fieldset small { flex-basis: 100%; color: var(--muted-foreground) }
.import .contents { flex: 0 1 auto; min-height: 64px; overflow-y: auto; font-size: 13px }
.import .counts { margin: 0 }
.import dt { display: flex; align-items: center; gap: 8px }
.import h3 { margin: 12px 0 0; font-size: 14px }
.import ul { margin: 6px 0 0; padding-left: 18px }
.import li { margin: 2px 0 }
.import footer { display: flex; justify-content: end; gap: 8px }

.question[open] { display: grid; grid-template-columns: minmax(0, 1fr); gap: 12px; width: min(460px, 100vw - 24px); max-width: none }
.question > * { margin: 0; overflow-wrap: anywhere }
.question footer { display: flex; flex-wrap: wrap; justify-content: end; gap: 8px }
