/* The map keeps the colors of a paper plan, in dark mode too. */
:root {
  --paper: #f3f1ea;
  --ink: #22313a;
  --alarm: #d0182b;
  --stranded: #f6e3b4;
  --green-roof: #27793c;
  --permeable: #cdeeae;
}

[data-paint=new_roof], [data-paint=green_roof], .swatch[data-kind=building] { --paint: #d9774e }
[data-paint=rebuilt] { --paint: #e6b09a }
[data-paint=new_paving], [data-paint=permeable], .swatch[data-kind=paving] { --paint: #85858f }
[data-paint=repaved] { --paint: #b3b2b6 }
[data-paint=dug], .swatch:is([data-kind=pond], [data-kind=ditch]) { --paint: #2f8fd0 }
[data-paint=water], .swatch:is([data-kind=existing_pond], [data-kind=existing_ditch]) { --paint: #93c9e8 }
[data-paint=filled], .swatch[data-kind=fill] { --paint: #b98d4f }
[data-paint=roof], .swatch[data-kind=existing_roof] { --paint: #a3978a }
[data-paint=paving], .swatch[data-kind=existing_paving] { --paint: #d8d4cb }
[data-paint=bank], .bank { --paint: #8fb56f }
[data-paint=strip], .strip { --paint: #f2d647 }

.map-frame { position: relative; flex: 1; min-height: 0; background: var(--paper); color: var(--ink) }
#map { position: absolute; inset: 0; width: 100%; height: 100%; touch-action: none; user-select: none; outline-offset: -2px; outline-color: #0b57d066 }

.drawing { fill-rule: evenodd; stroke-linejoin: round; pointer-events: none }
.drawing .tint-0 { fill: #dfeac6 }
.drawing .tint-1 { fill: #cfe3c4 }
.drawing .tint-2 { fill: #c6e0d0 }
.drawing .tint-3 { fill: #e9e8c2 }

/* A hairline of the same paint hides the seams between patches. */
.drawing .surface { fill: var(--paint); stroke: var(--paint); stroke-width: 1px; vector-effect: non-scaling-stroke }
.drawing .surface[data-paint=stranded] { fill: url(#stranded); stroke: none }
.hatch rect { fill: var(--stranded) }
.hatch rect + rect { fill: #6fb2dc }
.drawing .surface[data-paint=green_roof] { fill: url(#green-roof); stroke: none }
.drawing .surface[data-paint=permeable] { fill: url(#permeable); stroke: none }
#green-roof { fill: var(--green-roof) }
#permeable { fill: var(--permeable) }

.drawing :is(.bank, .strip, .blocked) { fill: none; stroke: var(--paint); clip-path: url(#areas) }
.drawing .strip { opacity: 0.4 }
.drawing .blocked { --paint: var(--alarm); clip-path: url(#obstacles) }

.outline, .culvert *, .gap path { fill: none; stroke: var(--ink); vector-effect: non-scaling-stroke }
.outline[data-kind^=existing] { stroke-opacity: 0.28; stroke-width: 0.75px }
.outline[data-kind=area] { stroke: #6b3fa0; stroke-width: 1.5px; stroke-dasharray: 9 4 2 4 }
.outline[data-kind=building] { stroke: #7c3318; stroke-width: 1.25px }
.outline[data-kind=paving] { stroke: #4c4c56 }
.outline:is([data-kind=pond], [data-kind=ditch]) { stroke: #135a8c; stroke-width: 1.25px }
.outline[data-kind=fill] { stroke: #7a5620; stroke-dasharray: 4 3 }
.culvert path { stroke: #0d456e; stroke-width: 2.5px; stroke-dasharray: 5 3 }
.culvert circle { fill: white; stroke: #0d456e; stroke-width: 1.5px }
.culvert[data-kind=existing_culvert] { opacity: 0.6 }

.drawing text { font-size: 11px; fill: var(--ink); text-anchor: middle; paint-order: stroke }
.drawing .name { font-weight: 600; stroke: #ffffffb0; stroke-width: 2.5px }
.drawing .name[data-kind^=existing] { font-weight: 400; font-style: italic; stroke: none }
.drawing .area-label text { fill: #4d2a7a; stroke: #ffffffd0; stroke-width: 3px }
.drawing .area-label text:first-child { font-size: 13px; font-weight: 700; letter-spacing: 0.06em; text-transform: uppercase }
.drawing .area-label.short text:first-child { fill: var(--alarm) }
.gap path { stroke: var(--alarm); stroke-width: 2px }
.drawing .gap text { fill: var(--alarm); font-weight: 700; text-anchor: start; stroke: white; stroke-width: 3px }

.scale-bar {
  position: absolute; left: 14px; bottom: 10px; pointer-events: none;
  border: solid var(--ink); border-width: 0 1.5px 1.5px; font-size: 11px; text-align: center; background: #ffffffb0;
}

.key { display: flex; flex-wrap: wrap; gap: 3px 14px; margin: 0; padding: 8px 14px; list-style: none; font-size: 12px }
.key li { display: flex; align-items: center; gap: 5px; margin: 0; color: var(--muted-foreground) }
.swatch { flex: none; width: 12px; height: 12px; border-radius: 3px; background: var(--paint); box-shadow: inset 0 0 0 1px #0002; print-color-adjust: exact }
.swatch[data-paint=stranded] { background: repeating-linear-gradient(135deg, var(--stranded) 0 3px, #6fb2dc 3px 5px) }
.swatch[data-paint=green_roof] { background: repeating-linear-gradient(45deg, var(--green-roof) 0 3px, var(--paint) 3px 4.25px) }
.swatch[data-paint=permeable] { background: conic-gradient(at 3px 3px, var(--paint) 75%, var(--permeable) 0) 0 0 / 4.5px 4.5px }
.swatch[data-kind$=culvert] { height: 4px; border-radius: 0; background: repeating-linear-gradient(90deg, #2f8fd0 0 5px, transparent 5px 7px); box-shadow: none }
.swatch[data-kind=area] { border: 1.5px dashed #9266c9; background: #dfeac6; box-shadow: none }

.hint { display: flex; align-items: center; justify-content: space-between; gap: 10px; height: 44px; padding: 0 14px; font-size: 13px; line-height: 1.2; color: var(--muted-foreground) }
.hint button { flex: none }

#map { cursor: grab }
#map.has-tool { cursor: crosshair }
.overlay * { stroke: #0b57d0; stroke-width: 2px; vector-effect: non-scaling-stroke }
.overlay .selection { fill: none }
.overlay .sketch { fill: #0b57d022; fill-rule: evenodd; stroke-dasharray: 5 3 }
.overlay circle { fill: white }
.overlay .midpoint { fill: #0b57d0; stroke: white; stroke-width: 3px }
.overlay .aim { fill: none }
.overlay .dimensions { fill: #0b57d0; stroke: white; stroke-width: 3px; paint-order: stroke; font-size: 12px; font-weight: 700 }
