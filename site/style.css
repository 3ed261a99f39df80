@import "stet/look";
@import "./styles/map.css";
@import "./styles/panels.css";
@import "./styles/sheet.css";

@palette { color: #0f6a8b }

:root { --font-size: 14px; --radius: 7px; --spacing: 3.5px }

@media screen {
  .app { display: flex; flex-direction: column; height: 100dvh }
}

.top { display: flex; align-items: center; gap: 6px; padding: 7px 14px; border-bottom: 1px solid var(--border) }
.top h1 { display: flex; align-items: center; gap: 9px; margin: 0 14px 0 0; font-size: 16px; white-space: nowrap }
.top .push { margin-left: auto }
.top h1 svg { box-sizing: content-box; padding: 6px; border-radius: 8px; background: #0f6a8b; color: white }

.workspace { flex: 1; display: grid; grid-template-columns: 272px minmax(0, 1fr) 350px; min-height: 0 }
.center { display: flex; flex-direction: column; min-width: 0; min-height: 0 }
.results { display: flex; flex-direction: column; min-height: 0; border-left: 1px solid var(--border) }
.panel { flex: 1; display: flex; flex-direction: column; gap: 10px; margin: 0; padding: 12px 14px; overflow-y: auto }
.left { min-height: 0; overflow-y: auto; border-right: 1px solid var(--border) }

.top .title { flex: 0 1 320px; min-width: 0; border-color: transparent; background: none; box-shadow: none; text-overflow: ellipsis }
.top .title:is(:hover, :focus) { border-color: var(--input) }

.help { width: min(620px, 100vw - 24px); max-width: none }
.help header { display: flex; align-items: center; justify-content: space-between }
.help li { margin: 4px 0 }

/* The plan's title needs the room more than the page's name does. */
@media screen and (width < 1240px) {
  .top h1 span { position: absolute; clip-path: inset(50%) }
}

/* On a tablet the panels go under the map, and on a phone under each other. */
@media screen and (width < 1040px) {
  .app { height: auto; min-height: 100dvh }
  .top { flex-wrap: wrap }
  .top .title { flex: 1 1 120px }
  .workspace { grid-template-columns: repeat(auto-fit, minmax(min(340px, 100%), 1fr)); align-content: start }
  .center { grid-area: 1 / 1 / 2 / -1 }
  .center .map-frame { flex: none; height: min(62dvh, 90vw) }
  .left, .results { border: 0; border-top: 1px solid var(--border) }
  .shapes ul { columns: 2 }
}

@media screen and (width < 640px) {
  .top { justify-content: space-between; gap: 4px 0 }
  .top h1 { margin-right: 4px }
  .top .title { flex-basis: calc(100% - 180px) }
  .top h1, .top .title, .top .title ~ .primary { order: -1 }
  .top .title + .push { margin-left: 0 }
  .top button { padding-inline: 8px }
  .center .hint { height: 56px }
  .center .key { flex-wrap: nowrap; overflow-x: auto; white-space: nowrap }
}
