@import "stet/look";

@palette { color: #f5b942; gray: cool }

:root {
  color-scheme: dark;
  --font-heading: Georgia, "Liberation Serif", serif;
  --night: #0d1226;
  --dusk: #111733;
  --line: #252f57;
  --chalk: #e9e4d6;
  --faint: #9aa3c2;
  --sun: #ffd27a;
  --background: var(--night);
  --card: var(--dusk);
  --popover: var(--dusk);
  --border: var(--line);
  --foreground: var(--chalk);
  --muted-foreground: var(--faint);
}

.app {
  --secondary: #212a52;
  --accent: #2a3563;
  --muted: #1a2145;
  display: grid;
  grid-template: auto minmax(26rem, 1fr) auto auto / minmax(0, 1fr);
  min-height: 100dvh;
}

.app > header {
  display: flex;
  flex-wrap: wrap;
  align-items: center;
  gap: 0.5rem;
  padding: 0.65rem 1.25rem;
  background: var(--dusk);
  border-bottom: 1px solid var(--line);

  hgroup { margin-right: auto }
  h1 { font-size: 1.4rem; font-weight: 500; letter-spacing: 0 }
  p { margin: 0; font-size: 0.85rem; color: var(--faint) }
  strong { color: var(--chalk) }
  p span { white-space: nowrap }
}

.stage {
  position: relative;
  overflow: hidden;
  user-select: none;

  canvas { position: absolute; inset: 0; width: 100%; height: 100% }
}

dialog.paste {
  width: min(38rem, 100% - 2rem);
  max-width: none;

  .drop-zone { padding: 0; border: 0 }
  .dropping textarea { outline: 2px dashed var(--sun) }
  select { width: auto }

  textarea {
    width: 100%;
    height: 14rem;
    field-sizing: fixed;
    font-family: ui-monospace, "Liberation Mono", monospace;
  }
}

/* A town is named after its file, and that name may have no spaces to wrap at. */
dialog.replace h2 { overflow-wrap: anywhere }

.map { position: absolute }
.surface { position: absolute; inset: 0; touch-action: none; cursor: grab; outline-offset: -2px }
.surface.drawing { cursor: crosshair }

.cross {
  position: absolute;
  width: 21px;
  translate: -50% -50%;
  stroke: var(--sun);
  stroke-width: 2;
  filter: drop-shadow(0 0 2px var(--night));
  pointer-events: none;
}

.toolbar {
  position: absolute;
  top: 0.75rem;
  left: 0.75rem;
  display: flex;
  flex-direction: column;
  gap: 2px;
  padding: 3px;
  background: rgb(17 23 51 / 0.9);
  border: 1px solid var(--line);
  border-radius: 0.7rem;

  button { flex-direction: column; gap: 2px; width: 3rem; height: auto; padding: 0.4rem 0; font-size: 0.7rem }
  button[aria-pressed="true"] { background: var(--line); color: var(--sun) }
  hr { margin: 2px }
}

.stacked .toolbar {
  top: 0.25rem;
  left: 50%;
  translate: -50%;
  flex-direction: row;
  width: max-content;
  max-width: calc(100% - 0.5rem);

  button { flex: 0 1 auto; min-width: 0; min-height: 0; padding-block: 0.2rem }
  hr { display: none }
}

.hint {
  position: absolute;
  bottom: 0.5rem;
  left: 50%;
  translate: -50%;
  width: max-content;
  max-width: calc(100% - 17rem);
  margin: 0;
  padding: 0.15rem 0.7rem;
  border-radius: 1rem;
  background: rgb(13 18 38 / 0.8);
  color: var(--faint);
  font-size: 0.8rem;
  text-align: center;
  pointer-events: none;

  &.prompt { bottom: 50%; max-width: 65%; background: none; font: italic 1.15rem var(--font-heading) }
}

.readout {
  position: absolute;
  display: grid;
  translate: -50% calc(-100% - 1rem);
  margin: 0;
  padding: 0.25rem 0.6rem;
  border: 1px solid var(--line);
  border-radius: 0.5rem;
  background: var(--dusk);
  font-size: 0.8rem;
  line-height: 1.3;
  text-align: center;
  white-space: nowrap;
  pointer-events: none;

  &.below { translate: -50% 1.5rem }
  span { color: var(--faint) }
}

.horizon { position: absolute; cursor: pointer; outline-offset: -2px }

.sun {
  position: absolute;
  width: 3.5rem;
  height: 3.5rem;
  translate: -50% -50%;
  border-radius: 50%;
  cursor: grab;
  touch-action: none;
}

.held, .held .sun { cursor: grabbing }

.transport {
  display: flex;
  align-items: center;
  gap: 0.25rem 1rem;
  padding: 0.4rem 1.25rem;
  background: var(--dusk);
  border-top: 1px solid var(--line);

  button { min-width: 6rem }
  input { flex: 1; min-width: 0 }
  p { flex: 0 1 32rem; margin: 0; font: italic 1rem var(--font-heading) }
}

/* The dock's height is fixed, so that the map doesn't jump when a grid comes or goes. */
.dock {
  display: grid;
  grid-template-columns: minmax(0, 1fr) 18rem 16rem;
  height: 11.5rem;
  background: var(--dusk);
  border-top: 1px solid var(--line);
  font-size: 0.875rem;

  section {
    display: flex;
    flex-direction: column;
    gap: 0.4rem;
    padding: 0.7rem 1.25rem;
    overflow-y: auto;
  }

  section + section { border-left: 1px solid var(--line) }
  header { display: flex; min-height: 1.75rem; align-items: center; justify-content: space-between; gap: 1rem }
  h2 { margin: 0; font-size: 1.1rem; font-weight: 500; white-space: nowrap }
  p { margin: 0 }
}

.slider {
  display: flex;
  align-items: center;
  gap: 0.6rem;
  font-weight: 400;
  color: var(--faint);
  white-space: nowrap;

  b { display: inline-block; min-width: 2.2em; color: var(--chalk) }
  input { flex: 1; width: 8rem; min-width: 0 }
}

.families {
  display: grid;
  grid-template-columns: repeat(auto-fill, minmax(10.5rem, 1fr));
  gap: 0.15rem;
  margin-inline: -0.5rem;
}

button.family {
  display: grid;
  grid-template-columns: 1.3rem auto 1fr;
  align-content: start;
  gap: 0 0.45rem;
  padding: 0.3rem 0.5rem;
  border-radius: 0.5rem;
  line-height: 1.25;
  text-align: left;
  white-space: nowrap;

  &:hover { background: #19214a }
  &[aria-pressed="true"] { background: var(--line) }
  svg { grid-row: span 3; width: 1.3rem; height: 1.3rem; fill: none; stroke-width: 2.4; stroke-linecap: round }
  small { grid-column: 2 / span 2; font-size: 0.75rem; color: var(--faint) }
  .share { font-weight: 400 }
}

#studying {
  position: absolute;
  top: 0.75rem;
  left: 50%;
  translate: -50%;
  width: max-content;
  max-width: calc(100% - 9rem);
  margin: 0;
  padding: 0.2rem 0.8rem;
  border: 1px solid var(--line);
  border-radius: 1rem;
  background: rgb(17 23 51 / 0.9);
  color: var(--faint);
  font-size: 0.85rem;
  text-align: center;
  overflow-wrap: anywhere;
  pointer-events: none;

  strong { color: var(--sun) }
}

.stacked #studying { top: 3.6rem; max-width: calc(100% - 1.5rem) }

.districts {
  padding: 0.7rem 0.75rem;
  background: var(--dusk);
  border-top: 1px solid var(--line);
  font-size: 0.875rem;

  header { display: flex; align-items: baseline; justify-content: space-between; padding: 0 0.5rem 0.4rem }
  h2 { margin: 0; font-size: 1.1rem; font-weight: 500 }
  p { margin: 0; font-size: 0.8rem }

  ul {
    display: grid;
    grid-template-columns: repeat(auto-fill, minmax(min(18rem, 100%), 1fr));
    gap: 2px;
    margin: 0;
    padding: 0;
  }

  li { display: flex; align-items: center; margin: 0; border-radius: 0.5rem }
  li:hover { background: #19214a }
  li:has([aria-pressed="true"]) { background: var(--line) }
}

button.study {
  display: grid;
  grid-template-columns: 2.5rem minmax(0, 1fr);
  flex: 1;
  align-items: center;
  gap: 0 0.6rem;
  min-width: 0;
  padding: 0.2rem 0 0.2rem 0.5rem;
  border-radius: 0.5rem;
  background: none;
  line-height: 1.25;
  text-align: left;

  svg { grid-row: span 2; width: 2.5rem; height: 2.5rem }
  circle { fill: var(--night); stroke: #3a4575 }
  path { fill: var(--chalk) }
  strong { align-self: end; overflow-wrap: anywhere; white-space: pre-wrap }
  small { align-self: start; font-size: 0.75rem; color: var(--faint) }
  &[aria-pressed="true"] strong { color: var(--sun) }
}

/* With room to spare, the list is beside the map, and scrolls by itself. */
@media (width > 72rem) {
  .app:has(> .districts) {
    grid-template-columns: minmax(0, 1fr) 20.5rem;

    > header, > .dock { grid-column: 1 / -1 }
  }

  .districts { grid-area: 2 / 2 / 4; contain: size; overflow-y: auto; border-top: 0; border-left: 1px solid var(--line) }
}

.sunny { color: var(--sun) }

input.latitude {
  display: inline-block;
  width: 3.6rem;
  height: 1.6rem;
  min-height: 0;
  padding: 0 0.3rem;
  font-size: inherit;
}

@media (max-width: 72rem) {
  .dock {
    grid-template-columns: 1fr 1fr;
    height: auto;

    .legend { grid-column: 1 / -1; min-height: 11rem; border-bottom: 1px solid var(--line) }
    .legend + section { border-left: 0 }
  }

  /* The dock is scrolled to, and the map keeps most of the first screen. */
  .app { grid-template-rows: auto max(24rem, 100svh - 17rem) auto 1fr }
  .transport p { flex-basis: 26rem }
}

@media (max-width: 48rem) {
  .app { grid-template-rows: auto max(42rem, 100svh - 11.5rem) auto 1fr }

  .app > header {
    padding-inline: 0.75rem;

    .row { --gap: 0; flex: 1 0 100%; flex-wrap: nowrap; justify-content: space-between }
    button { padding-inline: 0.6rem }
  }

  .hint:not(.prompt, .needed) { display: none }
  .hint.needed:not(.prompt) { bottom: 3.25rem; max-width: calc(100% - 1rem) }

  .transport {
    flex-wrap: wrap;
    padding-inline: 0.75rem;

    p { flex-basis: 100%; font-size: 0.85rem; text-align: center }
  }

  .dock {
    grid-template-columns: minmax(0, 1fr);

    section { padding-inline: 0.75rem }
    section + section { border-left: 0 }
    section:last-child { border-top: 1px solid var(--line) }
  }

  .slider input { width: 6rem }
}
