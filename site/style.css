@import "stet/look";

@palette { color: #f5b942; gray: cool }

:root {
  color-scheme: dark;
  --font-heading: Georgia, "Liberation Serif", serif;
  --night: #0d1226;
  --dusk: #111733;
  --line: #252f57;
  --chalk: #e9e4d6;
  --faint: #9aa3c2;
  --sun: #ffd27a;
  --background: var(--night);
  --card: var(--dusk);
  --popover: var(--dusk);
  --border: var(--line);
  --foreground: var(--chalk);
  --muted-foreground: var(--faint);
}

.app {
  display: grid;
  grid-template: auto minmax(26rem, 1fr) auto / minmax(0, 1fr);
  min-height: 100dvh;
}

.app > header {
  display: flex;
  flex-wrap: wrap;
  align-items: center;
  gap: 0.5rem;
  padding: 0.65rem 1.25rem;
  background: var(--dusk);
  border-bottom: 1px solid var(--line);

  hgroup { margin-right: auto }
  h1 { font-size: 1.4rem; font-weight: 500; letter-spacing: 0 }
  p { margin: 0; font-size: 0.85rem; color: var(--faint) }
  strong { color: var(--chalk) }
}

.stage {
  position: relative;
  overflow: hidden;
  user-select: none;

  canvas { position: absolute; inset: 0; width: 100%; height: 100% }
}

dialog.paste {
  width: min(38rem, 100% - 2rem);
  max-width: none;

  .drop-zone { padding: 0; border: 0 }
  .dropping textarea { outline: 2px dashed var(--sun) }
  select { width: auto }

  textarea {
    width: 100%;
    height: 14rem;
    field-sizing: fixed;
    font-family: ui-monospace, "Liberation Mono", monospace;
  }
}
