@import "stet/look";

@palette { color: #8b6fd6 }

:root {
  --font-size: 14px;
  --font-heading: "Iowan Old Style", "Palatino Linotype", Palatino, Georgia, "Liberation Serif", serif;
  --spacing: 3.5px;
  --night: #15111f;
  --panel: #1e192c;
  --rule: #332b49;
  --gold: #ffd76a;
}

html, body, .page { background: var(--night) }

.twin-ada { --twin: #ff7d8c }
.twin-bob { --twin: #5cc8ff }
.twin-eve { --twin: #6fe0a8 }
.twin-otto { --twin: #c9a0ff }
.twin-pip { --twin: #ffa257 }
.twin-viv { --twin: #e4ecf4 }

.page { max-width: 1560px; margin: 0 auto; padding: 0 16px 8px }
.page > header { display: flex; flex-wrap: wrap; align-items: center; gap: 8px 24px; padding: 8px 0 }

/* A huge twin's spotlight reaches up this far, and mustn't take a click from a button. */
.page > header { position: relative; z-index: 1 }

.toolbar { --gap: 2px; margin-left: auto }
.play { min-width: 6.4em }

@media not (forced-colors: active) {
  .transport [aria-pressed="true"] svg { color: var(--gold) }
}

h1 { margin: 0; font-size: 26px; font-weight: 400; white-space: nowrap }
h1 em { display: inline-block; color: var(--gold); rotate: -6deg }

main { display: grid; grid-template-columns: minmax(0, 1fr); gap: 8px }

@media (min-width: 960px) {
  main { grid-template-columns: repeat(12, minmax(0, 1fr)) }
  main > section { grid-column: span 6 }
  main > .cast { grid-column: span 5 }
  main > .passage { grid-column: span 12; padding-block: 4px }

  /* A short window gets a smaller room, so that six twins fit 1280 by 800. */
  main > .stage { grid-column: span 7; justify-self: center; width: min(100%, max(672px, 84vh)) }
}

.panel {
  display: flex;
  flex-direction: column;
  gap: 8px;
  padding: 8px 14px;
  border: 1px solid var(--rule);
  border-radius: 12px;
  background: var(--panel);
}

.panel > header { display: flex; align-items: center; gap: 4px 12px; min-height: 28px }
.panel > header p { flex: 1; margin: 0; color: var(--muted-foreground); font-size: 13px; line-height: 1.3 }
.panel h2 { margin: 0; font-size: 19px; font-weight: 400; white-space: nowrap }
.panel select { width: auto; min-height: 28px; padding-block: 2px; font-size: 13px }

/* On a phone the page is long, so Play stays in reach at the bottom of the screen. */
@media (max-width: 760px) {
  .page { padding: 0 10px 76px }
  .page > header { column-gap: 0 }
  h1 { font-size: clamp(16px, 4.7vw, 26px) }
  .toolbar { --gap: 0 }
  .toasts { --toasts-inset: auto 10px 72px auto }

  .transport {
    --gap: 4px;
    position: fixed;
    inset: auto 0 0;
    z-index: 1;
    flex-wrap: nowrap;
    justify-content: center;
    padding: 8px 4px;
    border-top: 1px solid var(--rule);
    background: var(--night);
  }

  .transport button { font-size: 14px }
}
