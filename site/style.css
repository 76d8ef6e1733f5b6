@import "stet/look";

@palette { color: #4fd0dc }

:root {
  --font-size: 14px;
  --setting-columns: 5.25rem minmax(0, 1fr) 3.25rem;
  --sun: #ffd98a;
}

:root:has(.filling) {
  overflow: hidden;
  scrollbar-gutter: auto;
}

/* The keyboard mustn't reach controls that the pool is covering. */
.app:has(.filling) {
  visibility: hidden;
}

.app {
  --background: #08171e;
  --card: #0e252f;
  --popover: #0e252f;
  --muted: #15303c;
  --secondary: #173542;
  --accent: #173542;
  display: grid;
  grid-template:
    "header controls" auto
    "main controls" minmax(0, 1fr) / minmax(0, 1fr) 22rem;
  height: 100dvh;
  min-height: 30rem;
  background: radial-gradient(at 35% 30%, #11303c, #08171e 70%);
}

.app > header {
  grid-area: header;
  display: flex;
  flex-wrap: wrap;
  align-items: center;
  justify-content: space-between;
  gap: 0.5rem 1rem;
  padding: 1rem 1.5rem 0;
}

h1 {
  margin: 0;
  font: italic 400 1.6rem/1.3 "Iowan Old Style", Palatino, Georgia, serif;
}

.toolbar {
  --gap: 0.25rem;
}

main {
  grid-area: main;
  display: grid;
  grid-template: minmax(0, 1fr) / minmax(0, 1fr);
  gap: 1rem;
  padding: 1rem 1.5rem;
}

aside {
  grid-area: controls;
  overflow-y: auto;
  padding: 1.5rem 1.25rem 1rem;
  border-inline-start: 1px solid #ffffff12;
  background: #0b1e27;
}

aside > section + section {
  margin-top: 1.5rem;
}

.panel {
  display: grid;
  gap: 0.75rem;
}

.panel[role="tabpanel"] {
  padding-top: 1rem;
}

.panel h2 {
  margin: 0 0 0.25rem;
  font-size: 1rem;
}

/* A row of round buttons, to choose a ripple or a patch by. */
.numbers {
  display: flex;
  flex-wrap: wrap;
  align-items: center;
  gap: 0.25rem;
  margin-bottom: 0.375rem;
}

.numbers .end {
  margin-inline-start: auto;
}

.pick {
  width: 1.85rem;
  height: 1.85rem;
  min-height: 0;
  padding: 0;
  border-radius: 50%;
}

.pick[aria-pressed="true"] {
  background: var(--sun);
  color: #2a1e00;
}

.hint {
  margin: 0;
  color: var(--muted-foreground);
  font-size: 0.8rem;
}

strong {
  color: var(--foreground);
}

@media (width < 56rem) {
  :root {
    scroll-padding-top: 45svh;
  }

  .app {
    display: flex;
    flex-direction: column;
    gap: 0.75rem;
    height: auto;
    padding-inline: 1rem;
    background: var(--background);

    /* A marker at the pool's edge mustn't widen the page. */
    overflow-x: clip;
  }

  .app > header {
    padding: 1rem 0 0;
  }

  /* This lets the pool stay in sight while the settings scroll under it. */
  main {
    display: contents;
  }

  aside {
    overflow: visible;
    padding: 0.5rem 0 2rem;
    border: 0;
    background: none;
  }
}
