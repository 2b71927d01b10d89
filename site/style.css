@import "stet/look";
@import "./round.css";

@palette { color: #b93c28; gray: warm }

:root {
  --font-heading: "Iowan Old Style", "Palatino Linotype", Palatino, Georgia, "Liberation Serif", serif;
  --paper: light-dark(#fbf6e9, #171c21);
  --background: var(--paper);
  --popover: var(--paper);
  --land: light-dark(#f1e6c8, #232a2b);
  --rule: light-dark(#d9cba6, #3a4346);
  --ink: light-dark(#232a45, #ece5d2);
  --faint-ink: light-dark(#675d47, #aaa592);
  --water: light-dark(#3f97c2, #62b7e0);
  --deep-water: light-dark(#1b5878, #b4e0f5);
  --ribbon: light-dark(#c2412d, #ee7b62);
  --silk: light-dark(#f2a18a, #8f4334);
  --friend: light-dark(#5b3f94, #c3aef0);
  --gold: light-dark(#d9a441, #d9b25f);
}

body { background: var(--paper); color: var(--ink) }
h1, h2, h3 { font-family: var(--font-heading); font-weight: 500; letter-spacing: 0 }

/* A question may quote a name that's wider than a phone. */
dialog p { overflow-wrap: anywhere }

.app { display: grid; grid-template: auto auto 1fr / minmax(0, 1fr); min-height: 100dvh }
.app > main { grid-row: 3 }

/* This has a row of its own, so that play can go on under it. */
.loss {
  display: flex;
  align-items: center;
  justify-content: space-between;
  gap: 0.75rem;
  padding: 0.4rem clamp(1rem, 3vw, 1.5rem);
  border-radius: 0;

  p { margin: 0 }
  button { flex: none }
}

.masthead {
  display: flex;
  flex-wrap: wrap;
  align-items: center;
  gap: 0.25rem 1.5rem;
  padding: 0.6rem clamp(1rem, 3vw, 1.5rem);
  border-bottom: 1px solid var(--rule);

  h1 { margin: 0; font-size: 1.5rem; font-style: italic }
  nav { display: flex; gap: 1.25rem }
  nav a { padding-block: 0.3rem; border-bottom: 2px solid transparent; color: var(--faint-ink); text-decoration: none }
  nav a:hover, nav a[aria-current] { color: var(--ink) }
  nav a[aria-current] { border-color: var(--ribbon) }
}

/* A screen that's read from top to bottom. */
.sheet {
  display: grid;
  grid-template-columns: minmax(0, 1fr);
  align-content: start;
  gap: 1.75rem;
  width: min(100%, 68rem);
  margin-inline: auto;
  padding: 2rem clamp(1rem, 3vw, 1.5rem) 3rem;

  > header { display: flex; flex-wrap: wrap; align-items: center; justify-content: space-between; gap: 1rem }
  h2 { margin: 0; font-size: clamp(1.6rem, 4vw, 2.4rem); line-height: 1.15 }
  h3 { margin: 0; font-size: 1.25rem }
  .columns { --gap: 2.5rem }
  hgroup p { margin: 0.35rem 0 0; color: var(--faint-ink); font-size: 1rem }
}
