/* How a round fits the window. It has three rows: the map, the cartouche, and the panel, which has
   the caption and the controls. The sheets beside the views only say how these parts look.

   The map mustn't change its size during a round. So the panel is given a height that holds whatever
   it may say, and the map takes the rest. Sizes are in rem, so larger type counts as a smaller window.
   test/rounds_on_phones.py tries them, and has to pass again if a round's words or buttons grow. */

.game {
  --least-map: 12rem;

  display: grid;
  grid-template: minmax(var(--least-map), 1fr) auto auto / minmax(0, 1fr);

  @media (width >= 56rem) { --gutter: 1.5rem; --control-gap: 1rem }
  @media (26rem <= width < 56rem) { --gutter: 1rem; --control-gap: 0.5rem }
  @media (width < 26rem) { --gutter: 0.5rem; --control-gap: 0.25rem }
}

/* This has a row of its own under the map, so that it never hides a river. */
.cartouche {
  grid-row: 2;
  display: flex;
  align-items: center;
  gap: 0.75rem;
  margin: 0;
  padding: 0.35rem var(--gutter) 0;
  border-top: 1px solid var(--rule);
  color: var(--faint-ink);
  font-size: 0.875rem;
  line-height: 1.2;
}

.game .panel { display: flex; justify-content: space-between; min-height: var(--panel-height) }
.game .primary { min-height: 2.75rem; padding-inline: clamp(0.5rem, 8vw - 1rem, 1.25rem); font-size: clamp(0.875rem, 4vw, 1rem) }

.game .controls {
  display: flex;
  flex: none;
  align-items: center;
  gap: var(--control-gap);

  @media (width < 56rem) {
    flex-wrap: wrap;
    justify-content: space-between;

    .segmented { flex-wrap: wrap; max-width: 100% }
  }
}

/* The line about the keys is in the strip under the ribbon, where no river goes. */
.game .keys { position: absolute; inset: auto auto 0 0 }

/* Every window gets just one of the next three panels. */

/* 1. A large window has the controls beside the caption. */
@media (width >= 56rem) and (height >= 32rem) {
  .game { --panel-height: 6.5rem }
  .game .panel { align-items: center; gap: 0.5rem 2rem; padding: 0 var(--gutter) 0.5rem }
  .game .caption h2 { font-size: 1.75rem }
}

/* 2. So does a phone on its side, which has no height to spare. */
@media (width >= 38rem) and (height < 32rem) {
  .game { --panel-height: 4rem }
  .game .panel { align-items: center; gap: 1rem; padding: 0 1rem }
  .game .caption h2 { font-size: 1.1rem }
  .game .caption p { font-size: 0.8rem; line-height: 1.25 }
}

/* 3. Any other has them under it. The narrower it is, the more wraps, and so the taller its panel.
   A row of controls is 2.75rem high. A caption is 6.3rem with a headline of two lines and two more
   under it, and 7.7rem with three. */
@media (width < 38rem), (width < 56rem) and (height >= 32rem) {
  .game {
    /* The shorter caption, and one row. */
    --panel-height: 11rem;
    --panel-foot: 0.75rem;

    /* The taller caption, and one row. */
    @media (width < 24rem) { --panel-height: 12rem }

    /* The shorter caption and two rows, with no room to spare. At a finger's size, one row of
       controls and its gutters take just under 23.25rem, and with a mouse they fit in 20rem. This
       height leaves a map of 236 pixels at 320 by 568, which is `smallest_stage` in banks.stet. */
    @media (width < 23.25rem) and (pointer: coarse), (width < 20rem) {
      --panel-height: 13.375rem;
      --panel-foot: 0.5rem;

      .controls .primary { flex-grow: 1 }
    }
  }

  .game .panel { flex-direction: column; align-items: stretch; gap: 0.5rem 2rem; padding: 0.25rem var(--gutter) var(--panel-foot) }
  .game .caption h2 { font-size: 1.35rem }
}

/* Only large type makes a phone this narrow, and then no one height holds all that the panel may
   say. So the map sets its own, and the page may scroll. It's the window less 24rem, which is the
   tallest panel above, and about as much as the masthead and the cartouche take once they wrap. */
@media (width < 20rem) {
  .game { --masthead-and-cartouche: 10.625rem; grid-template-rows: auto auto 1fr }
  .game .stage { height: max(var(--least-map), 100dvh - var(--panel-height) - var(--masthead-and-cartouche)) }

  /* The keys take two lines, and so they go under the map. */
  .game .stage.has-keys { margin-bottom: 2.25rem }
  .game .keys { inset: 100% 0 auto; border-radius: 0; background: none }
}
