@import "stet/look";

@palette { color: #e0b872; gray: cool }

:root {
  color-scheme: dark;
  --font-size: 15px;
  --font-heading: "Iowan Old Style", Palatino, "Palatino Linotype", Georgia, serif;
}

/*
 * Each section has all of the rules for one thing, in windows of every shape:
 * - In an upright window (max-aspect-ratio: 1/1), the panel is below the beach.
 * - In an upright or a short one (max-height: 30rem), the panel is tighter. At 390 by 780 there's just room for the flow
 *   buttons or six veins above the footer, and at 667 by 331 for three veins.
 * <main> says which screen it has: .studying, .polished, or neither while a stone is being made. A study is also .refused
 * while it shows the answer to a wrong order.
 */

/* ## The beach */

/* It takes whatever room the panel leaves. */
main { position: fixed; inset: 0; display: grid; grid-template: 100% / minmax(0, 1fr) 21.5rem; }
.beach { position: relative; min-height: 0; background: #8d8169; }
.beach canvas { position: absolute; inset: 0; width: 100%; height: 100%; touch-action: none; cursor: crosshair; outline-offset: -4px; }
/* A tap goes through these to the stone. */
.notices { position: absolute; inset: 0.4rem 0.5rem auto; display: grid; justify-items: center; gap: 0.3rem; pointer-events: none; }
.notices .alert { margin: 0; padding: 0.3rem 0.7rem; font-size: 0.85rem; background: var(--sidebar); }

@media (max-aspect-ratio: 1/1) {
  main { --beach-height: min(43%, 100vw); grid-template: minmax(0, var(--beach-height)) minmax(0, 1fr) / 100%; }
}

/* ## The panel */

aside { display: flex; flex-direction: column; gap: 1.1rem; padding: 1.4rem 1.4rem 0; overflow-y: auto; background: var(--sidebar); }
aside > *, aside section > * { margin: 0; }
aside section { display: grid; gap: 0.5rem; }
aside h1 { font-size: 1.4rem; font-weight: 500; letter-spacing: 0; }
aside h2 { font: 600 0.72rem var(--font-sans); letter-spacing: 0.08em; text-transform: uppercase; color: var(--muted-foreground); }
.hint { font-size: 0.8rem; line-height: 1.35; color: var(--muted-foreground); }
.swatch { flex: none; width: 1.6rem; height: 1.6rem; }

@media (max-aspect-ratio: 1/1), (max-height: 30rem) {
  aside { gap: 0.4rem; padding: 0.5rem 1rem 0; }
  aside h1 { font-size: 1.1rem; }
  .studying aside h1 { display: none; }
}

/* ## Its opening words */

aside > [role=status] { flex: none; min-height: 4.5em; color: var(--primary-text); }
.refused aside > [role=status] { color: var(--destructive); }

@media (max-aspect-ratio: 1/1), (max-height: 30rem) {
  aside > [role=status] { min-height: 2.7em; font-size: 0.9rem; line-height: 1.35; }
  .studying aside > [role=status] { min-height: 4.05em; }
}

/* ## Its footer */

aside footer { position: sticky; bottom: 0; display: flex; flex-wrap: wrap; gap: 0.4rem; margin-top: auto; padding-block: 0.6rem 1.2rem; background: var(--sidebar); }
aside footer .ghost { flex: auto; padding-inline: 0.2rem; font-size: 0.85rem; }
aside footer .primary { flex: 1 1 100%; }
aside footer .primary:has(+ .back) { flex-basis: 55%; }
aside footer .back { flex-basis: 40%; }

@media (max-aspect-ratio: 1/1), (max-height: 30rem) {
  aside footer { row-gap: 0.1rem; padding-block: 0.2rem; }
}

@media (max-height: 30rem) {
  aside footer { padding-block: 0 0.4rem; }
}

/*
 * What the keys reach is scrolled clear of the footer, with its row. As the panel's scroll-padding, this would scroll for
 * the footer's own buttons too. --footer-room is the footer's height and a little to spare, so it has to grow with that.
 */
aside > :not(footer) :is(button, input, li) { scroll-margin-block: 0.6rem var(--footer-room); }
/* The tallest footer is a study's, at 9.4rem, since it also names a ring. */
aside { --footer-room: 10.4rem; }

@media (max-aspect-ratio: 1/1), (max-height: 30rem) {
  /* Here a footer is 6rem tall, and a study's is 7.4rem. */
  aside { --footer-room: 6.5rem; }
  .studying aside { --footer-room: 7.8rem; }
}

/* ## Making a stone */

.tray { display: grid; grid-template-columns: 1fr 1fr; gap: 0.35rem; }
.tray button { justify-content: start; gap: 0.55rem; height: auto; padding: 0.4rem 0.6rem; text-align: start; line-height: 1.2; }
.tray button[aria-pressed=true] { border-color: var(--primary-text); background: var(--selected); }
.tray button:disabled { opacity: 0.3; }
.tray small { display: block; font-size: 0.6rem; letter-spacing: 0.12em; color: var(--muted-foreground); }
.flows { display: flex; gap: 0.4rem; }
.flows > button { padding-inline: 0.6rem; }
.segmented { display: flex; flex: 1; }
.segmented button { flex: 1; padding-inline: 0.2rem; }

@media (max-aspect-ratio: 1/1) {
  .tray { grid-template-columns: repeat(4, 1fr); }
  .tray button { flex-direction: column; gap: 0.1rem; padding: 0.2rem 0; font-size: 0.75rem; text-align: center; }
}

/* ## The ledger */

.ledger meter { width: 100%; }
.ledger meter::-webkit-meter-optimum-value { background: var(--primary-text); }
.ledger meter::-moz-meter-bar { background: var(--primary-text); }
.ledger dl { display: grid; grid-template-columns: repeat(3, 1fr); gap: 0; }
.ledger dl div { display: block; }
.ledger dt { font-size: 0.8rem; color: var(--muted-foreground); }
.ledger dd { margin: 0; font-variant-numeric: tabular-nums; }

/* ## A study */

.order li { display: flex; align-items: center; gap: 0.55rem; }
.order small { margin-inline-start: auto; color: var(--muted-foreground); }
/* It keeps its room while it's empty, and it's in the footer so that it shows however the list is scrolled. */
.crossing { flex-basis: 100%; min-height: 1.5em; margin: 0; font-size: 0.85rem; line-height: 1.5; text-align: center; }

@media (max-aspect-ratio: 1/1), (max-height: 30rem) {
  .order { gap: 0.15rem; }
  .order li { padding-block: 0; }
}

/* ## A polished slab */

.history { display: grid; grid-template-columns: 1fr 1fr; gap: 0.2rem; padding: 0; list-style: none; }
.history li { margin: 0; }
.history button { width: 100%; justify-content: start; height: auto; padding: 0.4rem; }
.history .future { opacity: 0.45; }
.history [aria-current=true] { background: var(--selected); }
.transport { display: flex; align-items: center; gap: 0.7rem; }
.transport input { flex: 1; }
.caption { min-height: 2.7em; }

/* ## Dialogs */

/* A question is at the top of the panel, so that a stray tap on the stone or on the panel's buttons isn't an answer. */
dialog.question { inset: 1rem 1rem auto auto; width: 19.5rem; margin: 0; }
.uncopied textarea { width: 100%; font: 0.8rem var(--font-mono, monospace); word-break: break-all; }

@media (max-aspect-ratio: 1/1) {
  dialog.question { inset: calc(var(--beach-height) + 0.5rem) 0 auto; max-height: calc(57% - 1rem); margin-inline: auto; }
}

/* ## Toasts */

/* A toast has two places. It usually lies over the panel's title, where it hides no control. */
.toasts {
  --over-title: 0.6rem 0.75rem auto auto;
  --over-beach: 0.6rem auto auto 0.75rem;
  --toasts-inset: var(--over-title);
  width: 20rem;
  font-size: 0.9rem;
}

@media (max-aspect-ratio: 1/1) {
  .toasts { --over-title: var(--beach-height) 0.75rem auto; width: auto; }
}

/* It goes over the beach so as not to cover the answer to a check, or a study's instructions in a short window. */
:is(.refused, .polished) .toasts { --toasts-inset: var(--over-beach); width: 20rem; }

@media (max-height: 30rem) {
  .studying .toasts { --toasts-inset: var(--over-beach); }
}
