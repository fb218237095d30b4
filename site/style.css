@import "stet/look";

/* Green, amber and red mean yes, if necessary and no, so the app's own color is none of those. */
@palette { color: #4f46c8; gray: warm }

:root {
  --radius: 0.6rem;
  --tint: color-mix(in oklab, var(--primary) 12%, var(--card));
  --hatching: repeating-linear-gradient(135deg, var(--muted) 0 5px, var(--card) 5px 10px);
}

.answer-yes, .hold-yes { --answer-ink: light-dark(#14692f, #86e0a0); --answer-paper: light-dark(#dff5e3, #17301f) }
.answer-if_necessary, .hold-if_necessary { --answer-ink: light-dark(#805000, #f2c46d); --answer-paper: light-dark(#fdf0d2, #372a10) }
.answer-no { --answer-ink: light-dark(#ad2323, #fba5a0); --answer-paper: light-dark(#fde7e5, #3d1c1a) }

h1, h2 { overflow-wrap: anywhere }
.me { display: flex; align-items: center; gap: 0.5rem; color: inherit; text-decoration: none }
form > p { margin-block: 0 }
.spacious { gap: 2rem }

.whole-page, .halves { display: grid; grid-template-columns: minmax(0, 1fr); gap: 1.25rem; max-width: none }
.with-aside { display: grid; grid-template-columns: minmax(0, 1fr); align-items: start; gap: 2rem }
@media (min-width: 60rem) {
  .with-aside { grid-template-columns: minmax(0, 1fr) 20rem }
  .halves { grid-template-columns: repeat(2, minmax(0, 1fr)) }
}

/* A card whose rows have lines between them. */
.panel {
  margin: 0;
  padding: 0;
  overflow: hidden;
  border: 1px solid var(--border);
  border-radius: calc(var(--radius) * 1.3);
  background: var(--card);
  list-style: none;
}
.panel > li { margin: 0; padding: 0.85rem 1rem }
.panel > li + li { border-top: 1px solid var(--border) }

/* Signing in */
.doorway { max-width: 26rem; margin-inline: auto; padding: 10vh 1rem 2rem }
.doorway .brand {
  display: flex;
  align-items: center;
  justify-content: center;
  gap: 0.5rem;
  color: var(--primary-text);
  font-size: 1.9rem;
  font-weight: 700;
  text-decoration: none;
}
.doorway h1 { font-size: 1.35rem }
.sign-in button { width: 100% }
.tagline { margin-bottom: 1rem; color: var(--muted-foreground); text-align: center; text-wrap: balance }
.sign-in { width: 100%; max-width: 24rem; margin-inline: auto }
.signed-out { visibility: hidden }
.sign-in-again { width: 26rem; border: 0; background: none; box-shadow: none }
.sign-in-again[open] { display: grid; gap: 1rem }
.sign-in-again > .row { order: -1 }
.sign-in-again::backdrop { background: var(--background) }
fieldset[name=code] { display: contents }

/* What's drawn on a calendar */
.block {
  display: flex;
  flex-wrap: wrap;
  align-content: start;
  column-gap: 0.35rem;
  height: 100%;
  padding: 0.1rem 0.35rem;
  overflow: hidden;
  border-radius: 0.35rem;
  font-size: 0.72rem;
  line-height: 1.1rem;
}
.block > * { overflow: hidden; text-overflow: ellipsis; white-space: nowrap }
.hold-booked { background: light-dark(#47445a, #cfcce0); color: var(--card) }
.hold-yes, .hold-if_necessary { background: var(--answer-paper); color: var(--answer-ink) }
.hold-suspended {
  outline: 1px dashed var(--muted-foreground);
  outline-offset: -1px;
  background: var(--hatching);
  color: var(--muted-foreground);
}
