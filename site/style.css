@import "stet/look";

/* The build works out the page's colors from this one. `stet doc PAGE-PARTS.look` has the other settings, and the classes. */
@palette { color: #14598c; gray: cool }

.sign-in { width: 100%; max-width: 24rem; margin-inline: auto }
.signed-out { visibility: hidden }
.sign-in-again { width: 26rem; border: 0; background: none; box-shadow: none }
.sign-in-again[open] { display: grid; gap: 1rem }
.sign-in-again > .row { order: -1 }
.sign-in-again::backdrop { background: var(--background) }
fieldset[name=code] { display: contents }

/* The frames */
:root { --harbor: #0c2438; --radius: 0.5rem }
.shell > header, .shell > header > nav { background: var(--harbor); --muted-foreground: #a9bfd1 }
.shell > header nav a:is(:hover, [aria-current]) { background: #ffffff17 }
.shell .brand svg { background: #f4a23b; color: var(--harbor) }
.account { flex-wrap: nowrap }
.account > a { flex: 1; min-width: 0; color: inherit; text-decoration: none; line-height: 1.25 }
@media (width < 26rem) { .shell > header nav:has(a:nth-child(7)) a { font-size: 0.6rem } }
.short-form { max-width: 28rem }

.entrance { display: grid; grid-template-columns: 2fr 3fr; min-height: 100dvh }
.entrance > main { align-self: center }
.entrance > aside {
  display: grid; gap: 1rem; align-content: center; padding: clamp(1.5rem, 5vw, 4rem); color: #c9d9e6;
  /* The ribs of a container's side. */
  background: repeating-linear-gradient(90deg, transparent 0 36px, #ffffff0a 36px 56px), var(--harbor);
}
.entrance .brand { display: flex; gap: 0.5rem; align-items: center; font-weight: 600; color: white }
.motto { font-size: clamp(1.5rem, 3vw, 2.5rem); font-weight: 650; line-height: 1.15; color: white }
@media (width < 48rem) { .entrance { grid-template: auto 1fr / 1fr } }

/* Tables */
td small { display: block; color: var(--muted-foreground); font-weight: 400 }
fieldset[name=line] { display: contents }
.container-number { font-family: ui-monospace, "DejaVu Sans Mono", monospace; font-size: 0.95em }
tr:has(.today) { --row-background: var(--muted) }
.total { display: flex; gap: 1.5rem; align-items: baseline; justify-content: end; max-width: none; color: var(--muted-foreground) }
.total b { font-size: 1.3em; color: var(--foreground) }

/* A label with its field on the same line. */
label.beside { display: flex; gap: 0.6rem; align-items: center; white-space: nowrap }
.pickers select { width: auto }

.refusal { display: grid; gap: 1.5rem; justify-items: center; padding: 20vh 1rem; text-align: center }
dialog.wide-sheet { width: 44rem; max-width: 100vw }
.alert { max-width: none }
/* A refused undo may name thousands of stays. */
dialog form [role=alert] { max-height: 12rem; overflow-y: auto }
.pasted-log { min-height: 7rem; max-height: 16rem; white-space: pre }

/* The figures that head a screen. They're small enough for millions of dollars to fit. */
.stats { gap: 0.75rem; margin-block: 1.25rem }
.stats > div { padding: 0.85rem 1rem; border: 1px solid var(--border); border-radius: 0.75rem; background: var(--card) }
.stats dd:first-of-type { font-size: clamp(1.15rem, 2vw, 1.65rem) }

/* Each edition has a color, for its badge and its bars. */
.edition-1 { --edition: #2f7fc1 }
.edition-2 { --edition: #dd7a1c }
.edition-3 { --edition: #14958f }
.edition-4 { --edition: #8a5cd6 }
.edition-5 { --edition: #d24d7c }
.edition-6 { --edition: #6b9a26 }
.badge.edition {
  background: color-mix(in srgb, var(--edition) 17%, transparent);
  color: color-mix(in srgb, var(--edition) 50%, var(--foreground));
}
