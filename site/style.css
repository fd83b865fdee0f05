@import "stet/look";

/* The build works out the page's colors from this one. `stet doc PAGE-PARTS.look` has the other settings, and the classes. */
@palette { color: #4f46b8 }

.sign-in { width: 100%; max-width: 24rem; margin-inline: auto }
.signed-out { visibility: hidden }
.sign-in-again { width: 26rem; border: 0; background: none; box-shadow: none }
.sign-in-again[open] { display: grid; gap: 1rem }
.sign-in-again > .row { order: -1 }
.sign-in-again::backdrop { background: var(--background) }
fieldset[name=code] { display: contents }

.me { display: flex; align-items: center; gap: 0.5rem; color: inherit; text-decoration: none }
.reference { font-family: var(--font-mono, monospace); font-size: 0.85em; color: var(--muted-foreground) }

/* Stand-ins, and the names that they stand for */
mark { padding: 0.05em 0.3em; border-radius: 0.3em; font-family: var(--font-mono, monospace); font-size: 0.92em; box-decoration-break: clone }
mark.is-table { background: var(--tint-1); color: var(--ink-1) }
mark.is-column { background: var(--tint-3); color: var(--ink-3) }
mark.is-other { background: var(--tint-5); color: var(--ink-5) }
.glossary code { padding: 0; background: none; white-space: normal; overflow-wrap: anywhere }

/* A ticket */
h1 { overflow-wrap: anywhere }
.facts { display: flex; flex-wrap: wrap; align-items: center; gap: 0.25rem 0.9rem; margin-top: 0.5rem }
.ticket { display: grid; grid-template-columns: minmax(0, 1fr) 20rem; align-items: start; gap: 1.5rem }
.panel { display: grid; grid-template-columns: minmax(0, 1fr); gap: 0.6rem; padding: 1rem; border: 1px solid var(--border); border-radius: var(--radius); background: var(--sidebar) }
.panel h2 { display: flex; align-items: center; gap: 0.45rem; font-size: 1rem }
.panel > p.muted { font-size: 0.9em }
.thread { display: grid; grid-template-columns: minmax(0, 1fr); gap: 1rem; margin: 0; padding: 0; list-style: none }
.message { display: grid; grid-template-columns: minmax(0, 1fr); gap: 0.75rem; padding: 0.9rem 1.1rem 1.1rem; border: 1px solid var(--border); border-radius: var(--radius); background: var(--card) }
.message > header { display: flex; flex-wrap: wrap; align-items: center; gap: 0.55rem }
.message.from-support { border-inline-start: 3px solid var(--primary) }
.prose { white-space: pre-wrap; overflow-wrap: anywhere; line-height: 1.6 }

@media (max-width: 56rem) {
  .ticket { grid-template-columns: minmax(0, 1fr) }
}
