@import "stet/look";

/* The build works out the page's colors from this one (`stet doc PAGE-PARTS.look`). */
@palette { color: #4f46b8 }

.sign-in { width: 100%; max-width: 24rem; margin-inline: auto }
.signed-out { visibility: hidden }
.sign-in-again { width: 26rem; border: 0; background: none; box-shadow: none }
.sign-in-again[open] { display: grid; gap: 1rem }
.sign-in-again > .row { order: -1 }
.sign-in-again::backdrop { background: var(--background) }
fieldset[name=code] { display: contents }

.me { display: flex; align-items: center; gap: 0.5rem; color: inherit; text-decoration: none }

.reference {
  font-family: var(--font-mono, monospace);
  font-size: 0.85em;
  color: var(--muted-foreground);
}

/* Stand-ins, and the names that they stand for */
mark {
  padding: 0.05em 0.3em;
  border-radius: 0.3em;
  font-family: var(--font-mono, monospace);
  font-size: 0.92em;
  box-decoration-break: clone;
}

mark.is-table { background: var(--tint-1); color: var(--ink-1) }
mark.is-column { background: var(--tint-3); color: var(--ink-3) }
mark.is-other { background: var(--tint-5); color: var(--ink-5) }
:is(.glossary, .saved-names) code { padding: 0; background: none; white-space: normal; overflow-wrap: anywhere }

/* A ticket */
h1 { overflow-wrap: anywhere; line-height: 1.35 }

.facts {
  display: flex;
  flex-wrap: wrap;
  align-items: center;
  gap: 0.25rem 0.9rem;
  margin-top: 0.5rem;
}

.with-sidebar {
  display: grid;
  grid-template-columns: minmax(0, 1fr) 20rem;
  align-items: start;
  gap: 1.5rem;
}

.panel {
  display: grid;
  grid-template-columns: minmax(0, 1fr);
  gap: 0.6rem;
  padding: 1rem;
  border: 1px solid var(--border);
  border-radius: var(--radius);
  background: var(--card);
}

.panel.preview { background: var(--sidebar) }
:is(.panel, .message, .hints, .sheet) > p { margin: 0 }
.panel h2 { display: flex; align-items: center; gap: 0.45rem; margin: 0; font-size: 1rem }
.panel > p.muted { font-size: 0.9em }

.thread {
  display: grid;
  grid-template-columns: minmax(0, 1fr);
  gap: 1rem;
  margin: 0;
  padding: 0;
  list-style: none;
}

.message {
  display: grid;
  grid-template-columns: minmax(0, 1fr);
  gap: 0.75rem;
  padding: 0.9rem 1.1rem 1.1rem;
  border: 1px solid var(--border);
  border-radius: var(--radius);
  background: var(--card);
}

.message > header { display: flex; flex-wrap: wrap; align-items: center; gap: 0.55rem }
.message.from-support { border-inline-start: 3px solid var(--primary) }

.message .prose {
  max-width: none;
  white-space: pre-wrap;
  overflow-wrap: anywhere;
  line-height: 1.6;
}

@media (max-width: 56rem) {
  .with-sidebar { grid-template-columns: minmax(0, 1fr) }
}

/* Writing a question or a message */
.compose {
  display: grid;
  grid-template-columns: repeat(auto-fit, minmax(min(100%, 24rem), 1fr));
  align-items: start;
  gap: 2rem;
  max-width: none;
  counter-reset: step;
}

.compose > .stack { min-width: 0 }

.step {
  display: flex;
  align-items: center;
  gap: 0.6rem;
  font-size: 1.05rem;
  counter-increment: step;
}

.step:not(:first-child) { margin-top: 1rem }

.step::before {
  content: counter(step);
  display: grid;
  place-items: center;
  width: 1.6rem;
  height: 1.6rem;
  border-radius: 50%;
  background: var(--selected);
  color: var(--primary-text);
  font-size: 0.85rem;
}

.step + .muted { margin-top: -0.5rem }

.pair {
  display: grid;
  grid-template-columns: repeat(auto-fit, minmax(min(100%, 13rem), 1fr));
  gap: 1rem;
}

.name-fields {
  display: grid;
  grid-template-columns: auto minmax(0, 1fr);
  align-items: baseline;
  gap: 0.6rem 1rem;
}

.name-fields .chip { font-family: var(--font-mono, monospace) }

.writing {
  min-height: 7rem;
  max-height: 70vh;
  font-family: var(--font-mono, monospace);
  font-size: 0.9rem;
  line-height: 1.55;
}

.writing.tall { min-height: 16rem }

.preview > header {
  display: flex;
  flex-wrap: wrap;
  align-items: center;
  justify-content: space-between;
  gap: 0.5rem;
}

.sheet {
  display: grid;
  grid-template-columns: minmax(0, 1fr);
  gap: 0.75rem;
  padding: 1rem;
  border: 1px solid var(--border);
  border-radius: var(--radius);
  background: var(--card);
}

.sheet h3 { overflow-wrap: anywhere }

.sheet pre {
  margin: 0;
  padding: 0;
  border: 0;
  background: none;
  white-space: pre-wrap;
  overflow-wrap: anywhere;
  font-size: 0.9rem;
  line-height: 1.7;
}

.sheet pre mark { font-size: 1em }

.not-private { display: grid; grid-template-columns: minmax(0, 1fr); font-size: 0.92em; outline: 0 }
.not-private .offers { --gap: 0.4rem; max-height: 7.25rem; margin: -0.25rem; padding: 0.25rem; overflow-y: auto }
.not-private .word { height: auto; white-space: normal; overflow-wrap: anywhere; text-align: start }
.not-private .freed { --gap: 0.2rem 0.5rem }
.not-private .freed p { margin: 0; overflow-wrap: anywhere }
.not-private > .offers + .freed:has(button), .not-private > .alert { margin-top: 0.5rem }

.hints {
  display: grid;
  grid-template-columns: minmax(0, 1fr);
  gap: 0.5rem;
  padding: 0.8rem 1rem;
  border: 1px dashed var(--border);
  border-radius: var(--radius);
  font-size: 0.92em;
}

.hints.revealing { border: 1px solid var(--warning-mark); background: var(--warning-soft) }
.hints.revealing strong { color: var(--warning) }
.hints strong { display: flex; align-items: center; gap: 0.45rem }
.hints .row { --gap: 0.4rem }

button.word {
  max-width: 100%;
  overflow: hidden;
  font-family: var(--font-mono, monospace);
  font-weight: 400;
}

.composer { display: grid; grid-template-columns: minmax(0, 1fr); gap: 0.75rem; max-width: none }

.composer > footer {
  align-items: center;
  justify-content: flex-start;
  margin: 0;
  padding: 0;
  border: 0;
}

p.alert { max-width: none; margin: 0; overflow-wrap: anywhere }
.inserts { --gap: 0.4rem; max-height: 6.5rem; overflow-y: auto }
.inserts .plain { width: auto }

/* Saved names */
.saved-count { margin: 0; font-size: 0.9em }
form.panel { max-width: none }
.saved-names h2 { margin: 0; font-size: 1rem }
.writing.dump { field-sizing: fixed; height: 8rem; text-overflow: clip }
.tick { display: flex; align-items: center; gap: 0.6rem; font-weight: 400 }
.review .alert { display: block; overflow-wrap: anywhere }
.review .alert p { margin: 0 }
.review .alert ul { max-height: 10rem; margin: 0.5rem 0 0; overflow-y: auto }

/* Lists of tickets */
.count {
  min-width: 1.5em;
  padding: 0 0.4em;
  border-radius: 1em;
  background: var(--secondary);
  font-size: 0.85em;
  text-align: center;
}

[aria-selected=true] > .count { background: var(--primary); color: var(--primary-foreground) }
.ticket-list tbody tr { height: 3.75rem }
.under { display: block; color: var(--muted-foreground); font-weight: 400 }
.ticket-list a.row-link { font-weight: 600; overflow-wrap: anywhere }

/* Notes look unlike anything that a customer gets, so that nobody writes in the wrong box. */
.message.is-note, .composer.is-note .writing {
  border: 1px dashed var(--warning-mark);
  background: var(--warning-soft);
}

/* The visitor's screen */
.welcome {
  display: grid;
  grid-template-columns: minmax(0, 3fr) minmax(0, 2fr);
  align-items: center;
  align-content: center;
  gap: 2rem 4rem;
  max-width: 66rem;
  min-height: 100dvh;
  margin-inline: auto;
  padding: 2rem 1.25rem;
}

.welcome .name {
  display: flex;
  align-items: center;
  gap: 0.5rem;
  color: var(--primary-text);
  font-size: 1.1rem;
  font-weight: 600;
}

.welcome h1 { font-size: clamp(1.8rem, 4vw, 2.7rem); line-height: 1.12 }
.welcome h1 + p { font-size: 1.1rem }

.panel.demo {
  grid-template-columns: auto minmax(0, 1fr);
  align-items: baseline;
  gap: 0.9rem 1.25rem;
  background: var(--sidebar);
}

.demo dt { color: var(--muted-foreground) }
.demo dd { margin: 0; font-family: var(--font-mono, monospace) }

@media (max-width: 56rem) {
  .welcome { grid-template-columns: minmax(0, 1fr) }
}
