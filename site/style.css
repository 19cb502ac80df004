@import "stet/look";

@palette { color: #c77d0a; gray: warm; buttons: ink }

:root {
  --font-heading: "Iowan Old Style", Charter, Georgia, "Liberation Serif", serif;
  --radius: 10px;
  --background: light-dark(#fdfaf3, #120f0c);
  --honey: light-dark(#fbefd0, #33280f);
  --honey-edge: light-dark(#e3b04b, #8a6516);
  --right: light-dark(#2c8a4b, #5cc47e);
}

h1 { font-size: 2rem }
h2 { font-family: var(--font-heading); font-size: 1.35rem }
main.flow { max-width: 80rem }

/* The cards and dialogs space their own contents, and have no rules between sections. */
main section { margin-block: 0; padding-top: 0; border-top: 0 }
main section.card { padding-top: 1.25rem; border-top: 1px solid var(--border) }
.card > :where(:not(dialog)), :is(.card, dialog) :is(h2, h3, p, header, dl, ul) { margin-block: 0 }

.shell > header { background: #2b2016 }
.shell > header nav { margin-block: 0 auto }
.brand { font-family: var(--font-heading); font-size: 1.1rem; line-height: 1.15 }
.brand img { width: 2rem; height: 2rem }

/* A small heading over one part of a card. */
.eyebrow {
  color: var(--muted-foreground);
  font: 600 0.75rem var(--font-sans);
  letter-spacing: 0.06em;
  text-transform: uppercase;
}

.badge.primary { background: light-dark(#fbe3ab, #4a3508); color: light-dark(#6b4200, #f6cd76) }

.code { font-family: ui-monospace, "DejaVu Sans Mono", monospace; letter-spacing: 0.08em }

.form-dialog { width: min(41rem, 100vw - 2rem); max-width: none }
.form-dialog form { max-width: none }

.group-a { --group: light-dark(#cf7a00, #f0a92e) }
.group-b { --group: light-dark(#1f6fb2, #6db4f0) }
.group-control { --group: light-dark(#77706a, #aaa39b) }

.group-key::before {
  content: "";
  display: inline-block;
  width: 0.65em;
  height: 0.65em;
  margin-inline-end: 0.4em;
  border-radius: 50%;
  background: var(--group);
}

.notice {
  display: flex;
  flex-wrap: wrap;
  align-items: center;
  justify-content: space-between;
  gap: 0.25rem 1rem;
}

.notice.sample { padding: 0.35rem 0.9rem; border-radius: var(--radius); background: var(--honey) }
.notice + * { margin-top: 1rem }

@media (min-width: 50rem) {
  .notice.sample:first-child { margin-top: -1rem }
}
