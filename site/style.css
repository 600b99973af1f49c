@import "stet/look";

/* The app is dressed as a workshop manual: warm paper, black ink, one signal color, and typed labels. */
@palette { color: #b8431a; gray: warm }

:root {
  --radius: 4px;
  --font-heading: "Avenir Next Condensed", "Roboto Condensed", "Arial Narrow", "Liberation Sans Narrow", sans-serif;
  --font-typed: ui-monospace, "SF Mono", Menlo, Consolas, "Liberation Mono", monospace;
  --font-size: 15px;
  --background: light-dark(#faf6ee, #171412);
  --sidebar: light-dark(#f1eadb, #1f1b18);
  --good: light-dark(#25683c, #7fcf98);
}

main.flow { max-width: 60rem }
h1, h2, h3 { font-family: var(--font-heading); font-weight: 700; letter-spacing: 0 }
h1 { font-size: 2.25rem; line-height: 1.1 }
h2 { font-size: 1.5rem }
h3 { font-size: 1.35rem }
h1, h2, h3, p, li, dd { overflow-wrap: anywhere }
.alert { max-width: none }
.columns { align-items: start }
p.empty { max-width: none; padding-block: 1.5rem; border: 1px dashed var(--border) }
.list > li { flex-wrap: wrap }
.list > li > div:first-child { flex: 1 1 13rem }
.list > li > .row { flex: none }
.list small { white-space: normal }

/* These are spaced by their own gaps. */
:is(.plate, .assignment, .assignment > div, .finding, .note, .round > div, .procedure fieldset, blockquote) > * { margin-block: 0 }

.brand { font-family: var(--font-heading); font-size: 1.3rem; font-weight: 700; text-transform: uppercase }
.shell.side nav [aria-current] { background: var(--card) }
.account a { display: flex; align-items: center; gap: .5rem; color: inherit; text-decoration: none }

.eyebrow {
  display: flex; align-items: center; gap: .4rem;
  color: var(--primary-text); font: 600 .75rem/1.4 var(--font-typed); letter-spacing: .08em; text-transform: uppercase;
}

/* A remark in the margin, as a manual's NOTE is. */
.note {
  display: flex; flex-wrap: wrap; align-items: center; justify-content: space-between; gap: .75rem;
  padding: .75rem 1rem; border-inline-start: 4px solid var(--primary);
  background: color-mix(in oklab, var(--primary) 8%, transparent);
}
.note > p { flex: 1 1 18rem; max-width: none }
.note .button { background: var(--card) }

/* ## Signing in */

.welcome {
  display: grid; grid-template-columns: repeat(auto-fit, minmax(min(20rem, 100%), 1fr)); gap: 2.5rem;
  align-content: center; align-items: center; max-width: 58rem; min-height: 100dvh; margin-inline: auto; padding: 1.5rem;
}
.welcome h1 { font-size: clamp(2.5rem, 7vw, 4rem); line-height: 1; text-transform: uppercase }
.outline { padding: 0; border-top: 3px solid var(--foreground); list-style: none; counter-reset: step }
.outline li { display: flex; gap: 1rem; margin: 0; padding-block: .6rem; border-bottom: 1px solid var(--border) }
.outline li::before { counter-increment: step; content: counter(step); color: var(--primary-text); font-family: var(--font-typed); font-weight: 700 }

.sign-in { width: 100%; max-width: 24rem; margin-inline: auto }
.signed-out { visibility: hidden }
.sign-in-again { width: 26rem; border: 0; background: none; box-shadow: none }
.sign-in-again[open] { display: grid; gap: 1rem }
.sign-in-again > .row { order: -1 }
.sign-in-again::backdrop { background: var(--background) }

/* ## A round */

.plate { display: grid; gap: 1rem; border-top: 6px solid var(--foreground) }
.plate > header { display: flex; flex-wrap: wrap; align-items: center; justify-content: space-between; gap: 1rem }
.plate h1 { font-size: clamp(2rem, 8vw, 3rem); text-transform: uppercase }
.plate > p { max-width: 42rem }

.stamp {
  padding: .2rem .7rem; border: 3px double currentColor; border-radius: 4px; rotate: -4deg;
  color: var(--primary-text); font: 700 1rem var(--font-typed); letter-spacing: .12em; text-transform: uppercase; white-space: nowrap;
}
.stamp.finished { color: var(--good) }
.stamp.waiting { border: 2px dashed; color: var(--muted-foreground); rotate: none }

.envelopes { display: flex; flex-wrap: wrap; align-items: center; gap: .4rem }
.envelopes span { display: flex; color: var(--primary-text) }
.envelopes span.opened { color: var(--good) }
.envelopes svg { width: 2rem; height: 2rem; stroke-width: 1.5 }
.envelopes p { margin: 0; margin-inline-start: .4rem; font-weight: 600 }

.round { display: flex; flex-wrap: wrap; align-items: center; gap: 1rem 2rem; color: inherit; text-decoration: none }
.round:hover { border-color: var(--foreground) }
.round .stamp { min-width: 8.5rem; text-align: center }
.round > :first-child { flex: 1 1 14rem }

.names { columns: 14rem; padding: 0; list-style: none }
.names li { margin: 0; padding-block: .4rem; border-bottom: 1px solid var(--border); break-inside: avoid }
.ticket { height: fit-content; padding: .35rem .7rem; border: 1.5px dashed; font: 700 .95rem var(--font-typed); white-space: nowrap }
code { overflow-wrap: anywhere }

.assignment { display: flex; flex-wrap: wrap; align-items: center; gap: 1rem; border: 2px dashed var(--primary) }
.assignment > div { display: grid; flex: 1 1 16rem; gap: .2rem }

.stats { margin-top: 2rem }
.stats dt a { color: inherit }
.stats dd:first-of-type { font-size: 2.5rem; line-height: 1.1 }

.facts { display: grid; grid-template-columns: repeat(auto-fit, minmax(min(12rem, 100%), 1fr)); gap: 1rem 2rem }
.facts dt { color: var(--muted-foreground); font: 600 .7rem/1.6 var(--font-typed); letter-spacing: .08em; text-transform: uppercase }
.facts dd { margin: 0; white-space: pre-line }

/* ## Numbered procedures */

.procedure { display: grid; gap: 0; padding: 0; border-top: 3px solid var(--foreground); list-style: none; counter-reset: step }
.procedure > li {
  display: grid; grid-template-columns: 2.25rem minmax(0, 1fr) auto; gap: .5rem 1rem;
  margin: 0; padding-block: 1.25rem; border-bottom: 1px solid var(--border);
}
.procedure > li::before {
  counter-increment: step; content: counter(step);
  display: grid; place-items: center; width: 2.25rem; height: 2.25rem;
  background: var(--foreground); color: var(--background); font: 700 1.1rem var(--font-typed);
}
.procedure.compact > li { grid-template-columns: 2.25rem minmax(0, 1fr); padding-block: .9rem }

.procedure .stack { --gap: .5rem }
.procedure output { font: 700 1.4rem/2.25rem var(--font-typed); text-align: end; white-space: nowrap }
.procedure > li:last-child > output { height: fit-content; padding-inline: .6rem; background: var(--primary); color: var(--primary-foreground) }
.procedure :is(h2, h3) { padding-top: .25rem; line-height: 1.15 }

.counted-finding { display: flex; align-items: center; gap: .6rem; max-width: 28rem }
.counted-finding .badge { justify-content: center; min-width: 4.2rem }
.counted-finding small { display: block }
.counted-finding b { flex: none; margin-inline-start: auto; font-family: var(--font-typed) }

figure { display: grid; gap: .75rem; margin: 0; padding: 1rem; border: 1px solid var(--border); background: var(--card) }
figcaption { display: flex; flex-wrap: wrap; gap: .25rem 1rem; color: var(--muted-foreground); font-size: .85rem }
figcaption b { color: var(--foreground); font-family: var(--font-typed) }
figcaption span { display: flex; align-items: center; gap: .35rem }
.lots { display: flex; flex-wrap: wrap; gap: 4px }
figure i { width: 1.1rem; height: 1.6rem; border: 1.5px solid var(--foreground); border-radius: 2px; print-color-adjust: exact }
figcaption i { width: .7rem; height: 1rem }
figure .base { background: var(--foreground) }
figure .month { background: repeating-linear-gradient(135deg, var(--foreground) 0 1.5px, transparent 1.5px 4.5px) }
figure .unfixed { border-color: var(--primary); background: var(--primary) }
figure .extra { border-color: var(--primary); background: repeating-linear-gradient(45deg, var(--primary) 0 2px, transparent 2px 4.5px) }
figure .other { border-color: color-mix(in oklab, var(--foreground) 30%, transparent) }

@media (width < 40rem) {
  .procedure > li { grid-template-columns: 2.25rem minmax(0, 1fr) }
  .procedure > li > :is(output, .ticket) { grid-column: 2; justify-self: end }
}

/* ## The inspection sheet */

.sheet { max-width: none }
.legend { display: flex; flex-wrap: wrap; gap: .4rem 1.5rem; padding: 0; list-style: none; color: var(--muted-foreground) }
.legend li { display: flex; align-items: center; gap: .5rem; margin: 0 }
.procedure fieldset { display: flex; flex-wrap: wrap; align-items: start; gap: .5rem 1.5rem; min-width: 0; margin: 0; padding: 0; border: 0 }
.procedure fieldset > :first-child { flex: 1 1 14rem }
.procedure fieldset > :nth-child(n + 3) { flex-basis: 100% }
.procedure fieldset p { margin: 0 }
.grades { display: flex; flex-wrap: wrap; gap: .4rem }
.grades label {
  --tone: var(--foreground);
  display: flex; align-items: center; gap: .4rem; min-height: 2.5rem; padding-inline: .7rem;
  border: 1px solid var(--border); border-radius: var(--radius); background: var(--card); cursor: pointer;
}
.grades .grade-pass { --tone: var(--good) }
.grades .grade-minor, .grades .grade-major { --tone: var(--warning) }
.grades .grade-critical { --tone: var(--destructive) }
.grades label:has(:checked) { border-color: var(--tone); background: color-mix(in oklab, var(--tone) 14%, var(--card)); font-weight: 600 }
@media (width < 40rem) {
  .grades { flex: 1 1 100%; flex-wrap: nowrap; gap: .25rem }
  .grades label { flex: 1; flex-direction: column; gap: .15rem; padding: .4rem 0; font-size: .85rem }
}
#recheck .segmented { flex: none }
@media (width < 40rem) {
  #recheck .segmented { flex-basis: 100% }
  #recheck .segmented button { flex: 1; min-height: 2.5rem; padding-inline: 0 }
}
.closing { display: grid; grid-template-columns: repeat(auto-fit, minmax(min(16rem, 100%), 1fr)); gap: 1rem; align-items: start }
footer output { flex: 1 1 16rem; color: var(--muted-foreground) }

/* ## Findings */

.finding { display: grid; gap: .5rem }
.finding h3 { margin-inline-end: auto }
.finding > header { display: flex; align-items: center; gap: .6rem }
.deadline { font-weight: 600 }
.cost { font: 700 1rem var(--font-typed); white-space: nowrap }
blockquote { margin: 0; padding-inline-start: .8rem; border-inline-start: 3px solid var(--border); color: inherit }
blockquote p { white-space: pre-line }
.reply { display: flex; flex-wrap: wrap; gap: .5rem; max-width: none; padding-top: .4rem }
.reply > button { align-self: end }
.reply > div { flex: 1 1 16rem }

/* ## A kitchen's record of draws */

.note > .tally { flex-basis: 100%; font: 700 1.5rem/1.2 var(--font-heading) }

/* ## Accounts */

.invitation > button { align-self: end }
.invitation { max-width: none; grid-template-columns: repeat(auto-fit, minmax(min(13rem, 100%), 1fr)); align-items: end }
