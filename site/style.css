@import "stet/look";

/* The buttons are ink, so that color always means a side: amber for the client, violet for the studio. */
@palette { color: #5b47d6; gray: warm; buttons: ink }

:root {
  --font-size: 15px;
  --radius: 10px;
  --client: #f5a524;
  --on-client: #3a2300;
  --client-text: #8f5200;
  --client-soft: #fff4de;
  --studio: #5b47d6;
  --on-studio: #fff;
  --studio-text: #4f3bc9;
  --studio-soft: #efecff;
  --worked: #c5ddce;
  --clock-case: #211f1d;
  --clock-face: #38342f;
}

@media screen and (prefers-color-scheme: dark) {
  :root {
    --client-text: #f8bd5c;
    --client-soft: #382a12;
    --studio: #6d5be4;
    --studio-text: #b6abff;
    --studio-soft: #28234a;
    --worked: #34503f;
    --clock-case: #38342f;
    --clock-face: #211f1d;
  }
}

/* Whatever belongs to a side takes its colors from one of these. */
.side-client { --side: var(--client); --on-side: var(--on-client); --side-text: var(--client-text); --side-soft: var(--client-soft) }
.side-studio { --side: var(--studio); --on-side: var(--on-studio); --side-text: var(--studio-text); --side-soft: var(--studio-soft) }
.badge:is(.side-client, .side-studio) { background: var(--side-soft); color: var(--side-text) }

/* The kinds of day, wherever one is drawn. */
[class*="kind-"] { --on-fill: var(--foreground); background: var(--fill); print-color-adjust: exact }
.kind-worked { --fill: var(--worked) }
.kind-client { --fill: var(--client); --on-fill: var(--on-client) }
.kind-studio { --fill: var(--studio); --on-fill: var(--on-studio) }
.kind-both { --fill: linear-gradient(to bottom right, var(--client) 50%, var(--studio) 0); --on-fill: #fff }
.kind-unsettled { --fill: linear-gradient(to top, var(--worked) 30%, var(--secondary) 0) }
.kind-off { --fill: repeating-linear-gradient(135deg, var(--accent) 0 2px, transparent 0 5px); --on-fill: var(--muted-foreground) }
.kind-ahead { --fill: var(--secondary); --on-fill: var(--muted-foreground) }
.swatch { display: inline-block; flex: none; width: .8rem; height: .8rem; border-radius: 3px }

.shell h1 { font-size: 1.9rem; letter-spacing: -.02em; overflow-wrap: anywhere }
:where(.shell) p { max-width: none; margin: 0 }
.shell hgroup p { margin-top: .25rem; overflow-wrap: anywhere }
form.card { align-self: start }
dialog [role=combobox] { width: 100% }
.halves { display: grid; grid-template-columns: repeat(auto-fit, minmax(min(22rem, 100%), 1fr)); column-gap: 1.25rem; margin-top: .75rem }
@media print { .screen-only { display: none } }

/* Paper can't be scrolled, so the statement's columns share its width, and break a word that's too long. */
.statement table { table-layout: fixed; width: 100%; min-width: 0 }
.statement :is(th, td) { white-space: normal; overflow-wrap: anywhere }
#changes th:nth-child(3) { width: 30% }
#changes th:nth-child(5) { width: 24% }
@media print, (min-width: 48rem) { .statement tbody :is(th, td) { padding-block: .6rem; vertical-align: baseline } }
@media print { .statement th { width: auto } }

.brand { display: flex; align-items: center; gap: .6rem; color: inherit; font-weight: 650; text-decoration: none }
.my-name { max-width: 14rem; overflow: hidden; text-overflow: ellipsis }
.logo { flex: none; width: 1.4rem; height: 1.4rem; border-radius: 50%; background: linear-gradient(90deg, var(--client) 47%, transparent 0 53%, var(--studio) 0) }

.lobby { --gap: 1.5rem; max-width: 26rem; margin-inline: auto; padding: 12vh 1rem 2rem }
.refusal { max-width: 34rem; margin-inline: auto; padding: 12vh 1rem; text-align: center }
.sign-in { width: 100%; max-width: 24rem; margin-inline: auto }
.signed-out { visibility: hidden }
.sign-in-again { width: 26rem; border: 0; background: none; box-shadow: none }
.sign-in-again[open] { display: grid; gap: 1rem }
.sign-in-again > .row { order: -1 }
.sign-in-again::backdrop { background: var(--background) }
