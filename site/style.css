@import "stet/look";

/* The build works out the page's colors from this one. `stet doc PAGE-PARTS.look` has the other settings, and the classes. */
@palette { color: #1d4e9e; gray: cool }

.sign-in { width: 100%; max-width: 24rem; margin-inline: auto }
.signed-out { visibility: hidden }
.sign-in-again { width: 26rem; border: 0; background: none; box-shadow: none }
.sign-in-again[open] { display: grid; gap: 1rem }
.sign-in-again > .row { order: -1 }
.sign-in-again::backdrop { background: var(--background) }

/* The frame */
.shell > header.dark { --background: #0b1c3a; --muted-foreground: #b4c2dc; color: var(--foreground); background: #0b1c3a }
.shell > header nav a[aria-current] { color: white }
.shell > header nav a[aria-current] svg { color: #fbbf24 }
.brand { white-space: nowrap }
@media (min-width: 48rem) { .shell > header nav a:is([aria-current], :hover) { background: #ffffff1f } }
@media (min-width: 48rem) and (max-width: 62rem) { .shell > header :is(nav svg, .wide-only) { display: none } }
.brand svg { color: #0b1c3a; background: #fbbf24 }
main.flow > :is(.stack, .with-sidebar, .columns) { margin-top: 1.75rem }
nav a { position: relative }
.badge.count { color: #0b1c3a; background: #fbbf24; font-weight: 700 }
@media (max-width: 48rem) { .badge.count { position: absolute; top: 0; left: 58% } }
.month-picker { flex-wrap: nowrap }
.month-picker strong { min-width: 8.5rem; text-align: center }
.columns.top { align-items: start }
.form-card { max-width: 36rem }
.inline-form > button { align-self: end }
.next-step + .stats { margin-top: 1.75rem }
input.code { text-transform: uppercase }

/* The screens before signing in */
.door { display: grid; grid-template-columns: 1fr 1fr; min-height: 100dvh }
.door > main { width: min(24rem, 100% - 2rem); margin: auto; padding-block: 2rem }
.door > aside {
  display: grid; align-content: center; gap: 1rem; padding: clamp(1.5rem, 6vw, 5rem);
  color: white; background: linear-gradient(160deg, #0b1c3a, #1d4e9e);
}
.door > aside svg { width: 2.5rem; height: 2.5rem; color: #fbbf24 }
.door > aside strong { font-size: clamp(1.6rem, 3.5vw, 2.8rem); line-height: 1.1; letter-spacing: -0.02em }
.door > aside p { max-width: 28rem; font-size: 1.1rem; color: #cfdcf5 }
@media (max-width: 48rem) { .door { grid-template: auto 1fr / 1fr } }

/* Records and forms */
.field-pairs { display: grid; grid-template-columns: repeat(auto-fit, minmax(13rem, 1fr)); gap: 1rem }
textarea.pasted { min-height: 14rem; max-height: 60dvh; white-space: pre; tab-size: 18 }
.picker { display: grid; gap: 0.35rem }
.hint { display: block; margin-top: 0.35rem; color: var(--muted-foreground) }
.qualification { display: flex; flex-wrap: wrap; align-items: center; gap: 0.25rem 0.75rem; min-height: 2.25rem }
.qualification > label { flex: 1 }
.qualification > input { width: auto }
.facts { display: flex; flex-wrap: wrap; gap: 1rem 2.5rem }
.facts dt { font-size: 0.8rem; font-weight: 400; color: var(--muted-foreground) }
.facts dd { margin: 0.15rem 0 0; font-weight: 500; --gap: 0.35rem }

/* A roster */
#roster h2 { margin: 0 }
#roster .withdrawn small { display: block }
#roster tr:has(.withdrawn) { color: var(--muted-foreground) }

/* A timeline, with the newest first */
.log { list-style: none; margin: 0; padding: 0 }
.log > li { position: relative; margin: 0; padding: 0 0 1rem 1.25rem; overflow-wrap: anywhere }
.log > li::before {
  content: ""; position: absolute; inset: 0.5rem auto -0.5rem 0.25rem; border-left: 1px solid var(--border);
}
.log > li:last-child::before { content: none }
.log > li::after {
  content: ""; position: absolute; left: 0; top: 0.45rem; width: 0.55rem; height: 0.55rem;
  border-radius: 50%; background: var(--muted-foreground);
}
.log p { margin: 0 }
.log small { color: var(--muted-foreground) }

/* Each kind of next step has a color, on the board and on a trip's own screen. */
.quiet { --tone: var(--muted-foreground) }
.to-ring { --tone: light-dark(#1d4e9e, #8fb4f5) }
.to-wait { --tone: light-dark(#96560a, #f2b95c) }
.to-award { --tone: light-dark(#15703c, #62d08f) }
.trouble { --tone: light-dark(#b4231b, #f79089) }

.stats > :is(.quiet, .to-ring, .to-wait, .to-award, .trouble) { border-top: 3px solid var(--tone) }

/* Flight strips */
.strips { display: grid; gap: 0.5rem; list-style: none; margin: 0; padding: 0 }
.strip {
  position: relative; display: grid; grid-template-columns: 6rem 1fr 1fr; align-items: start;
  gap: 0.4rem 1rem; margin: 0; padding: 0.75rem 1rem; overflow-wrap: anywhere;
  background: var(--card); border: 1px solid var(--border); border-left: 4px solid var(--tone);
  border-radius: var(--radius);
}
.strip:has(a.trip-number):hover { background: color-mix(in srgb, var(--tone) 6%, var(--card)) }
.strip .state { align-self: center }
.strip p { margin: 0 }
.strip small { display: block; color: var(--muted-foreground) }
.strip .when strong { font-size: 1.15rem; font-variant-numeric: tabular-nums }
.strip .state > p:first-child { display: flex; align-items: center; gap: 0.5rem; font-weight: 600; color: var(--tone) }
.strip.quiet .state > p:first-child { color: inherit }
.strip .state svg { flex: none; width: 1rem; height: 1rem }
.strip .state > p:has(svg) + small { padding-left: 1.5rem }
.strip .state > :is(button, .concern) { margin-top: 0.5rem }
.strip .state > .reason { font-size: inherit; color: inherit }
.trip-number { margin-right: 0.25rem; font-weight: 700; color: inherit; text-decoration: none }
.strip a.trip-number::after { content: ""; position: absolute; inset: 0 }
@media (max-width: 48rem) {
  .strip { grid-template-columns: 5.25rem 1fr }
  .strip .state { grid-column: 1 / -1 }
}

/* A trip's screen */
h1 .route { font-weight: 400; color: var(--muted-foreground) }
.with-sidebar { display: grid; grid-template-columns: minmax(0, 1fr) 18rem; align-items: start; gap: 2rem }
@media (max-width: 64rem) { .with-sidebar { grid-template-columns: minmax(0, 1fr) } }
.next-step {
  display: grid; gap: 0.75rem; padding: 1.25rem 1.5rem; overflow-wrap: anywhere;
  background: color-mix(in srgb, var(--tone) 7%, var(--card));
  border: 1px solid color-mix(in srgb, var(--tone) 35%, var(--card)); border-radius: var(--radius);
}
.next-step > *, .next-step h2 { margin: 0 }
.next-step h2, .next-step .phone { font-size: 1.5rem; line-height: 1.2 }
.next-step .who { display: flex; flex-wrap: wrap; justify-content: space-between; gap: 0.25rem 1rem }
.next-step .phone { font-weight: 600; font-variant-numeric: tabular-nums; color: var(--tone); text-decoration: none }
.next-step button { min-height: 2.5rem; padding-inline: 1rem; font-weight: 600 }
.next-step button:not(.primary) { background: var(--card); border: 1px solid var(--input) }
.next-step button:not(.primary):hover { border-color: var(--tone); color: var(--tone) }
.next-step .badge { font-weight: 600; color: var(--card); background: var(--tone) }
.eyebrow {
  display: flex; align-items: center; gap: 0.4rem; color: var(--tone);
  font-size: 0.75rem; font-weight: 700; letter-spacing: 0.06em; text-transform: uppercase;
}
.eyebrow svg { width: 1rem; height: 1rem }

/* A call list */
.ladder { list-style: none; margin: 0; padding: 0; border: 1px solid var(--border); border-radius: var(--radius); overflow: hidden }
.ladder:empty { display: none }
.ladder > li {
  display: grid; grid-template-columns: 1.75rem minmax(0, 14rem) minmax(0, 1fr) auto; align-items: center;
  gap: 0.25rem 0.75rem; margin: 0; padding: 0.6rem 0.9rem; background: var(--card);
}
.ladder > li + li { border-top: 1px solid var(--border) }
.ladder > .marked { background: color-mix(in srgb, var(--tone) 7%, var(--card)) }
.rank {
  display: grid; place-items: center; height: 1.75rem; border-radius: 1rem;
  font-size: 0.75rem; font-weight: 600; color: var(--muted-foreground); background: var(--muted);
}
.marked > .rank { color: var(--card); background: var(--tone) }
.person a { font-weight: 600; color: inherit; text-decoration: none; overflow-wrap: anywhere }
.person a:hover { text-decoration: underline }
.person small { display: block; color: var(--muted-foreground) }
.standing { display: flex; align-items: center; gap: 0.5rem; margin: 0; color: var(--tone) }
.to-ring:not(.marked) > .standing { color: var(--muted-foreground) }
.standing svg { flex: none; width: 1rem; height: 1rem }
.ladder .actions { display: flex; align-items: center; gap: 0.5rem }
@media (max-width: 48rem) {
  .ladder > li { grid-template-columns: 1.75rem minmax(0, 1fr) auto }
  .ladder .standing { grid-area: 2 / 2 / auto / -1 }
  .ladder .actions { flex-direction: column; align-items: end; gap: 0.25rem }
}
.log q { display: block; font-style: italic }

/* Concerns */
.concern {
  display: grid; gap: 0.6rem; padding: 0.9rem 1rem; overflow-wrap: anywhere; background: var(--card);
  border: 1px solid var(--border); border-left: 4px solid var(--tone); border-radius: var(--radius);
}
.concern p { margin: 0 }
.concern small { color: var(--muted-foreground) }
.finding { font-weight: 600; color: var(--tone) }
.concern .ruling { padding-top: 0.6rem; border-top: 1px solid var(--border) }
#waiting > .row > h2 { margin: 0 }
/* Fairness can have thousands of these. Past the first 200, only those near the screen are laid out.
   A loop's row_height could drop a card while its ruling was being typed. */
:is(#waiting, #ruled) > .concern:nth-child(n + 202) { content-visibility: auto; contain-intrinsic-height: auto 8rem }
