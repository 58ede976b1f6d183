@import "stet/look";

/* The build works out the page's colors from this one. `stet doc PAGE-PARTS.look` has the other settings, and the classes. */
@palette { color: #1d4e9e; gray: cool }

.sign-in { width: 100%; max-width: 24rem; margin-inline: auto }
.signed-out { visibility: hidden }
.sign-in-again { width: 26rem; border: 0; background: none; box-shadow: none }
.sign-in-again[open] { display: grid; gap: 1rem }
.sign-in-again > .row { order: -1 }
.sign-in-again::backdrop { background: var(--background) }
fieldset[name=code] { display: contents }

/* The frame */
.brand svg { color: var(--primary-text) }
.columns.top { align-items: start }
.form-card { max-width: 36rem }
.inline-form { align-items: end }
input.code { text-transform: uppercase }

/* The screens before signing in */
.door { display: grid; grid-template-columns: 1fr 1fr; min-height: 100dvh }
.door > main { width: min(24rem, 100% - 2rem); margin: auto; padding-block: 2rem }
.door > aside {
  display: grid; align-content: center; gap: 1rem; padding: clamp(1.5rem, 6vw, 5rem);
  color: white; background: linear-gradient(160deg, #0b1c3a, #1d4e9e);
}
.door > aside svg { width: 2.5rem; height: 2.5rem; color: #fbbf24 }
.door > aside strong { font-size: clamp(1.6rem, 3.5vw, 2.8rem); line-height: 1.1; letter-spacing: -0.02em }
.door > aside p { max-width: 28rem; font-size: 1.1rem; color: #cfdcf5 }
@media (max-width: 48rem) { .door { grid-template: auto 1fr / 1fr } }

/* Records and forms */
.field-pairs { display: grid; grid-template-columns: repeat(auto-fit, minmax(13rem, 1fr)); gap: 1rem }
.qualification { display: flex; flex-wrap: wrap; align-items: center; gap: 0.25rem 0.75rem; min-height: 2.25rem }
.qualification > label { flex: 1 }
.qualification > input { width: auto }
.facts { display: flex; flex-wrap: wrap; gap: 1rem 2.5rem }
.facts dt { font-size: 0.8rem; font-weight: 400; color: var(--muted-foreground) }
.facts dd { margin: 0.15rem 0 0; font-weight: 500; --gap: 0.35rem }

/* A timeline, with the newest entry first */
.log { list-style: none; margin: 0; padding: 0 }
.log > li { position: relative; margin: 0; padding: 0 0 1rem 1.25rem; overflow-wrap: anywhere }
.log > li::before {
  content: ""; position: absolute; inset: 0.5rem auto -0.5rem 0.25rem; border-left: 1px solid var(--border);
}
.log > li:last-child::before { content: none }
.log > li::after {
  content: ""; position: absolute; left: 0; top: 0.45rem; width: 0.55rem; height: 0.55rem;
  border-radius: 50%; background: var(--muted-foreground);
}
.log p { margin: 0 }
.log small { color: var(--muted-foreground) }

/* Each kind of next step has a color, on the board and on a trip's own screen. */
.quiet { --tone: var(--muted-foreground) }
.to-ring { --tone: light-dark(#1d4e9e, #8fb4f5) }
.to-wait { --tone: light-dark(#96560a, #f2b95c) }
.to-award { --tone: light-dark(#15703c, #62d08f) }
.trouble { --tone: light-dark(#b4231b, #f79089) }

/* Flight strips */
.strips { display: grid; gap: 0.5rem; list-style: none; margin: 0; padding: 0 }
.strip {
  position: relative; display: grid; grid-template-columns: 6rem 1fr 1fr; align-items: center;
  gap: 0.4rem 1rem; margin: 0; padding: 0.75rem 1rem; overflow-wrap: anywhere;
  background: var(--card); border: 1px solid var(--border); border-left: 4px solid var(--tone);
  border-radius: var(--radius);
}
.strip:has(a.trip-number):hover { background: color-mix(in srgb, var(--tone) 6%, var(--card)) }
.strip p { margin: 0 }
.strip small { display: block; color: var(--muted-foreground) }
.strip .when strong { font-size: 1.15rem; font-variant-numeric: tabular-nums }
.strip .state > p:first-child { display: flex; align-items: center; gap: 0.5rem; font-weight: 600; color: var(--tone) }
.strip.quiet .state > p:first-child { color: inherit; font-weight: 500 }
.strip .state svg { flex: none; width: 1rem; height: 1rem }
.strip .state > small { padding-left: 1.5rem }
.trip-number { margin-right: 0.25rem; font-weight: 700; color: inherit; text-decoration: none }
.strip a.trip-number::after { content: ""; position: absolute; inset: 0 }
@media (max-width: 48rem) {
  .strip { grid-template-columns: 5.25rem 1fr }
  .strip .state { grid-column: 1 / -1 }
}
