dt, h2 {
  color: var(--faint-ink);
  font: 500 0.72rem/1.4 var(--font-sans);
  letter-spacing: 0.12em;
  text-transform: uppercase;
}

.score { display: flex; justify-content: space-between; margin: 0 }
.score div:last-child { text-align: right }

.score dd {
  margin: 0;
  font: 400 2.9rem/1.1 var(--font-heading);
  font-variant-numeric: lining-nums tabular-nums;
}

.score .strokes { color: var(--faint-ink) }

.heap ul { display: grid; gap: 0.3rem; margin: 0.5rem 0 0; padding: 0; list-style: none }

.heap li {
  display: grid;
  grid-template-columns: 4.6rem 1fr 7rem;
  gap: 0.5rem;
  align-items: center;
  margin: 0;
  font-size: 0.82rem;
}

.count { text-align: right; white-space: nowrap; font-variant-numeric: tabular-nums }
.count small { color: var(--faint-ink); font-size: inherit }

.bar { display: block; height: 6px; overflow: hidden; border-radius: 3px; background: #ffffff14 }
.bar span { display: block; height: 100%; border-radius: inherit; box-shadow: inset 0 0 0 1px #fff3 }

.brush-state { --tone: var(--brass) }
.brush-state[data-advice="wait"] { --tone: var(--faint-ink) }
.brush-state:is([data-advice="spilling"], [data-advice="scattering"]) { --tone: #f08d6e }
.brush-state .bar span { background: var(--tone); transition: width 0.12s linear }
.advice { margin: 0 0 0.45rem; color: var(--tone); font: italic 1.15rem/1.3 var(--font-heading) }

/* The longest advice takes two lines here, and mustn't move the button that it says to press. */
@media (max-width: 340px) {
  .advice { min-height: 2.6em }
}

.caption { margin: 0; color: var(--faint-ink); font-size: 0.82rem }

/* These lie over the tray's rim, so that nothing moves under a finger as they come and go. */
.notices { position: absolute; inset: auto 0 0.2rem; display: grid; gap: 0.2rem; justify-items: center; pointer-events: none }
.notices p { margin: 0; padding: 0.15rem 0.8rem; border-radius: 1rem; background: #131114e6; font: italic clamp(0.9rem, 3cqmin, 1.15rem)/1.3 var(--font-heading) }
.notices .trouble { color: #f08d6e }
