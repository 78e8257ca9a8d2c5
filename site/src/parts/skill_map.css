.scroller { overflow-x: auto; border-radius: 1rem }

.map {
  position: relative;
  container-type: inline-size;
  min-width: 62rem;
  background: linear-gradient(light-dark(#cfe3ee, #141d30), light-dark(#f7ecd7, #33293a) 65%);
}

svg { position: absolute; inset: 0; width: 100%; height: 100% }

.sun { fill: light-dark(#f2b843, #e8e2cf) }
.far { fill: light-dark(#b4bdd0, #363c54) }
.snow { fill: light-dark(#fdfdfb, #8890a8) }
.terrace-4 { fill: light-dark(#d3bca6, #54463e) }
.terrace-3 { fill: light-dark(#dcc08c, #57492f) }
.terrace-2 { fill: light-dark(#d5cb88, #4c4a2b) }
.terrace-1 { fill: light-dark(#b9c885, #39482c) }
.terrace-0 { fill: light-dark(#98b97e, #2a402c) }

.trail { fill: none; stroke: light-dark(#5d4630, #d8c7a8); stroke-width: 2 }
.arrow { fill: light-dark(#5d4630, #d8c7a8) }

[data-level="mastered"] { --fill: #2c6a49; --ink: #fff }
[data-level="assumed"] { --fill: light-dark(#dcefdc, #263d30); --edge: 1.5px dashed light-dark(#2c6a49, #7fb898) }
.is-waiting { --fill: var(--cochineal); --ink: #fff }
.is-occupied { --edge: 2px solid light-dark(var(--indigo), #9db8e8) }

.stop { position: absolute; translate: -50% -50%; font-size: 1.06cqw }

.stop button, .legend li::before {
  border: var(--edge, 1px solid #0003);
  color: var(--ink, var(--foreground));
  background: var(--fill, var(--card));
}

.stop button {
  display: flex;
  align-items: center;
  justify-content: start;
  gap: 0.45em;
  width: 100%;
  height: 100%;
  min-height: 0;
  padding: 0 0.3em 0 0.55em;
  border-radius: 0.6em;
  box-shadow: 0 2px 0 #0002;
  font-size: 1em;
  font-weight: 500;
  line-height: 1.15;
  text-align: start;
  text-wrap: balance;
}

.stop button:hover { box-shadow: 0 0 0 3px var(--marigold) }
.order { font-size: 0.8em; opacity: 0.7 }

/* This marks a skill that waits, for those who can't tell it by its color. */
.hourglass {
  position: absolute;
  inset: auto -0.5em -0.6em auto;
  display: flex;
  padding: 0.25em;
  border-radius: 50%;
  color: #111;
  background: var(--marigold);
}

/* The pupils stand on top of their skill. */
.climbers {
  position: absolute;
  inset: auto 0 calc(100% + 0.2em);
  display: flex;
  flex-wrap: wrap-reverse;
  gap: 0.2em;
}

.climber {
  padding: 0.12em 0.6em;
  border-radius: 0.8em;
  color: #fff;
  background: var(--indigo);
  font-weight: 600;
  line-height: 1.35;
  text-decoration: none;
  overflow-wrap: anywhere;
}

.in-difficulty { background: var(--cochineal) }
.in-difficulty::before { content: "!\a0" }

.legend { position: absolute; top: 1.25rem; left: 1.5rem; margin: 0; padding: 0; list-style: none }
.legend li { display: flex; align-items: center; gap: 0.5rem; margin: 0 0 0.3rem }
.legend li::before { content: ""; width: 1.4rem; height: 0.95rem; border-radius: 0.25rem }
