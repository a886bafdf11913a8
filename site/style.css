@import "stet/look";
@palette { color: #3d9fc4; gray: cool }

:root { --font-heading: Georgia, "Times New Roman", serif; --gold: #ffd27a; --glass: rgb(8 32 54 / 0.86); }
html, body { height: 100%; overflow: hidden; background: #0a2238; }
canvas { position: fixed; inset: 0; width: 100%; height: 100%; touch-action: none; cursor: grab; }
canvas:active { cursor: grabbing; }

/* The wind can be dragged through the glass. */
.glass {
  position: fixed;
  margin: 0;
  border-radius: 12px;
  color: #eef7fc;
  background: var(--glass);
  pointer-events: none;
  user-select: none;
}

/* The keys' hold on the wind. It's a diamond, so that it isn't taken for a dot or a gap's ring. */
.marker {
  position: fixed;
  width: 16px;
  height: 16px;
  border: 3px solid #fff;
  box-shadow: 0 0 0 2px #0a2238, inset 0 0 0 2px #0a2238;
  transform: translate(-50%, -50%) rotate(45deg);
  pointer-events: none;
}

/* A touch that starts on a button stays the button's, even if its icon changes or another finger moves. */
button { touch-action: none; }
button svg { pointer-events: none; }

.buttons { top: 12px; right: 12px; display: flex; padding: 2px; pointer-events: auto; }

.news {
  inset: auto 0 14px;
  width: fit-content;
  max-width: calc(100% - 24px);
  margin-inline: auto;
  padding: 8px 18px;
  font-size: 1rem;
  text-align: center;
}
.news small { display: block; color: #a9c8db; }

/* The news and the panel let a gap's mark or a bear show through. They turn sheer at once, and solid gently. */
.news, .panel { transition: background 0.4s, opacity 0.4s; }
.sheer {
  background: rgb(8 32 54 / 0.45);
  text-shadow: 0 0 2px #082036, 0 0 3px #082036, 0 0 4px #082036;
  transition: none;
}
.faint { background: rgb(8 32 54 / 0.25); text-shadow: 0 0 1px #082036, 0 0 2px #082036, 0 0 2px #082036; opacity: 0.6; }
.panel.sheer :is(dt, .helped) { color: inherit; }

/* The card takes the news's place. */
.ending {
  inset: auto 0 14px;
  display: grid;
  gap: 6px;
  width: min(21rem, 100% - 24px);
  margin-inline: auto;
  padding: 14px 16px 16px;
  text-align: center;
  outline: none;
}
.ending h2, .ending p, .ending ul { margin: 0; }
.ending h2 { font-family: var(--font-heading); font-size: 1.5rem; font-weight: 400; }
.ending ul { padding: 0; list-style: none; font-size: 0.8rem; color: #a9c8db; }
.ending li { margin: 0; }
.ending .row { justify-content: center; margin-top: 6px; }
.ending button { pointer-events: auto; }

/* The help can't be scrolled while a finger holds the wind, so its button stays in reach. */
.help[open] { display: flex; flex-direction: column; gap: 12px; }
.help > .stack { overflow-y: auto; border-bottom: 1px solid #fff3; }
.help > button { flex: none; align-self: start; }

.stars { display: inline-flex; vertical-align: -0.125em; color: #a9c8db; }
.stars svg { width: 1em; height: 1em; }
.stars .lit { color: var(--gold); fill: currentColor; }
.earned { font-size: 1.8rem; line-height: 1; }

.bridged, .ending strong, .panel .running { color: var(--gold); }

.panel { top: 12px; left: 12px; display: grid; gap: 8px; width: 12rem; padding: 10px 14px 12px; font-size: 0.78rem; }
.panel h1 { margin: 0; font-size: 1.1rem; font-weight: 400; white-space: nowrap; }
.panel dl { display: block; margin: 0; }
.panel dl div { display: flex; justify-content: space-between; }
.panel dt { color: var(--ice, #a9c8db); font-size: inherit; }
.panel dd { margin: 0; font-variant-numeric: tabular-nums; }

.helped { margin: 0; color: #a9c8db; font-style: italic; }

.thick { --ice: #ffffff; }
.thin { --ice: #86c0dc; }
.slush { --ice: #4fb3b0; }
.shares { display: flex; gap: 2px; height: 6px; }
.shares span { border-radius: 3px; background: var(--ice); }

@media (max-width: 700px), (max-height: 500px) {
  .panel { gap: 4px; padding-block: 6px 9px; font-size: 0.7rem; line-height: 1.25; }
  .panel .volumes { display: none; }
  .news { font-size: 0.85rem; }
  .ending { gap: 3px; padding: 8px 10px 10px; font-size: 0.8rem; line-height: 1.25; }
  .ending h2 { font-size: 1.2rem; }
  .ending ul { font-size: 0.72rem; }
}

/* In a very short window, the panel's rows close up to stay above the bear. */
@media (max-height: 350px) {
  .panel { line-height: 1.1; }
}

/* In a tall or small window, the card and the buttons move aside from the panel and the den. */
@media (orientation: portrait), (max-width: 440px) {
  .buttons { flex-direction: column; }
}
@media (orientation: landscape) and ((max-width: 780px) or (max-height: 500px)) {
  .ending { left: auto; right: 12px; width: min(21rem, 100% - 12rem - 36px); }
}

/* A narrow window has the bears at the middle of its top and bottom, so the panel, the buttons and the news make room. */
@media (max-width: 430px) {
  .panel { top: 6px; left: 6px; width: calc(50% - 18px); padding-inline: 9px; }
  .panel h1 { font-size: 0.9rem; white-space: normal; }
  .buttons { top: 6px; right: 6px; }
  .news { bottom: 6px; max-width: calc(100% - 12px); padding: 5px 8px; font-size: 0.75rem; }
  .news small { font-size: inherit; }
}
