@import "stet/look";
@palette { color: #3d9fc4; gray: cool }

html, body { height: 100%; overflow: hidden; background: #0a2238; }
canvas { position: fixed; inset: 0; width: 100%; height: 100%; touch-action: none; }
.alert { position: fixed; margin: 1rem; }
