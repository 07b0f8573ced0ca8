html, body { margin: 0; height: 100%; overflow: hidden; color: white; background: black; }
canvas { position: fixed; inset: 0; width: 100%; height: 100%; touch-action: none; }
.notice { position: fixed; margin: 1rem; }
