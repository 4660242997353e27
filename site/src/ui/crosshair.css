/* This takes the place of the canvas's focus ring. It stays in sight over the panels. */
.crosshair { position: fixed; z-index: 1; margin: 0; pointer-events: none; }
.crosshair::before { content: "+"; position: absolute; translate: -50% -50%; font: 28px/1 monospace; color: white; text-shadow: 0 0 3px black, 0 0 3px black; }
span { position: absolute; translate: -50% 20px; padding: 0 8px; border-radius: 9px; background: #070914c8; font-size: 11.5px; white-space: nowrap; }
