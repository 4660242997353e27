canvas { position: fixed; inset: 0; width: 100%; height: 100%; touch-action: none; outline: none; }
canvas.can-carry { cursor: grab; }
canvas.can-follow { cursor: pointer; }
canvas.can-aim { cursor: crosshair; }
canvas.can-place { cursor: copy; }
