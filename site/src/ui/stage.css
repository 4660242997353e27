canvas { position: fixed; inset: 0; width: 100%; height: 100%; touch-action: none; }
canvas.can-carry { cursor: grab; }
canvas.can-pour { cursor: crosshair; }
canvas.can-place { cursor: copy; }
