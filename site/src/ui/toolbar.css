.tools { grid-area: tools; place-self: start end; display: flex; padding: 4px; }
[role="group"] { display: flex; gap: 2px; }
[role="group"] + [role="group"] { margin-left: 5px; padding-left: 5px; border-left: 1px solid #ffffff1c; }
button { color: #a4adc8; }
button[aria-pressed="true"] { color: white; background: #ffffff1f; }
.swatch { width: 16px; height: 16px; flex: none; border-radius: 50%; background: currentColor; }
[aria-pressed="true"] .swatch { box-shadow: 0 0 10px currentColor; }

/* The heading is beside the toolbar, and would wrap into the card's room. */
@media (min-width: 761px) and (max-width: 1060px) {
  button { width: 29px; min-width: 0; padding: 0; }
  @media (pointer: coarse) { button { width: 40px; } }
}

@media (max-width: 760px) {
  .tools { place-self: end stretch; }
  [role="group"] { flex: auto; gap: 0; min-width: 0; }
  button { flex: 1; width: 26px; min-width: 0; padding: 0; }
}

/* This leaves each button 24 pixels on the narrowest phone. */
@media (max-width: 360px) {
  .tools { padding-inline: 2px; }
  [role="group"] + [role="group"] { margin-left: 1px; padding-left: 1px; }
}
