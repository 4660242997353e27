.moons { grid-area: moons; place-self: end; width: 330px; max-width: 100%; padding: 6px 6px 6px 14px; font-size: 12.5px; }
.head, .moon { display: grid; grid-template-columns: 86px 2.4fr 1fr 28px; gap: 8px; align-items: center; }
.head { color: #8690ad; }
.head button { margin-left: -10px; padding-inline: 6px; justify-self: start; white-space: nowrap; }
.lonely { grid-column: span 3; }
b { font-weight: 500; }
.moon button { color: #8690ad; }

/* The sliders take their moon's color. */
input { width: 100%; min-width: 0; height: 24px; margin: 0; color: inherit; appearance: none; background: none; }
input::-webkit-slider-runnable-track { height: 2px; background: #ffffff30; }
input::-moz-range-track { height: 2px; background: #ffffff30; }
input::-webkit-slider-thumb { width: 12px; height: 12px; margin-top: -5px; border: 0; border-radius: 50%; appearance: none; background: currentColor; }
input::-moz-range-thumb { width: 12px; height: 12px; border: 0; border-radius: 50%; background: currentColor; }

@media (max-width: 760px), (max-height: 500px) {
  .moons { max-height: 122px; overflow-y: auto; }
}
