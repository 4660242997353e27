/* The buttons are on the side that stays put as the card grows, so Next gap can be pressed again. */
.study {
  grid-area: study;
  place-self: start;
  display: grid;
  grid-template: "name buttons" auto "facts facts" minmax(0, 1fr) "state state" auto / 1fr auto;
  gap: 3px 8px;
  align-items: center;
  width: 284px;
  max-height: 100%;
  padding: 7px 8px 8px 14px;
  font-size: 12px;
  line-height: 1.4;
  color: #b9c1d9;
}

h2 { grid-area: name; margin: 0; font: 500 16px/1.3 var(--font-sans); }
b { color: white; font-weight: 600; }
.buttons { grid-area: buttons; display: flex; gap: 4px; }
button { padding-inline: 9px; }
.facts { grid-area: facts; align-self: stretch; display: grid; gap: 4px; padding-right: 6px; overflow-y: auto; }
p, dl, dt, dd { display: block; margin: 0; font: inherit; }
.meaning { color: white; font-size: 12.5px; }
dl { display: grid; grid-template-columns: 1fr 1fr; gap: 0 14px; padding: 4px 0; border-block: 1px solid #ffffff1c; }
dl div { display: flex; justify-content: space-between; gap: 6px; }
dt { color: #8690ad; white-space: nowrap; }
dd { color: white; font-variant-numeric: tabular-nums; }

/* These are like the two markers, their circles, and the label's dot. */
.bright, .grey { white-space: nowrap; }
.bright { color: #fff3c4; }
.grey { color: #a9adb8; }
:is(.bright, .grey, .state)::before { content: ""; display: inline-block; flex: none; width: 8px; height: 8px; margin-right: 4px; border: 1.5px solid; border-radius: 50%; }
.state { grid-area: state; display: flex; align-items: baseline; }
.key { display: flex; flex-wrap: wrap; column-gap: 10px; }
.key span::before, .state:not(.forming)::before { background: currentColor; }
.state span { color: white; }

@media (max-height: 720px) {
  .study { line-height: 1.25; }
  .facts { gap: 3px; }
}

@media (max-width: 760px), (max-height: 500px) {
  .study {
    grid-area: moons;
    place-self: end;
    grid-template: "name name" auto "facts facts" minmax(0, 1fr) "state buttons" auto / 1fr auto;
    gap: 2px 6px;
    width: 370px;
    max-width: 100%;
    padding: 7px 6px 6px 12px;
    font-size: 11px;
    line-height: 1.3;
  }

  h2 { font-size: 14px; }
  .facts { gap: 2px; }
  dl { padding: 3px 0; }

  /* On its side, a phone has the planet's middle just to the left of the card. */
  @media (min-width: 560px) { .study { width: min(350px, 50vw - 30px); } }
}
