@import "stet/look";

@palette { color: #7fa8ff; gray: cool; }

:root { --font-size: 14px; --radius: 10px; --font-heading: "Iowan Old Style", Palatino, Georgia, serif; }
html, body { margin: 0; height: 100%; overflow: hidden; background: #03040c; }

/* The controls keep to the corners, which the tipped ring leaves empty. */
.corners {
  position: fixed;
  inset: 0;
  display: grid;
  grid-template: "title tools" auto "title moons" 1fr "ledger moons" auto / minmax(0, 1fr) auto;
  gap: 8px;
  padding: 18px 20px;
  pointer-events: none;
  user-select: none;
}

.panel {
  border: 1px solid #ffffff14;
  border-radius: 14px;
  background: #090c1aeb;
  pointer-events: auto;
}

/* The heading is as dark as a panel, so that it can be read over clouds, but the pointer goes through it. */
.title { grid-area: title; place-self: start; padding: 7px 14px 9px; border-radius: 14px; background: #090c1aeb; }
.title h1 { margin: 0; font-size: 26px; font-weight: 400; letter-spacing: 0.01em; color: #f5ead2; }
.title p { margin: 4px 0 0; max-width: 25rem; color: #b9c1d9; }

/* It keeps the size of its longest hint. Otherwise pointing at a label could move that label, or the card. */
.title p { display: grid; }
.title p::after { content: attr(data-longest); visibility: hidden; }
.title p::after, .title p span { grid-area: 1 / 1; }

.no-gpu { position: fixed; inset: 45% 20px auto; text-align: center; }

@media (max-width: 760px) {
  .corners {
    grid-template: "title" auto "ledger" auto "." 1fr "moons" auto "tools" auto / minmax(0, 1fr);
    padding: 10px;
  }
}

@media (max-width: 760px), (max-height: 500px) {
  .title { padding: 4px 10px 6px; }
  .title h1 { font-size: 21px; }
  .title p { font-size: 12px; }

  /* The card takes the list's place, so that the ring stays in view. */
  .following .moons { display: none; }
}

/* A phone on its side has no room to stack all the panels. */
@media (min-width: 560px) and (max-width: 760px) and (max-height: 500px) {
  .corners { grid-template: "title title" auto "ledger moons" 1fr "tools tools" auto / minmax(0, 1fr) auto; }
  .following { grid-template: "title moons" auto "ledger moons" 1fr "tools tools" auto / minmax(0, 1fr) auto; }
}

/* A larger window has the card under the heading. If that's cramped, its neighbors make room. */
@media (min-width: 761px) and (min-height: 501px) {
  .following { grid-template: "title tools" auto "title moons" auto "study moons" minmax(0, 1fr) "ledger moons" auto / minmax(0, 1fr) auto; }
  @media (max-height: 580px) {
    .following .accounts svg { display: none; }
    .following .title p { font-size: 12px; }
  }
  @media (max-width: 880px) and (max-height: 660px) { .following .accounts { display: none; } }
}
