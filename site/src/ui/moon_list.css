.moons { grid-area: moons; place-self: end; width: 330px; max-width: 100%; padding: 6px 6px 6px 14px; font-size: 12.5px; }
.foot, .moon { display: grid; grid-template-columns: 86px 2.4fr 1fr 28px; gap: 8px; align-items: center; }
.foot { color: #8690ad; }
.add { margin-left: -10px; padding-inline: 6px; justify-self: start; white-space: nowrap; }
.more { display: flex; justify-content: center; gap: 14px; margin: 0 8px 0 0; border-radius: 9px; background: #7fa8ff24; color: #c4d6ff; font-size: 12px; line-height: 18px; }
.more span { display: flex; align-items: center; gap: 3px; }
.lonely { grid-column: span 2; }
b { font-weight: 500; }
.moon button { color: #8690ad; }
.fold { justify-self: center; }
.fold:not(:hover) { background: none; }
.folded { width: auto; padding: 0; }
.folded .foot { display: flex; }
.folded .fold { border-radius: 13px; }

@media (max-width: 760px), (max-height: 500px) {
  .rows { max-height: 78px; overflow-y: auto; }
}
