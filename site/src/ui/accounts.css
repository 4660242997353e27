.accounts { grid-area: ledger; place-self: end start; width: 236px; padding: 8px 14px 10px; font-size: 12px; line-height: 1.45; }
svg { display: block; width: 100%; height: 40px; margin-bottom: 7px; opacity: 0.85; }
dl, dt, dd { display: block; margin: 0; font: inherit; }
dl div { display: flex; justify-content: space-between; gap: 10px; }
dt { color: #8690ad; white-space: nowrap; }
dd { color: #cdd4ea; font-variant-numeric: tabular-nums; }
.total { margin-top: 3px; padding-top: 3px; border-top: 1px solid #ffffff1c; }
.total dd { color: white; }

@media (max-width: 760px), (max-height: 500px) {
  .accounts { width: 190px; padding: 6px 10px; font-size: 10.5px; line-height: 1.3; }
  svg { display: none; }
}
