.labels { position: fixed; inset: 0; margin: 0; padding: 0; list-style: none; pointer-events: none; }

li {
  position: absolute;
  display: flex;
  align-items: center;
  gap: 3px;
  margin: 0;
  translate: -4px -50%;
  font-size: 11.5px;
  line-height: 17px;
  white-space: nowrap;
  transition: opacity 0.6s;
}

li::before { content: ""; width: 8px; height: 8px; border-radius: 50%; background: currentColor; box-shadow: 0 0 0 1.5px #05060f; }
li.runs-left { flex-direction: row-reverse; translate: calc(4px - 100%) -50%; }
span { padding: 0 6px; border-radius: 9px; background: #070914c8; }
b { color: white; font-weight: 600; }

/* A lane that keeps time, but hasn't been cleared yet, has a hollow dot. */
li.forming { opacity: 0.7; }
li.forming::before { background: #05060f; box-shadow: inset 0 0 0 1.5px currentColor; }

/* The followed gap's label is filled with its moon's color. It's no larger, so it keeps its place. */
li[aria-current="true"] { opacity: 1; }
[aria-current="true"] span { background: currentColor; box-shadow: 0 0 0 1.5px #05060f, 0 0 12px 2px currentColor; -webkit-text-fill-color: #05060f; }
