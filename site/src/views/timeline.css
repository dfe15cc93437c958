.timeline { position: relative; display: grid; gap: 5px; margin: 0; padding: 18px 0 4px; overflow: hidden; font-size: 0.85rem }

.years span {
  position: absolute;
  top: 0;
  bottom: 0;
  padding-left: 4px;
  border-left: 1px solid var(--rule);
  color: var(--muted-foreground);
}

.lane {
  position: relative;

  small { color: var(--muted-foreground) }
}

.bar { min-width: 3px; height: 11px; border: 1px solid var(--blue-fill); border-radius: 3px }
.runs-on { mask: linear-gradient(to left, transparent, #000 24px) }
.exclusive { background: var(--blue-fill) }
.shared { background: var(--blue-tint) }
.harmless { border-color: var(--gray-line); background: var(--gray-tint) }
.clash { border-color: var(--red-fill); background: var(--red-fill) }
.offer { border: 1px dashed var(--ink) }
.opening { border-color: var(--green); background: var(--green-tint) }
