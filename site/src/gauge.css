.gauge { position: relative; display: block; height: 6px; margin-block: 0.35rem; border-radius: 3px; background: var(--accent) }
.gauge > span { position: absolute; inset-block: 0 }
.allowed { border-radius: 3px; background: color-mix(in oklab, var(--success-mark) 42%, var(--card)) }
.gauge > .pin { inset-block: -3px; width: 12px; translate: -50%; border: 2px solid var(--card); border-radius: 50%; background: var(--tone) }

/* A "less than" could be anywhere up to its bound. */
.gauge > .up-to {
  inset-block: -2px;
  left: 0;
  border-right: 2px solid var(--tone);
  background: repeating-linear-gradient(120deg, var(--tone) 0 1px, transparent 1px 4px);
}
