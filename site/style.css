@import "stet/look";

@palette { color: #0b7a75; gray: cool }

:root {
  --font-size: 0.875rem;
  --spacing: 3.5px;
  --old: light-dark(#a5acf2, #565fb5);
  --new: light-dark(#0b8276, #3cc9b5);
  --move: 350ms;
  font-variant-numeric: tabular-nums;
}

@media (prefers-reduced-motion) { :root { --move: 0s } }
@keyframes appear { from { opacity: 0; scale: 0.7 } }

/* A copy that's serving is solid, and one that only takes up memory is striped. */
.is-old_serving, .is-stopping { --tone: var(--old) }
.is-new_serving, .is-starting { --tone: var(--new) }
.is-old_serving, .is-new_serving { background-color: var(--tone) }
.is-new_serving { color: var(--card) }
.is-unplaced { background: var(--destructive-soft); outline: 1px dashed var(--destructive); outline-offset: -1px }
.is-other_work { background-color: var(--accent) }

.is-stopping, .is-starting {
  --stripe: color-mix(in srgb, var(--tone) 35%, transparent);
  background-color: color-mix(in srgb, var(--tone) 18%, var(--card));
  background-image: repeating-linear-gradient(135deg, var(--stripe) 0 4px, transparent 4px 8px);
}

/* Forced colors would take away every fill. These stand out on a light theme and on a dark one, and
   differ by brightness and pattern as well as by hue. */
@media (forced-colors: active) {
  .is-old_serving, .is-stopping, .is-starting, .is-new_serving, .is-other_work, .is-unplaced { forced-color-adjust: none }
  .is-old_serving, .is-stopping { --tone: #6c74f0 }
  .is-new_serving, .is-starting { --tone: color-mix(in srgb, #00c8a8 40%, CanvasText) }
  .is-stopping { background: repeating-linear-gradient(135deg, var(--tone) 0 2.12px, Canvas 0 4.24px) }
  .is-starting { background: repeating-linear-gradient(45deg, var(--tone) 0 2.12px, Canvas 0 4.24px) }
  .is-other_work { background: repeating-conic-gradient(CanvasText 0 25%, Canvas 0 50%) 0 0 / 4px 4px }
  .is-unplaced { --tone: #f0483e; background: conic-gradient(var(--tone) 25%, Canvas 0) 0 0 / 4px 4px; outline-color: var(--tone) }
}

.box {
  display: grid;
  grid-template-columns: minmax(0, 1fr);
  align-content: start;
  gap: 0.625rem;
  padding: 0.875rem 1rem;
  border: 1px solid var(--border);
  border-radius: 0.75rem;
  background: var(--card);
}
