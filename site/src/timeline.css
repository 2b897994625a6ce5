.transport { display: flex; flex-wrap: wrap; align-items: center; gap: 0.375rem }
.play { min-width: 5.5rem }
.caption { flex: 1 1 18rem; margin: 0 0 0 0.375rem }

.timeline, .chart { --left: 2.5rem; --right: 4.75rem }

/* The unseen border keeps the focus ring clear of the labels, which reach the chart's edges. */
.timeline { position: relative; display: grid; margin: -0.375rem; border: 0.375rem solid transparent; border-radius: 0.375rem }
.timeline:has(:focus-visible) { outline: 2px solid var(--ring) }

/* The slider lies unseen over the chart, and its thumb is as wide as one column. */
input {
  position: absolute;
  inset: 0 var(--right) 0 var(--left);
  width: calc(100% - var(--left) - var(--right));
  height: 100%;
  margin: 0;
  padding: 0;
  appearance: none;
  opacity: 0;
  cursor: pointer;
}
input::-webkit-slider-thumb { width: calc(100% / var(--frames)); height: 7rem; appearance: none }
input::-moz-range-thumb { width: calc(100% / var(--frames)); height: 7rem }

.chart {
  position: relative;
  display: flex;
  height: 6.5rem;
  margin: 1rem var(--right) 1.375rem var(--left);
  color: var(--muted-foreground);
  font-size: 0.75rem;
}

.moment { position: relative; display: flex; flex: 1 1 0; flex-direction: column-reverse; min-width: 0 }
.bar { flex: none; margin-inline: clamp(0px, 10% - 0.75px, 1.5px) }
.timeline .moment:not(.current) .bar { opacity: 0.8 }
.current { z-index: 1; border-radius: 2px; outline: 2px solid var(--foreground) }
.current.stalled { outline-color: var(--destructive) }

.starts-wave::before { content: ""; position: absolute; top: 100%; height: 0.25rem; border-left: 1px solid var(--input) }
.tick, .axis { position: absolute; top: 100%; padding-top: 0.25rem; line-height: 1.2 }
.tick { padding-left: 0.25rem; border-left: 1px solid var(--input); white-space: nowrap }
.axis { left: calc(-1 * var(--left)) }

.limit { position: absolute; inset-inline: 0 calc(-1 * var(--right)); border-top: 1px dashed var(--foreground) }
.limit span { position: absolute; right: 0; white-space: nowrap }
.ceiling { bottom: 100% }
.ceiling span { bottom: 0 }

/* Forced colors would paint the unseen border, and a faded bar wouldn't match the legend. */
@media (forced-colors: active) {
  .timeline { border-color: Canvas }
  .timeline .moment:not(.current) .bar { opacity: 1 }
}
