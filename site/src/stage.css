.stage { display: flex; flex-wrap: wrap; gap: 0.625rem }

.zone {
  flex: 1 1 auto;
  padding: 0.625rem 0.75rem 0.5rem;
  border: 1px solid var(--border);
  border-radius: 0.625rem;
  background: var(--muted);
}

h3 { display: flex; justify-content: space-between; gap: 0.75rem; margin: 0 0 0.625rem; font-size: 0.8125rem }
h3 span { color: var(--muted-foreground); font-weight: 400 }

.machines { display: flex; flex-wrap: wrap; justify-content: center; gap: 0.625rem }
.machine { flex: 1 1 auto; width: 5.75rem; max-width: 8.5rem; font-size: 0.75rem; text-align: center }
.machine p { margin: 0; line-height: 1.35 }
.machine .name { margin-top: 0.375rem }
.free { color: var(--muted-foreground) }
.reasons { display: grid; place-content: start center; gap: 2px; min-height: 1.5rem; margin-top: 2px }
.reasons .badge { justify-content: center; font-size: 0.6875rem; white-space: normal }

/* `sliver_of` in blocks.stet relies on the least heights of a bay and of a tank. */
.bay { display: flex; align-items: end; height: clamp(11.5rem, 100dvh - 38.5rem, 22rem) }

/* The wall is a shadow and not a border, so that all of the height stands for memory or CPU. */
.tank, .gauge ul {
  position: relative;
  flex: 1;
  min-height: 1.5rem;
  margin: 0 2px;
  padding: 0;
  overflow: hidden;
  border-radius: 0.375rem;
  background: var(--card);
  box-shadow: 0 0 0 1px var(--card), 0 0 0 2.5px var(--input);
  list-style: none;
  transition: height var(--move);
}

.block, .slice {
  position: absolute;
  inset-inline: 1px;
  display: flex;
  align-items: center;
  justify-content: center;
  overflow: hidden;
  border-radius: 0.3rem;
  outline: 1px solid var(--card);
  outline-offset: -1px;
  line-height: 1;
  white-space: nowrap;
  transition: bottom var(--move), height var(--move), background-color var(--move);
  animation: appear var(--move);
}

/* A gauge's label stands above its bay, so that the gauge has all of the bay's height. */
.with-cpu .bay { gap: 0.25rem; margin-top: 0.875rem }
.gauge { position: relative; display: flex; flex: none; width: 1.125rem; height: 100% }
.gauge span { position: absolute; right: 0; bottom: calc(100% + 2px); color: var(--muted-foreground); font-size: 0.625rem }
.gauge ul { border-radius: 3px }
.slice { border-radius: 2px }

/* An outline would cover a thin band, and faint stripes would pass for free memory. */
.band { --stripe: var(--tone); border-radius: 0; outline: none }

/* In a narrow block, the memory wraps out of sight. */
.block p { display: flex; flex-wrap: wrap; justify-content: center; gap: 0 0.375rem; height: 1lh; overflow: hidden }

.key { display: flex; flex-wrap: wrap; align-items: center; justify-content: space-between; gap: 0.5rem; min-height: 1.75rem; font-size: 0.75rem }
.legend { display: flex; flex-wrap: wrap; gap: 0.25rem 0.875rem; margin: 0; padding: 0; color: var(--muted-foreground) }
.legend li { display: flex; align-items: center; gap: 0.375rem; margin: 0 }
.swatch { width: 1rem; height: 0.75rem; border-radius: 3px }

/* A machine has up to three states at once. Keeping room for them holds the page still as it plays. */
.tally { display: grid; place-content: start center; min-height: 3lh; margin: 2px 0 0; padding: 0; line-height: 1.35 }
.tally li { display: flex; align-items: center; gap: 0.3em; min-width: 0; margin: 0; white-space: nowrap }
.tally .swatch { width: 0.75em; height: 0.75em; border-radius: 2px }

.waiting { display: flex; flex-wrap: wrap; align-items: center; gap: 0.375rem; color: var(--destructive) }

.homeless {
  padding: 0.1875rem 0.875rem;
  border: 1.5px dashed;
  border-radius: 0.3rem;
  background: var(--destructive-soft);
  animation: appear var(--move);
}

.dense .machines { gap: 0.25rem }
.dense .machine { width: 3.875rem; font-size: 0.625rem }
.dense .bay { height: 11.5rem }
.dense .reasons .badge { padding-inline: 2px; font-size: inherit }

.with-cpu .machines { column-gap: 0.75rem }
.with-cpu .machine { width: 7rem; max-width: 9.875rem }
.with-cpu.dense .machine { width: 5.625rem }

@media (width < 40rem) {
  .zone { padding-inline: 0.375rem }
  .machine { width: 4rem; max-width: 5rem; font-size: 0.6875rem }
  .with-cpu .machines { column-gap: 0.625rem }
  .with-cpu .machine { width: 5.625rem; max-width: 6.375rem }
  .bay, .dense .bay { height: 9.5rem }
}

/* Forced colors draw no shadows, and a label needs plain ground over its block's pattern. */
@media (forced-colors: active) {
  .tank, .gauge ul { outline: 1px solid CanvasText; outline-offset: 1px }
  .block, .slice { outline-color: Canvas }
  .block p > * { padding-inline: 2px; background: Canvas; color: CanvasText }
  .block p { column-gap: 0 }
}
