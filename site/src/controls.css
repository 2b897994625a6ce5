.setting { display: flex; align-items: center; gap: 0.375rem }
.words { display: grid; flex: 1; line-height: 1.25 }
.label { display: flex; align-items: center; gap: 0.25rem }
small { color: var(--muted-foreground); font-size: 0.75rem }
.blocking .label, .mark { color: var(--destructive); font-weight: 600 }
.mark { display: inline-flex }

.stepper {
  display: flex;
  flex: none;
  align-items: center;
  border: 1px solid var(--input);
  border-radius: var(--radius);
  background: var(--card);
}

.blocking .stepper { border-color: var(--destructive) }
.stepper input { width: var(--entry-width, 6rem); padding-inline: 0; border: 0; background: none; box-shadow: none; text-align: center }
.stepper button:disabled { background: none }
.stepper input:focus-visible { outline: 2px solid var(--ring); outline-offset: 0 }
