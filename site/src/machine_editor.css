.zone-row { display: grid; grid-template-columns: 3.5rem 1fr; align-items: baseline }
.chips { display: flex; flex-wrap: wrap; gap: 0.25rem }
.add-zone { justify-self: start }
.machine-form { display: grid; gap: 0.625rem }
