.heading { justify-content: start; align-items: center; gap: 1rem }
.heading hgroup { flex: 1 1 12rem }

.plate {
  --drawing-size: 3.5rem;
  display: flex;
  padding: 0.6rem;
  border-radius: var(--radius);
  background: var(--old-paper);
  color: var(--old-ink);
}

.choices { display: flex; flex-wrap: wrap; align-items: end; justify-content: space-between; gap: 1rem }
.choices label { width: 7rem }
.machines { display: grid; flex: 1 1 20rem; grid-template-columns: repeat(auto-fill, minmax(var(--tile, 8.5rem), 1fr)); gap: 0.5rem }

.machine {
  display: grid;
  gap: 0;
  align-content: start;
  justify-content: start;
  padding: 0.5rem 0.7rem;
  border: 1px solid var(--input);
  border-radius: var(--radius);
  background: var(--card);
  text-align: start;
  overflow-wrap: anywhere;
}

.machine.unlisted { border-style: dashed; background: none; color: var(--muted-foreground) }
.machine[aria-pressed="true"] { border-color: var(--ring); background: var(--selected); box-shadow: 0 0 0 2px var(--ring) }
.fold { height: auto; min-height: 2.5rem; border: 1px dashed var(--input); white-space: normal }

@media (max-width: 40rem) {
  .machines { --tile: 6.5rem }
}
