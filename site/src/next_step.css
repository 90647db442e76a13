aside { display: grid; gap: .85rem; justify-items: start }
aside > * { margin: 0 }
.count { font: 600 2rem/1 var(--font-heading) }

.seats { display: flex; flex-wrap: wrap; gap: .35rem }
.seats span {
  display: grid;
  place-items: center;
  width: 2.1rem;
  height: 2.1rem;
  border: 1px dashed var(--input);
  border-radius: 50%;
  color: var(--input);
}
.seats .taken { border: 0; background: var(--primary); color: var(--primary-foreground) }
