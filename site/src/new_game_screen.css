.choices { display: flex; flex-wrap: wrap; gap: 0.5rem }
.choices button { height: auto; padding: 0.6rem 0.8rem; border: 1px solid var(--border); background: var(--card) }

.choices button[aria-pressed=true] {
  border-color: var(--primary);
  box-shadow: 0 0 0 1px var(--primary);
  background: color-mix(in srgb, var(--primary) 8%, var(--card));
}

.trays { display: grid; grid-template-columns: 1fr 1fr }
.trays button { flex-direction: column; align-items: start; gap: 0.1rem }
.dollop { width: 1rem; height: 1rem; border-radius: 50%; background: var(--jam) }
