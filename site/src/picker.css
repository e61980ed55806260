h3 { display: flex; align-items: baseline; justify-content: space-between; margin: 1rem 0 0.4rem; font-size: 1.1rem }
small { color: var(--haze); font: 400 0.75rem var(--font-sans) }
.tickets { display: grid; grid-template-columns: repeat(auto-fit, minmax(8.6rem, 1fr)); gap: 0.5rem }

.stub, .unfinished {
  display: grid;
  align-content: center;
  justify-items: center;
  gap: 0.25rem;
  padding: 0.65rem 0.4rem;
  border: 1px solid var(--edge);
  border-radius: var(--radius);
  background: var(--night);
  text-align: center;
  cursor: pointer;
}

:is(.stub, .unfinished) b { font: 700 1rem / 1.15 var(--font-heading) }
:is(.stub, .unfinished):hover { border-color: var(--brass); background: var(--muted) }
:is(.stub, .unfinished)[aria-current] { border-color: var(--lamplight); background: #43304a }
