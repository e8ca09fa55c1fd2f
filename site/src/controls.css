section { counter-increment: step }

h3 {
  display: flex;
  align-items: center;
  gap: 0.5rem;
  margin: 0 0 0.4rem;
  font-size: 0.95rem;
}

h3::before {
  content: counter(step);
  width: 1.35rem;
  border-radius: 50%;
  background: var(--primary);
  color: var(--primary-foreground);
  font-size: 0.8rem;
  line-height: 1.35rem;
  text-align: center;
}

h3 label { font: inherit }
h3 b { margin-left: auto; color: var(--primary-text); font-variant-numeric: tabular-nums }
input[type="range"] { display: block; width: 100%; margin: 0 }

.ends {
  display: flex;
  justify-content: space-between;
  margin: 0;
  color: var(--muted-foreground);
  font-size: 0.75rem;
}

.baskets { display: grid; gap: 0.3rem }
.send { width: 100%; min-height: 2.75rem; margin-top: 0.5rem; font-size: 1.1rem; font-weight: 700 }
[aria-disabled="true"] { opacity: 0.5 }
.retries { display: grid; grid-template-columns: 1fr 1fr; gap: 0.4rem }
