nav { display: flex; flex-wrap: wrap; gap: 0.3125rem }
.numbered { display: flex; flex: 1 1 auto; justify-content: space-between; gap: inherit; min-width: 0 }

.door {
  display: grid;
  place-content: center;
  flex: 0 1 2.5rem;
  width: 2.5rem;
  height: 2.625rem;
  border: 1px solid var(--border);
  border-radius: 1.25rem 1.25rem 0.1875rem 0.1875rem;
  background: var(--card);
  font-weight: 700;
  line-height: 1.1;
  text-align: center;
}

.door.wide { flex: 1 1 auto; width: auto; height: auto; min-height: 2.125rem; padding-inline: 0.875rem; font-size: 0.875rem }

.door:hover { border-color: var(--primary) }
.door[aria-current] { border-color: var(--primary); background: var(--primary); color: var(--primary-foreground) }

.stars { font-size: 0.6875rem }
.won { color: light-dark(#c98400, #ffc526) }
.door[aria-current] .won { color: inherit }
.to-win { opacity: 0.18 }

@media (max-width: 22rem) {
  .stars { font-size: 0.5625rem }
}
