.choices { display: grid; grid-template-columns: repeat(auto-fit, minmax(12rem, 1fr)); gap: .75rem; width: 100% }
.choice {
  position: relative; display: flex; flex-direction: column; align-items: start; gap: .25rem; padding: .9rem;
  border: 1px solid var(--border); border-radius: var(--radius); cursor: pointer;
}
.choice:has(:checked) { border-color: var(--primary); box-shadow: 0 0 0 1px var(--primary) }
.choice input { position: absolute; inset: .9rem .9rem auto auto }
.choice-icons { display: flex; gap: .4rem; margin-bottom: .25rem; font-size: 1.35rem }
.choice-icons > :global(*) { color: var(--ink) }
