.weekdays { width: 100% }
.weekdays label {
  display: flex; flex-direction: column; align-items: center; gap: .35rem; margin: 0; padding: .55rem 0;
  border: 1px solid var(--border); border-radius: .6rem; font-size: .8rem; cursor: pointer;
}
.weekdays label:has(:checked) { border-color: transparent; background: var(--tint); color: var(--ink) }
.weekdays input { margin: 0 }
