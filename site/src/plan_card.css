.date-tile {
  display: grid; justify-items: center; align-self: start; width: 4.25rem; padding: .5rem 0; border-radius: .9rem;
  background: var(--tint); color: var(--ink); font-size: .8rem; line-height: 1.15;
}
.date-tile strong { font: 700 1.8rem/1 var(--font-heading) }
.date-tile.closed { background: var(--muted); color: var(--muted-foreground) }
