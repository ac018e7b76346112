.welcome {
  display: grid; grid-template-columns: minmax(0, 1fr); align-content: center; gap: 2rem 5rem;
  max-width: 72rem; min-height: 100dvh; margin-inline: auto; padding: 2rem 1.25rem;
}
h1 { font-size: clamp(2rem, 4.5vw, 3.3rem); line-height: 1.08 }
.pitch p { font-size: 1.12rem; color: var(--muted-foreground) }
.promise { display: flex; align-items: center; gap: .5rem }

.example { display: grid; grid-template-columns: 2.75rem repeat(14, minmax(0, 1fr)); align-items: center; gap: .25rem }
.example small { text-align: center; color: var(--muted-foreground) }
.both { display: grid; place-items: center; aspect-ratio: 1; color: var(--primary-text) }
li .both { width: 1.4rem }
.both :global(svg) { width: 75%; height: 75%; fill: currentColor }

@media (width >= 56rem) {
  .welcome { grid-template-columns: minmax(0, 1fr) 24rem }
  .door { grid-area: 1 / 2 / 3; align-self: center }
}
