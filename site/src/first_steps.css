.steps { display: grid; grid-template-columns: repeat(auto-fit, minmax(14rem, 1fr)); gap: .75rem; padding: 0; list-style: none }
li { display: grid; align-content: start; gap: .4rem; margin: 0 }
strong { font-size: 1.1rem }
p { margin: 0; color: var(--muted-foreground) }
.step-number {
  display: grid; place-items: center; width: 2.25rem; height: 2.25rem; margin-bottom: .35rem;
  border-radius: 50%; background: var(--sun); color: #2b1a00; font-weight: 700;
}
.done .step-number { background: var(--sea) }
