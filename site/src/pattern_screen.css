.editor { display: grid; grid-template-columns: repeat(auto-fit, minmax(min(26rem, 100%), 1fr)); gap: 2rem; align-items: start }
.preview { --month-width: 13rem }

.cycle { width: 100% }
.cycle button {
  display: grid; place-items: center; justify-content: center; gap: .2rem; padding: .55rem 0; border-radius: .6rem;
  background: var(--tint); color: var(--ink); font-size: clamp(.62rem, 2.6vw, .8rem); white-space: nowrap;
}
.cycle button:hover { box-shadow: 0 0 0 2px var(--ink) }
.cycle :global(svg) { width: 1.15rem; height: 1.15rem }
