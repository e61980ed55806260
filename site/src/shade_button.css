.shade {
  display: flex;
  align-items: center;
  justify-content: center;
  gap: 0.6rem;
  width: 100%;
  height: 4.75rem;
  margin-bottom: 0.35rem;
  border-radius: 1.1rem;
  background: linear-gradient(#ffe6a3, #f2b84b);
  box-shadow: 0 0.35rem 0 #9a6a1d, 0 0 2.5rem #ffc45c40;
  color: var(--ink);
  font: 700 clamp(1rem, 5vmin, 1.3rem) var(--font-heading);
  cursor: pointer;
  touch-action: none;
  user-select: none;
  -webkit-touch-callout: none;
  transition: translate 60ms, box-shadow 60ms;
}

.shade[aria-pressed="true"] {
  background: linear-gradient(#2c2560, #3d3480);
  box-shadow: 0 0.1rem 0 #0a0716;
  color: var(--paper);
  translate: 0 0.25rem;
}

kbd { border: 1px solid; background: none; color: inherit; font: 600 0.75rem var(--font-sans); opacity: 0.8 }

@media (hover: none) and (pointer: coarse) { kbd { display: none } }
