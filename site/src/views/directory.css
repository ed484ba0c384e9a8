section { max-width: 68rem; margin-inline: auto }
h2 { margin: 0; font: 700 1.2rem var(--font-serif) }
p { margin: 0.2rem 0 1rem }
