header, main { padding-inline: max(1rem, (100vw - 88rem) / 2) }

header {
  display: flex;
  flex-wrap: wrap;
  align-items: center;
  gap: 0.5rem 0.8rem;
  padding-block: 0.65rem;
  background: var(--console);
  color: var(--console-text);
}

.logo {
  display: grid;
  place-items: center;
  width: 2.5rem;
  height: 2.5rem;
  border: 1.5px solid #ffffff55;
  border-radius: 50%;
  font-size: 1.2rem;
}

hgroup { flex: 1 1 15rem; display: grid; gap: 0 }
h1 { margin: 0; font: 700 1.35rem/1.2 var(--font-serif) }
hgroup p { margin: 0; color: #b5cbc3; font-size: 0.82rem }

main { padding-block: 1rem 2rem }
