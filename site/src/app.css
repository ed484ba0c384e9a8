header, main { padding-inline: max(1rem, (100vw - 88rem) / 2) }

header {
  display: flex;
  flex-wrap: wrap;
  align-items: center;
  gap: 0.5rem 0.8rem;
  padding-block: 0.65rem;
  background: var(--console);
  color: var(--console-text);
}

.logo {
  display: grid;
  place-items: center;
  width: 2.5rem;
  height: 2.5rem;
  border: 1.5px solid #ffffff55;
  border-radius: 50%;
  font-size: 1.2rem;
}

hgroup { flex: 1 1 15rem; display: grid; gap: 0 }
h1 { margin: 0; font: 700 1.35rem/1.2 var(--font-serif) }
hgroup p { margin: 0; color: #b5cbc3; font-size: 0.82rem }

main { padding-block: 1rem 2rem }

header :global([role="tablist"]) { gap: 0.25rem; padding: 0; border: 0; box-shadow: none }
header :global([role="tab"]) { height: auto; padding: 0.45rem 0.95rem; border: 0; border-radius: 2rem; box-shadow: none; color: #cfe0d9 }
header :global([role="tab"]:hover) { background: #ffffff1a; color: #fff }
header :global([role="tab"][aria-selected="true"]) { background: var(--console-text); color: #12302b }
