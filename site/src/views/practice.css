.intake { display: grid; gap: 0.8rem }
fieldset { display: block; min-width: 0; margin: 0; padding: 0; border: 0 }

.line {
  display: flex;
  flex-wrap: wrap;
  align-items: center;
  justify-content: space-between;
  gap: 0.3rem 1rem;
  padding: 0.7rem 1rem;
  border-radius: 10px;
  background: var(--console);
  color: #cfe0d9;
}
.line h2 { display: flex; align-items: center; gap: 0.4rem; color: #8fdcc2 }
.caller { flex-basis: 100%; margin: 0; font: 1.3rem/1.35 var(--font-serif) }
.caller b { color: #fff }

.listen { margin-inline-end: auto; background: #ffffff1f; color: #fff }
.listen:hover { background: #ffffff33 }
.line small { color: inherit }

.crackle { display: inline; width: 2.1rem; vertical-align: -0.1em; animation: crackle 0.5s steps(2) 6 }
.crackle path { stroke: #6f9b8e; stroke-width: 2; stroke-linecap: round }
@keyframes crackle { 50% { scale: -1 0.6 } }

dl { display: flex; gap: 1rem; margin: 0 }
dl div { display: flex; align-items: baseline; gap: 0.35rem }
dt { color: #b5cbc3; font-size: 0.75rem; font-weight: 400 }
dd { margin: 0; color: #fff; font-size: 0.85rem; font-weight: 700 }

.transcript, .transcript li { display: grid; gap: 0.3rem; margin: 0; padding: 0; list-style: none }
.transcript p { max-width: 88%; margin: 0; padding: 0.3rem 0.8rem; border-radius: 14px }
.transcript .asked { justify-self: end; border-end-end-radius: 3px; background: var(--accent); font-size: 0.85rem }
.transcript .answered {
  justify-self: start;
  border-end-start-radius: 3px;
  background: var(--console);
  color: var(--console-text);
  font: 1.05rem var(--font-serif);
}
