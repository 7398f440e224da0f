.question { border-top: 4px solid var(--primary) }
h2 { display: flex; align-items: center; gap: .5rem }
h2, legend { font-size: 1.25rem; font-weight: 600; line-height: 1.3 }
fieldset { display: grid; gap: .4rem }
legend { margin-bottom: .9rem }
form, p { max-width: none }

.scale { display: grid; grid-template-columns: repeat(11, 1fr); gap: .4rem }
.scale label {
  position: relative; display: grid; grid-template-columns: 1fr; place-items: center; align-content: center;
  width: auto; height: 3.25rem; border: 1px solid var(--input); border-radius: var(--radius);
  font-size: 1.1rem; font-weight: 600; cursor: pointer;
}
.scale input { position: absolute; inset: 0; width: 100%; height: 100%; margin: 0; opacity: 0 }
.scale label:hover { background: var(--selected) }
.scale label:has(:checked) { border-color: var(--primary); background: var(--primary); color: var(--primary-foreground) }
.scale label:has(:focus-visible) { outline: 2px solid var(--ring); outline-offset: 2px }

@media (max-width: 40rem) {
  .scale { grid-template-columns: repeat(6, 1fr) }
}
