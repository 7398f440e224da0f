.open-round { display: flex; flex-flow: row wrap; align-items: center; gap: 1rem 3rem }
.open-round > * { margin: 0 }
.open-round label { flex: 1 1 14rem; max-width: none }
progress { width: 100% }

.follow-ups { max-height: 21rem; overflow-y: auto }
.follow-ups li { flex-wrap: nowrap }
.judged { display: grid; flex: none; justify-items: end }
.judged small { max-width: 6rem; text-align: end; white-space: normal; overflow-wrap: anywhere }

.first-steps { padding: 0; list-style: none; counter-reset: step; align-items: stretch }
.first-steps li { margin: 0; --gap: .5rem }
.first-steps li::before {
  counter-increment: step; content: counter(step);
  display: grid; place-items: center; width: 2rem; height: 2rem; border-radius: 50%;
  background: var(--selected); color: var(--primary-text); font-weight: 700;
}
