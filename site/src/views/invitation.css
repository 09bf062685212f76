.envelope { display: flex; align-items: center; gap: 0.7rem; padding-top: 0.75rem; border-top: 1px solid var(--rule-line) }

.envelope svg { flex: none; width: 3.3rem; rotate: -6deg }

.envelope p { flex: 1; color: var(--faded-ink); font-size: 0.88rem; line-height: 1.3 }

.envelope button { flex: none }

.count { display: flex; flex-wrap: wrap; align-items: center; gap: 0.2rem 0.6rem }

small { color: var(--faded-ink) }
