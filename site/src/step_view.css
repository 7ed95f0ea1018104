.step { display: flex; flex-direction: column; border-left: 1px solid var(--ink) }
.boxes { border-block: 1px solid var(--ink) }

header { display: flex; align-items: center; justify-content: space-between; padding: 0.45rem }
header div { display: grid; font-size: 0.875rem; text-align: center }
header strong { font-size: 2.4rem; line-height: 1.1 }

.actions, .objection { display: flex; flex-wrap: wrap; gap: 0.35rem; padding: 0.6rem 0.7rem }
.actions { margin-top: auto }
.actions button { flex: 1 }

.objection { background: #c8102e12; box-shadow: inset 4px 0 var(--red-pen) }

.objection p {
  width: 100%;
  margin: 0;
  color: var(--red-pen);
  font-size: 0.875rem;
  font-weight: 700;
}

.nothing { margin: auto; padding: 1.5rem; color: var(--faint-ink); text-align: center }

@media (max-width: 62rem) {
  .step { border-top: 1px solid var(--ink); border-left: 0 }
}
