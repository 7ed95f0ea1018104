.boxes > :global(form.box) { flex-basis: auto }
:global(.request) select.typed { flex: 1 1 auto; width: auto; min-width: 0; font-size: 0.9rem }

/* The tools have a line to themselves, which leaves room for the three amounts side by side. */
.boxes > :global([role="group"]) {
  display: flex;
  flex: 100%;
  flex-wrap: wrap;
  gap: 0 0.9rem;
  align-items: center;
  padding-block: 0.15rem;
}
