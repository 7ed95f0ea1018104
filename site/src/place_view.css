.boxes > form.box { flex-basis: auto }
.request select.typed { flex: 1 1 auto; width: auto; min-width: 0; font-size: 0.9rem }
